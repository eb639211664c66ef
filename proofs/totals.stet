// Why a list's parts, once they're joined, have the whole list's periods.

part of totals

proof fn parts_have_every_period<Total: Owned + Copy>(
  parts: [Part<Total>],
  starts: [DateTime],
  times: [DateTime],
  bounds: [Int],
  kind: Kind,
) {
  require are_part_bounds(bounds, times.size), bounds.size == parts.size + 1
  require are_starts_of_parts(starts, parts)
  require every n, part in parts {
    are_period_starts(part.groups.starts, times[bounds[n]..bounds[n + 1]], kind)
  }

  claim are_period_starts(starts, times, kind)

  prove every at, time in times { starts.has(period_start(time, kind)) } by {
    spec n = part_at(bounds, bounds.size - 1, at)
    prove times[bounds[n]..bounds[n + 1]][at - bounds[n]] == time
  }
}

// Which of the first `count` parts has a position.
spec fn part_at(bounds: [Int], count: Int, at: Int) -> Int {
  require 0 <= count < bounds.size, bounds[0] <= at < bounds[count]
  decreases count

  claim 0 <= result < count, bounds[result] <= at < bounds[result + 1]

  if bounds[count - 1] <= at { count - 1 } else { part_at(bounds, count - 1, at) }
}

proof fn ordering_keeps_the_periods<Total: Owned + Copy>(
  groups: [Group<Total>],
  before: [DateTime],
  times: [DateTime],
  kind: Kind,
) {
  require are_period_starts(before, times, kind)
  require every start in before {
    any group in groups { group.start == start }
  }

  require every group in groups { before.has(group.start) }

  spec starts = groups.map(group => group.start)

  claim are_period_starts(starts, times, kind)

  prove every at, group in groups { starts[at] == group.start }  // Each group has its start.
  prove every start in before { starts.has(start) }              // None is lost,
  prove every start in starts { before.has(start) }              // and none is added.
}
