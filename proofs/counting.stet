// Why a tally has each period's count.

part of dateword

spec fn times_with_key(times: [DateTime], shift: Shift, key: Int) -> Int {
  times.count(time => time.word >> shift == key)
}

spec fn is_tally_of(counts: Window, times: [DateTime], shift: Shift) -> Bool {
  counts.blank == 0 and every key: Int { counts.value(key) == times_with_key(times, shift, key) }
}

// How many of the first `done` times have a key, when the list is read as rows of four columns.
spec fn in_columns(times: [DateTime], shift: Shift, key: Int, done: Int) -> Int {
  decreases max(done, 0)

  if done <= 0 { return 0 }
  time = times.get((done - 1) % 4 * (times.size / 4) + (done - 1) / 4) else return 0
  in_columns(times, shift, key, done - 1) + Int(time.word >> shift == key)
}

// Whether these slots, which start at the key `first`, have counted all of the first `done` times.
spec fn has_counted(counts: [i32], first: Key, times: [DateTime], shift: Shift, done: Int) -> Bool {
  every key: Int {
    (if 0 <= key - first < counts.size { Int(counts[key - first]) } else { 0 })
      == in_columns(times, shift, key, done)
  }
}

proof fn columns_cover_the_list(times: [DateTime], shift: Shift, key: Int) {
  spec height = times.size / 4

  claim in_columns(times, shift, key, 4 * height) == times_with_key(times[..4 * height], shift, key)

  rows_are_four_runs(times, shift, key, height)
}

proof fn rows_are_four_runs(times: [DateTime], shift: Shift, key: Int, rows: Int) {
  require 0 <= rows <= times.size / 4
  decreases rows

  spec height = times.size / 4

  claim in_columns(times, shift, key, 4 * rows)
    == times_with_key(times[..rows], shift, key)
      + times_with_key(times[height..height + rows], shift, key)
      + times_with_key(times[2 * height..2 * height + rows], shift, key)
      + times_with_key(times[3 * height..3 * height + rows], shift, key)

  if rows > 0 {
    rows_are_four_runs(times, shift, key, rows - 1)
    prove in_columns(times, shift, key, 4 * rows)
        == in_columns(times, shift, key, 4 * rows - 4)
          + Int(times[rows - 1].word >> shift == key)
          + Int(times[height + rows - 1].word >> shift == key)
          + Int(times[2 * height + rows - 1].word >> shift == key)
          + Int(times[3 * height + rows - 1].word >> shift == key) by {
      unfold in_columns(times, shift, key, 4 * rows) 4
    }
  }
}

spec fn total_at(tallies: [Window?], key: Int) -> Int {
  tallies.sum(found => if found is some(tally) and tally.covers(key) {
    tally.value(key)
  } else {
    0
  })
}

proof fn parts_add_up(
  tallies: [Window?],
  times: [DateTime],
  bounds: [Int],
  shift: Shift,
  key: Int,
) {
  require are_part_bounds(bounds, times.size), tallies.size < bounds.size
  require Int.min_value() <= key <= Int.max_value()
  require every n, part in tallies {
    part is some(tally) and is_tally_of(tally, times[bounds[n]..bounds[n + 1]], shift)
  }

  decreases tallies.size

  claim total_at(tallies, key) == times_with_key(times[..bounds[tallies.size]], shift, key)

  if tallies.size > 0 {
    spec n = tallies.size - 1
    parts_add_up(tallies[..n], times, bounds, shift, key)
  }
}

proof fn a_time_is_in_a_tally(
  tallies: [Window?],
  times: [DateTime],
  shift: Shift,
  time: DateTime,
  first: Int,
  end: Int,
) {
  require times.has(time),
    total_at(tallies, time.word >> shift) == times_with_key(times, shift, time.word >> shift)
  require every part in tallies {
    part is some(tally) and first <= tally.first and tally.first + tally.slots.size <= end
  }

  claim first <= time.word >> shift < end
}

spec fn times_below(times: [DateTime], shift: Shift, key: Int) -> [DateTime] {
  times.filter(time => time.word >> shift < key)
}

proof fn an_empty_key_adds_nothing(times: [DateTime], shift: Shift, key: Int) {
  require times_with_key(times, shift, key) <= 0

  claim times_below(times, shift, key + 1) == times_below(times, shift, key)
}

// `time` is any with the key that was added.
proof fn a_key_adds_its_count(
  groups: [Group<Int>],
  before: [Group<Int>],
  times: [DateTime],
  kind: Kind,
  time: DateTime,
) {
  spec (shift, start, last) = (kind.shift(), period_start(time, kind), before.size - 1)
  spec key = time.word >> shift
  spec count = times_with_key(times, shift, key)
  spec (done, all) = (times_below(times, shift, key), times_below(times, shift, key + 1))
  spec is_joined = last >= 0 and before[last].start == start

  require count > 0, are_counts_of(before, done, kind)
  require groups.size == before.size + Int(not is_joined),
    groups[..groups.size - 1] == before[..groups.size - 1]
  require groups[groups.size - 1].start == start
  require groups[groups.size - 1].total == count + if is_joined { before[last].total } else { 0 }

  claim are_counts_of(groups, all, kind)

  prove every other in times {
    if other.word >> shift == key { period_start(other, kind) == start }
  } by {
    a_key_has_one_period(other, time, kind)
  }

  // The earlier keys' periods are no later than this one's.
  prove every other in done { period_start(other, kind).word <= start.word } by {
    periods_keep_order(other, time, kind)  // A smaller key never has a later period.
  }

  prove every group in before { group.start.word <= start.word }

  prove are_in_order(groups)
  prove is_joined or every other in done { period_start(other, kind) != start }
  prove is_joined or times_in_period(done, kind, start) == 0
  prove every group in groups {
    times_in_period(all, kind, group.start)
      == times_in_period(done, kind, group.start) + if group.start == start { count } else { 0 }
  } by {
    one_more_key(times, kind, key, start, group.start)
  }

  prove every group in groups { 0 < group.total == times_in_period(all, kind, group.start) }
  prove every group in before {
    any other in groups { other.start == group.start }
  }

  prove every other in all { done.has(other) or period_start(other, kind) == start }
}

proof fn one_more_key(times: [DateTime], kind: Kind, key: Int, start: DateTime, other: DateTime) {
  spec shift = kind.shift()

  require every time in times {
    if time.word >> shift == key { period_start(time, kind) == start }
  }

  claim times_in_period(times_below(times, shift, key + 1), kind, other)
    == times_in_period(times_below(times, shift, key), kind, other)
      + if other == start { times_with_key(times, shift, key) } else { 0 }
}

proof fn counts_add_up(groups: [Group<Int>], times: [DateTime], kind: Kind) {
  require are_in_order(groups)
  require every time in times {
    any group in groups { group.start == period_start(time, kind) }
  }

  decreases times.size

  claim groups.sum(group => times_in_period(times, kind, group.start)) == times.size

  if times.last() is some(last) {
    spec rest = times[..times.size - 1]
    counts_add_up(groups, rest, kind)
    prove groups.sum(group => times_in_period(times, kind, group.start))
      == groups.sum(group => times_in_period(rest, kind, group.start))
        + groups.sum(group => Int(group.start == period_start(last, kind)))
  }
}
