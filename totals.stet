// Totals a whole list of times at once. A long list is split among several cores.
//
// It's apart from dateword because `must not panic` there would cover a caller's closures too, and
// a release would then refuse an ordinary `sum += cents`. And `total_by` mustn't be inline, or its
// guards would be proved as part of each caller, where the search can give up on them.

pub module

must only panic explicitly
must terminate

part proofs/totals

import parallel
import ./dateword {
  DateTime, Group, Groups, Kind, RangeProblem, Report, Row, Span, Unit, a_time_in_range_has_a_row,
  are_in_order, are_rows_of, block_size, can_report, outside_count, period_start,
}
import ./parts { are_part_bounds, part_bounds }

// A total of your own for each period, earliest first. `add` adds the item at a position in `times`
// to its period's total. The list may be split, and where two parts have the same period, `join`
// adds the later one's total to the earlier one's. Both started as `empty`, so add anything that
// should count just once, such as an opening balance, afterward.
//
// If `add` fails, this gives the failure at the earliest position. But from 131,072 times, `add`
// may still be called for later ones, and a panic there ends the call.
pub fn total_by<Total: Owned + Copy, E>(
  times: [DateTime],
  unit: Unit,
  take empty: Total,
  add: pure fn(edit Total, Size) fails E,
  join: pure fn(edit Total, Total),
) -> List<Group<Total>> fails E {
  claim if succeeds {
    are_in_order(result)
      and are_period_starts(result.map(group => group.start), times, Kind.of(unit))
  }

  total_by_kind(times, Kind.of(unit), empty, add, join)
}

// The same, for any kind of period.
pub fn total_by_kind<Total: Owned + Copy, E>(
  times: [DateTime],
  kind: Kind,
  take empty: Total,
  add: pure fn(edit Total, Size) fails E,
  join: pure fn(edit Total, Total),
) -> List<Group<Total>> fails E {
  claim if succeeds {
    are_in_order(result) and are_period_starts(result.map(group => group.start), times, kind)
  }

  parts = map_parts(times.size, (from, to) => total_part(times, from, to, kind, empty, add))

  spec (bounds, found) = (part_bounds(times.size), parts)

  // Each part has just the periods of its own times.
  prove every n, part in parts {
    part.groups.kind == kind
      and are_period_starts(part.groups.starts, times[bounds[n]..bounds[n + 1]], kind)
  }

  all = join_parts(parts, join)
  proof parts_have_every_period(found, all.starts, times, bounds, kind)
  groups = all.in_order()
  proof ordering_keeps_the_periods(groups, all.starts, times, kind)
  groups
}

// A total of your own for each period from `start` up to but not including `end`. It's `empty` for
// a period with no times, and each such row takes the memory of a copy. `add` and `join` are as for
// `total_by`, and a time outside the range isn't passed to `add`.
pub fn total_report<Total: Owned + Copy, E>(
  times: [DateTime],
  kind: Kind,
  start: DateTime,
  end: DateTime,
  take empty: Total,
  add: pure fn(edit Total, Size) fails E,
  join: pure fn(edit Total, Total),
) -> Report<Total> fails RangeProblem | E {
  claim if succeeds {
    can_report(kind, start, end)
      and are_rows_of(result.rows, kind, start, end)
      and result.left_out == outside_count(times, start, end)
  }

  span = Span(kind, start, end)
  parts = map_parts(times.size, (from, to) => total_inside(times, from, to, span, empty, add))

  spec bounds = part_bounds(times.size)
  prove every n, part in parts { is_report_part(part, times[bounds[n]..bounds[n + 1]], span) }

  // It's a loop since the prover can't rule out an overflow in a `sum` here.
  var left_out = 0
  for n, part in parts {
    invariant left_out <= n * (1 << 56)
    invariant left_out == outside_count(times[..bounds[n]], start, end)

    left_out += part.left_out
  }

  Report { rows: rows_of(join_parts(parts, join), span, empty), left_out }
}

// The totals of one part of the list, and how many of its times were outside a report's range.
data Part<Total: Owned + Copy> { groups: Groups<Total>, left_out: Size = 0 }

// Does `work` for all of a list's parts at once, given where each begins and ends. It can't be in
// parts.stet, since dateword's `must not panic` covers that, and so would cover a caller's `add`.
inline fn map_parts<Total: Owned + Copy, E>(
  size: Size,
  work: pure fn(Int, Int) -> Part<Total> fails E,
) -> List<Part<Total>> fails E {
  bounds = part_bounds(size)
  parallel.filled_by(bounds.size - 1, n => work(bounds[n], bounds[n + 1]))
}

inline fn total_part<Total: Owned + Copy, E>(
  times: [DateTime],
  from: Int,
  to: Int,
  kind: Kind,
  empty: Total,
  add: pure fn(edit Total, Size) fails E,
) -> Part<Total> fails E {
  require 0 <= from <= to <= times.size

  claim if succeeds {
    result.groups.kind == kind and are_period_starts(result.groups.starts, times[from..to], kind)
  }

  var groups = Groups.by_kind(kind, empty)
  for at in from..to { add(edit groups.total(times[at]), at) }

  Part { groups }
}

// The same, for just the times that are in a report's range.
inline fn total_inside<Total: Owned + Copy, E>(
  times: [DateTime],
  from: Int,
  to: Int,
  span: Span,
  empty: Total,
  add: pure fn(edit Total, Size) fails E,
) -> Part<Total> fails E {
  require 0 <= from <= to <= times.size

  claim if succeeds { is_report_part(result, times[from..to], span) }

  var groups = Groups.by_kind(span.kind, empty), left_out = 0, inside = [u8(0); block_size]
  for first in from..to by block_size {
    // The blocks so far have had their outside times counted.
    invariant left_out == outside_count(times[from..min(first, to)], span.start, span.end)

    block = times[first..min(first + block_size, to)]
    count = span.find_inside(block, edit inside)
    for at in inside[..count] {
      proof a_time_in_range_has_a_row(span, block[at])
      add(edit groups.total(block[at]), first + at)
    }

    left_out += block.size - count
  }

  Part { groups, left_out }
}

// Joins each part's totals to those of the parts before it.
inline fn join_parts<Total: Owned + Copy>(
  take parts: List<Part<Total>>,
  join: pure fn(edit Total, Total),
) -> Groups<Total> {
  require parts.size > 0
  proved require every part in parts { part.groups.kind == parts[0].groups.kind }

  claim are_starts_of_parts(result.starts, parts)

  spec before = parts
  var rest = parts
  var all = rest.remove(0).groups
  for n, part in rest {
    invariant all.kind == before[0].groups.kind, are_starts_of_parts(all.starts, before[..n + 1])

    join_part(edit all, part.groups, join)
  }

  all
}

inline fn join_part<Total: Owned + Copy>(
  edit all: Groups<Total>,
  part: Groups<Total>,
  join: pure fn(edit Total, Total),
) {
  proved require part.kind == all.kind

  claim all.kind == old all.kind
  claim every start: DateTime {
    all.starts.has(start) == ((old all.starts).has(start) or part.starts.has(start))
  }

  for at, start in part.starts {
    invariant every other: DateTime {
      all.starts.has(other) == ((old all.starts).has(other) or part.starts[..at].has(other))
    }

    if all.has_start(start) {
      join(edit all.total(start), part.totals[at])
    } else {
      all.total(start) = part.totals[at]
    }
  }
}

// A row for each period of the range, with its total or a copy of `empty`.
inline fn rows_of<Total: Owned + Copy>(
  groups: Groups<Total>,
  span: Span,
  empty: Total,
) -> List<Row<Total>> {
  proved require every start in groups.starts { span.has_row_for(start) }

  claim are_rows_of(result, span.kind, span.start, span.end)

  positions = span.positions_in(groups.starts)
  List.filled_by(positions.size, at => {
    (period, is_partial) = span.heading(at)
    Row { period, is_partial, total: groups.totals.get(positions[at]) else empty }
  })
}

// Whether these are the starts of all the times' periods, and of no others.
spec fn are_period_starts(starts: [DateTime], times: [DateTime], kind: Kind) -> Bool {
  (every time in times { starts.has(period_start(time, kind)) }) and every start in starts {
    any time in times { start == period_start(time, kind) }
  }
}

// Whether these are the starts of all the parts' periods, and of no others.
spec fn are_starts_of_parts<Total: Owned + Copy>(starts: [DateTime], parts: [Part<Total>]) -> Bool {
  (every part in parts {
    every start in part.groups.starts { starts.has(start) }
  })
    and every start in starts {
      any part in parts { part.groups.starts.has(start) }
    }
}

// Whether each total has a row, and `left_out` counts the times that are outside the range.
spec fn is_report_part<Total: Owned + Copy>(
  part: Part<Total>,
  times: [DateTime],
  span: Span,
) -> Bool {
  part.groups.kind == span.kind
    and part.left_out == outside_count(times, span.start, span.end)
    and every start in part.groups.starts { span.has_row_for(start) }
}
