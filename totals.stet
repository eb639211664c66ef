// Totals a whole list of times at once. A long list is split among several cores.
//
// It's apart from dateword because `must not panic` there would cover a caller's closures too, and
// a release would then refuse an ordinary `sum += cents`. And `total_by` mustn't be inline, or its
// guards would be proved as part of each caller, where the search can give up on them.

pub module

must only panic explicitly
must terminate

import parallel
import ./dateword {
  DateTime, Group, Groups, Kind, RangeProblem, Report, Row, Span, Unit, a_time_in_range_has_a_row,
  are_in_order, are_rows_of, block_size, can_report, outside_count, period_of,
}
import ./parts { are_part_bounds, part_bounds }

// A total of your own for each period, earliest first. `add` adds the item at a position in `times`
// to its period's total. The list may be split, and where two parts have the same period, `join`
// adds the later one's total to the earlier one's. Both started as `empty`, so add anything that
// should count just once, such as an opening balance, afterward.
//
// If `add` fails, this gives the failure at the earliest position. But from 131,072 times, `add`
// may still be called for later ones, and a panic there ends the call.
pub fn total_by<Total: Owned + Copy, E>(
  times: [DateTime],
  unit: Unit,
  take empty: Total,
  add: pure fn(edit Total, Size) fails E,
  join: pure fn(edit Total, Total),
) -> List<Group<Total>> fails E {
  claim if succeeds {
    are_in_order(result) and are_periods_of(result.map(group => group.start), times, Kind.of(unit))
  }

  // This doesn't call `total_by_kind`, since a proof loses what a parallel loop does with an `add`
  // that has been passed on.
  (kind, bounds) = (Kind.of(unit), part_bounds(times.size))
  parts = parallel.filled_by(bounds.size - 1, n => {
    total_part(times, bounds[n], bounds[n + 1], kind, empty, add)
  })

  join_parts(parts, join, kind, proof_only(times), proof_only(bounds))
}

// The same, for any kind of period.
pub fn total_by_kind<Total: Owned + Copy, E>(
  times: [DateTime],
  kind: Kind,
  take empty: Total,
  add: pure fn(edit Total, Size) fails E,
  join: pure fn(edit Total, Total),
) -> List<Group<Total>> fails E {
  claim if succeeds {
    are_in_order(result) and are_periods_of(result.map(group => group.start), times, kind)
  }

  bounds = part_bounds(times.size)
  parts = parallel.filled_by(bounds.size - 1, n => {
    total_part(times, bounds[n], bounds[n + 1], kind, empty, add)
  })

  join_parts(parts, join, kind, proof_only(times), proof_only(bounds))
}

// A total of your own for each period from `start` up to but not including `end`. It's `empty` for
// a period with no times, and each such row takes the memory of a copy. `add` and `join` are as for
// `total_by`, and a time outside the range isn't passed to `add`.
pub fn total_report<Total: Owned + Copy, E>(
  times: [DateTime],
  kind: Kind,
  start: DateTime,
  end: DateTime,
  take empty: Total,
  add: pure fn(edit Total, Size) fails E,
  join: pure fn(edit Total, Total),
) -> Report<Total> fails RangeProblem | E {
  claim if succeeds {
    can_report(kind, start, end)
      and are_rows_of(result.rows, kind, start, end)
      and result.left_out == outside_count(times, start, end)
  }

  span = Span(kind, start, end)
  bounds = part_bounds(times.size)
  var parts = parallel.filled_by(bounds.size - 1, n => {
    total_inside(times, bounds[n], bounds[n + 1], span, empty, add)
  })

  prove every n, part in parts {
    is_part_of(part.0, part.1, times[bounds[n]..bounds[n + 1]], span)
  }

  var (all, first_outside) = parts.remove(0)
  var left_out: Int = first_outside
  for n, (part, outside) in parts {
    invariant left_out <= (n + 1) * (1 << 56)
    invariant is_part_of(all, left_out, times[..bounds[n + 1]], span)

    prove is_part_of(part, outside, times[bounds[n + 1]..bounds[n + 2]], span)
    spec before = all.starts
    join_part(edit all, part, join)
    prove every first in all.starts { before.has(first) or part.starts.has(first) }
    prove every first in all.starts { span.has_row_for(first) }
    left_out += outside
  }

  positions = span.positions_in(all.starts)
  rows = List.filled_by(positions.size, at => {
    (period, is_partial) = span.heading(at)
    Row { period, is_partial, total: all.totals.get(positions[at]) else empty }
  })

  Report { rows, left_out }
}

inline fn total_part<Total: Owned + Copy, E>(
  times: [DateTime],
  from: Int,
  to: Int,
  kind: Kind,
  empty: Total,
  add: pure fn(edit Total, Size) fails E,
) -> Groups<Total> fails E {
  require 0 <= from <= to <= times.size

  claim if succeeds {
    result.kind == kind and are_periods_of(result.starts, times[from..to], kind)
  }

  var part = Groups.by_kind(kind, empty)
  for at in from..to { add(edit part.total(times[at]), at) }

  part
}

// Returns the totals of the part's times that are in the range, and how many others it has.
inline fn total_inside<Total: Owned + Copy, E>(
  times: [DateTime],
  from: Int,
  to: Int,
  span: Span,
  empty: Total,
  add: pure fn(edit Total, Size) fails E,
) -> (Groups<Total>, Size) fails E {
  require 0 <= from <= to <= times.size

  claim if succeeds { is_part_of(result.0, result.1, times[from..to], span) }

  var part = Groups.by_kind(span.kind, empty), left_out = 0, inside = [u8(0); block_size]
  for first in from..to by block_size {
    // The blocks so far have had their outside times counted.
    invariant left_out == outside_count(times[from..min(first, to)], span.start, span.end)

    block = times[first..min(first + block_size, to)]
    count = span.find_inside(block, edit inside)
    for at in inside[..count] {
      proof a_time_in_range_has_a_row(span, block[at])
      add(edit part.total(block[at]), first + at)
    }

    left_out += block.size - count
  }

  (part, left_out)
}

inline fn join_parts<Total: Owned + Copy>(
  take parts: List<Groups<Total>>,
  join: pure fn(edit Total, Total),
  kind: Kind,
  times: ProofOnly<[DateTime]>,
  bounds: ProofOnly<List<Int>>,
) -> List<Group<Total>> {
  require parts.size > 0
  proved require are_part_bounds(bounds, times.size), bounds.size == parts.size + 1
  proved require every n, part in parts {
    part.kind == kind and are_periods_of(part.starts, times[bounds[n]..bounds[n + 1]], kind)
  }

  claim are_in_order(result), are_periods_of(result.map(group => group.start), times, kind)

  var rest = parts
  var all = rest.remove(0)
  for n, part in rest {
    invariant all.kind == kind, are_periods_of(all.starts, times[..bounds[n + 1]], kind)

    prove part.kind == kind
      and are_periods_of(part.starts, times[bounds[n + 1]..bounds[n + 2]], kind)
    join_part(edit all, part, join)
  }

  groups = all.in_order()
  spec starts = groups.map(group => group.start)

  // Putting them in order keeps the same periods.
  prove are_periods_of(all.starts, times, kind)
  prove every at, group in groups { starts[at] == group.start }  // Each group has its start.
  prove every start in all.starts { starts.has(start) }          // None is lost,
  prove every start in starts { all.starts.has(start) }          // and none is added.
  groups
}

inline fn join_part<Total: Owned + Copy>(
  edit all: Groups<Total>,
  part: Groups<Total>,
  join: pure fn(edit Total, Total),
) {
  proved require part.kind == all.kind

  claim all.kind == old all.kind
  claim every start: DateTime {
    all.starts.has(start) == ((old all.starts).has(start) or part.starts.has(start))
  }

  for at, start in part.starts {
    invariant every other: DateTime {
      all.starts.has(other) == ((old all.starts).has(other) or part.starts[..at].has(other))
    }

    // Asking for a total adds its period. If that's new, there's no earlier total to join to.
    known = all.starts.size
    _ = all.total(start)
    if all.starts.size > known {
      all.total(start) = part.totals[at]
    } else {
      join(edit all.total(start), part.totals[at])
    }
  }
}

// Whether these are the starts of all the times' periods, and of no others.
spec fn are_periods_of(starts: [DateTime], times: [DateTime], kind: Kind) -> Bool {
  (every time in times { starts.has(period_of(time, kind)) }) and every start in starts {
    any time in times { start == period_of(time, kind) }
  }
}

// Whether each total has a row, and the count is of the times that are outside the range.
spec fn is_part_of<Total: Owned + Copy>(
  part: Groups<Total>,
  outside: Int,
  times: [DateTime],
  span: Span,
) -> Bool {
  part.kind == span.kind
    and outside == outside_count(times, span.start, span.end)
    and every start in part.starts { span.has_row_for(start) }
}
