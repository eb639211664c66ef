// Totals a whole list of times at once. A long list is split among several cores.
//
// It's apart from dateword because `must not panic` there would cover a caller's closures too, and
// a release would then refuse an ordinary `sum += cents`.

pub module

must only panic explicitly
must terminate

import parallel
import ./dateword { DateTime, Group, Groups, Unit, part_count }

// A total of your own for each period, earliest first. `add` adds the item at a position in `times`
// to its period's total. The list may be split, and then `join` adds a later part's total to an
// earlier one's. Each part's starts as `empty`, so joining that mustn't change anything.
pub inline fn total_by<Total: Owned + Copy, E>(
  times: [DateTime],
  unit: Unit,
  take empty: Total,
  add: pure fn(edit Total, Size) fails E,
  join: pure fn(edit Total, Total),
) -> List<Group<Total>> fails E {
  groups = parallel.fold(
    times.size,
    part_count(times.size),
    Groups.new(unit, empty),
    (edit part, at) => add(edit part.total(times[at]), at),
    (edit all, take part) => {
      for at, start in part.starts { join(edit all.total(start), part.totals[at]) }
    },
  )

  groups.in_order()
}
