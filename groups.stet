// Totals by period, for times that come in any order.

part of dateword

pub data Group<Total> { start: DateTime, total: Total }

// Keeps one total for each period that it has seen. A total can be a count, a sum or a record.
//
//     var sales = Groups.new(:week, 0)
//     for order in orders { sales.total(order.placed) += order.cents }
//     for week in sales.in_order() { … }
//
// Memory grows with the number of periods, and not with the number of values.
pub type Groups<Total: Owned + Copy> {
  unit: Unit,
  empty: Total,
  index: PeriodIndex,

  // These are apart so that more totals fit in the processor's cache.
  internal readonly starts: List<DateTime> = [],
  internal readonly totals: List<Total> = [],
}
  claim @starts.size == @totals.size

// Each period's total starts as a copy of `empty`.
pub fn Groups.new(unit: Unit, take empty: Total) -> Groups<Total> {
  Groups { unit, empty, index: PeriodIndex(shift_of(unit)) }
}

// The total for the period that `time` is in, to change in place. A new period is added.
pub fn Groups.total(edit self, time: DateTime) -> edit Total {
  position = @position(time)
  @totals[position]
}

// The periods that have been seen, earliest first.
pub fn Groups.in_order(self) -> List<Group<Total>> {
  var groups = List.filled_by(@totals.size, at => Group { start: @starts[at], total: @totals[at] })
  groups.sort_by_int(group => group.start.word)
  groups
}

inline fn Groups.position(edit self, time: DateTime) -> Size {
  claim result < @totals.size, @at_most_added_to(old self)

  near = @index.in_window(time.word)
  if 0 <= near < @totals.size { return near }
  far = @index.in_pages(time.word)
  if far < @totals.size { return far }
  known = look_up(edit @index, time, @unit, @totals.size)
  if known < @totals.size { return known }

  // Adding here, and not in `look_up`, makes the index in `total` plainly safe for any type of
  // total.
  @starts.push(time.truncate(@unit))
  @totals.push(@empty)
  @totals.size - 1
}

// The position of a time's period, which becomes `new` if it has none.
fn look_up(edit index: PeriodIndex, time: DateTime, unit: Unit, new: Size) -> Size {
  proved require new != vacant

  if unit != :week { return index.get_or_put(time.word, new) }

  // Each of a week's days has its own place in the index, so its Monday is only worked out once.
  monday = index.get_or_put(time.truncate(:week).word, new)
  index.get_or_put(time.word, monday)
}

// Whether the totals are as they were, apart from any new ones, which are empty.
spec fn Groups.at_most_added_to(self, before: Groups<Total>) -> Bool {
  identical(@empty, before.empty)
    and @totals.size >= before.totals.size
    and every at, total in @totals {
      identical(total, if at < before.totals.size { before.totals[at] } else { @empty })
    }
}
