// Totals by period, for times that come in any order.

part of dateword

pub data Group<Total> { start: DateTime, total: Total }

// Keeps one total for each period that it has seen. A total can be a count, a sum or a record.
//
//     var sales = Groups.new(:week, 0)
//     for order in orders { sales.total(order.placed) += order.cents }
//     for week in sales.in_order() { … }
//
// Memory grows with the number of periods, and not with the number of values.
//
// A day or anything longer is found in `by_day`, with no hashing. Each of a week's days has a slot
// there, so its Monday is only worked out once for each. A table of hours, minutes or seconds could
// be huge and nearly empty, so those go in `within_days`.
pub type Groups<Total: Owned + Copy> {
  unit: Unit,
  empty: Total,
  groups: List<Group<Total>> = [],
  by_day: DayIndex,
  within_days: Map<DateTime, Size> = Map(),
}
  claim every _, position in @within_days { position < @groups.size }

// Each period's total starts as a copy of `empty`.
pub fn Groups.new(unit: Unit, take empty: Total) -> Groups<Total> {
  Groups { unit, empty, by_day: DayIndex(max(shift_of(unit), layout.day_shift)) }
}

// The total for the period that `time` is in, to change in place. A new period is added.
pub fn Groups.total(edit self, time: DateTime) -> edit Total {
  position = @position(time)
  @groups[position].total
}

// The periods that have been seen, earliest first.
pub fn Groups.in_order(self) -> List<Group<Total>> {
  var groups = copy @groups
  groups.sort_by_int(group => group.start.word)
  groups
}

// How many of the times are in each period, earliest first. A period that has none is left out.
pub fn count_by(times: [DateTime], unit: Unit) -> List<Group<Int>> {
  var counts = Groups.new(unit, 0)
  for time in times { counts.total(time) += 1 }

  counts.in_order()
}

inline fn Groups.position(edit self, time: DateTime) -> Size {
  claim result < @groups.size, @at_most_added_to(old self)

  known = @by_day.get(time.word)
  if known < @groups.size { return known }
  position = @find_or_add(time)

  // This is proved, and spelled out so that the index in `total` is known to be safe in any caller.
  if position >= @groups.size { never }
  position
}

fn Groups.find_or_add(edit self, time: DateTime) -> Size {
  claim result < @groups.size, @at_most_added_to(old self)

  start = time.truncate(@unit)
  var position = @groups.size
  if shift_of(@unit) < layout.day_shift {
    position = @within_days.get_or_insert(start, position)
  } else {
    known = @by_day.get(start.word)
    if known < @groups.size { position = known } else { @by_day.put(start.word, position) }
    @by_day.put(time.word, position)
  }

  if position == @groups.size { @groups.push(Group { start, total: @empty }) }
  position
}

// Whether the totals are as they were, apart from any new ones, which are empty.
spec fn Groups.at_most_added_to(self, before: Groups<Total>) -> Bool {
  identical(@empty, before.empty)
    and @groups.size >= before.groups.size
    and every at, group in @groups {
      identical(group.total, if at < before.groups.size { before.groups[at].total } else { @empty })
    }
}
