// Totals by period, for times that come in any order.

part of dateword

pub data Group<Total> { start: DateTime, total: Total }

// Keeps one total for each period that it has seen. A total can be a count, a sum or a record.
//
//     var sales = Groups.new(:week, 0)
//     for order in orders { sales.total(order.placed) += order.cents }
//     for week in sales.in_order() { … }
//
// Memory grows with the number of periods, and not with the number of values.
pub type Groups<Total: Owned + Copy> {
  internal readonly unit: Unit,
  empty: Total,
  index: PeriodIndex,

  // These are apart so that more totals fit in the processor's cache.
  internal readonly starts: List<DateTime> = [],
  internal readonly totals: List<Total> = [],
} where starts.size == totals.size
  claim is_index_of(@index, @starts, @unit)

// Each period's total starts as a copy of `empty`.
pub fn Groups.new(unit: Unit, take empty: Total) -> Groups<Total> {
  claim result.unit == unit, identical(result.empty, empty), result.starts.is_empty()

  Groups { unit, empty, index: PeriodIndex(shift_of(unit)) }
}

// The total for the period that `time` is in, to change in place. A new period is added.
pub fn Groups.total(edit self, time: DateTime) -> edit Total {
  position = @position(time)
  @totals[position]
}

// The periods that have been seen, earliest first.
pub fn Groups.in_order(self) -> List<Group<Total>> {
  claim are_in_order(result), result.size == @starts.size
  claim every at, start in @starts {
    any group in result { group.start == start and identical(group.total, @totals[at]) }
  }

  claim every group in result {
    any at, start in @starts { group.start == start and identical(group.total, @totals[at]) }
  }

  var groups = List.filled_by(@totals.size, at => Group { start: @starts[at], total: @totals[at] })
  groups.sort_by_int(group => group.start.word)
  groups
}

inline fn Groups.position(edit self, time: DateTime) -> Size {
  claim result < @totals.size, @starts[result] == period_of(time, @unit)
  claim @has_only_added(old self, time)

  // Nothing before `look_up` allocates. A week or a shorter period than a day may need it again.
  claim if @unit is :year | :quarter | :month | :day and (old @starts).has(period_of(time, @unit)) {
    look_up never called
  }

  proof a_start_is_its_own_period(time, @unit)
  proof period_index.a_key_has_one_position(@index, time.word, period_of(time, @unit).word)
  near = @index.in_window(time.word)
  if 0 <= near < @totals.size { return near }
  far = @index.in_pages(time.word)
  if far < @totals.size { return far }
  known = look_up(edit @index, time, @unit, @totals.size, proof_only(@starts))
  if known < @totals.size { return known }

  // Adding here, and not in `look_up`, makes the index in `total` plainly safe for any type of
  // total.
  @starts.push(time.truncate(@unit))
  @totals.push(@empty)
  @totals.size - 1
}

// The position of a time's period, which becomes `new` if it has none.
fn look_up(
  edit index: PeriodIndex,
  time: DateTime,
  unit: Unit,
  new: Size,
  starts: ProofOnly<List<DateTime>>,
) -> Size {
  proved require is_index_of(index, starts, unit), new == starts.size, new != vacant

  spec start = period_of(time, unit)

  claim if result < new { starts[result] == start and is_index_of(index, starts, unit) }
  claim if result >= new {
    not starts.has(start) and is_index_of(index, starts + [start], unit)
  }

  proof a_start_is_its_own_period(time, unit)
  prove every other: DateTime {
    if other.word >> index.shift == time.word >> index.shift { period_of(other, unit) == start }
  } by {
    a_key_has_one_period(other, time, unit)
  }

  prove every other: DateTime {
    if other.word >> index.shift == start.word >> index.shift { period_of(other, unit) == start }
  } by {
    a_key_has_one_period(other, start, unit)
  }

  if unit != :week { return index.get_or_put(time.word, new) }

  // Each of a week's days has its own place in the index, so its Monday is only worked out once.
  monday = index.get_or_put(time.truncate(:week).word, new)
  index.get_or_put(time.word, monday)
}

// Whether all is as it was, apart from an empty total for `time`'s period if that had none.
spec fn Groups.has_only_added(self, before: Groups<Total>, time: DateTime) -> Bool {
  start = period_of(time, @unit)
  @unit == before.unit
    and identical(@empty, before.empty)
    and if before.starts.has(start) {
      @starts == before.starts and identical(@totals, before.totals)
    } else {
      @starts == before.starts + [start] and identical(@totals, before.totals + [@empty])
    }
}

// The start of a time's period. It's opaque since few proofs need to know how that's found.
internal spec fn period_of(time: DateTime, unit: Unit) -> DateTime {
  opaque
  time.truncate(unit)
}

// Whether the groups are earliest first, with no period twice.
internal spec fn are_in_order<Total: Owned + Copy>(groups: [Group<Total>]) -> Bool {
  every j in 0..groups.size {
    every i in 0..j { groups[i].start.word < groups[j].start.word }
  }
}
