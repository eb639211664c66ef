// Totals by period, for times that come in any order.

part of dateword

pub data Group<Total> { start: DateTime, total: Total }

// Keeps one total for each period that it has seen. A total can be a count, a sum or a record.
//
//     var sales = Groups.new(:week, 0)
//     for order in orders { sales.total(order.placed) += order.cents }
//     for week in sales.in_order() { … }
//
// Memory grows with the number of periods, and not with the number of values.
pub type Groups<Total: Owned + Copy> {
  internal readonly kind: Kind,
  empty: Total,
  index: PeriodIndex,

  // These are apart so that more totals fit in the processor's cache.
  internal readonly starts: List<DateTime> = [],
  internal readonly totals: List<Total> = [],
} where starts.size == totals.size
  claim is_index_of(@index, @starts, @kind)

// Each period's total starts as a copy of `empty`.
pub fn Groups.new(unit: Unit, take empty: Total) -> Groups<Total> {
  claim result.kind == Kind.of(unit), identical(result.empty, empty), result.starts.is_empty()

  Groups.by_kind(Kind.of(unit), empty)
}

// The same, for any kind of period.
pub fn Groups.by_kind(kind: Kind, take empty: Total) -> Groups<Total> {
  claim result.kind == kind, identical(result.empty, empty), result.starts.is_empty()

  Groups { kind, empty, index: PeriodIndex(kind.shift()) }
}

// The total for the period that `time` is in, to change in place. A new period is added, even if
// its total is only read. `get` doesn't add one.
pub fn Groups.total(edit self, time: DateTime) -> edit Total {
  position = @position_or_add(time)
  @totals[position]
}

// The total for the period that `time` is in, or none if `in_order` doesn't list that period.
pub fn Groups.get(self, time: DateTime) -> read Total? {
  claim (result is none) == not @starts.has(period_start(time, @kind))
  claim every at, start in @starts {
    if start == period_start(time, @kind) {
      result is some(total) and identical(total, @totals[at])
    }
  }

  claim never allocates

  proof a_start_is_its_own_period(time, @kind)

  // The index has every period's start, but may not have the period's other days or months.
  @totals.get(try @index.get(@kind.truncate(time).word))
}

// Whether the period with this start has a total. `get` would work the start out again, which slows
// the joining of many weeks or slots.
internal inline fn Groups.has_start(self, start: DateTime) -> Bool {
  proved require period_start(start, @kind) == start

  claim result == @starts.has(start)

  @index.get(start.word) is not none
}

// The periods that have been seen, earliest first.
pub fn Groups.in_order(self) -> List<Group<Total>> {
  claim are_in_order(result), result.size == @starts.size
  claim every at, start in @starts {
    any group in result { group.start == start and identical(group.total, @totals[at]) }
  }

  claim every group in result {
    any at, start in @starts { group.start == start and identical(group.total, @totals[at]) }
  }

  var groups = List.filled_by(@totals.size, at => Group { start: @starts[at], total: @totals[at] })
  groups.sort_by_int(group => group.start.word)
  groups
}

// Where the total of a time's period is, after adding an empty one if that period is new.
inline fn Groups.position_or_add(edit self, time: DateTime) -> Size {
  claim result < @totals.size, @starts[result] == period_start(time, @kind)
  claim @has_only_added(old self, time)

  // Nothing before `add_to_index` allocates. Other kinds of period than these may need it again.
  claim if @kind.rule is :plain(:year | :quarter | :month | :day)
      and (old @starts).has(period_start(time, @kind)) {
    add_to_index never called
  }

  proof a_start_is_its_own_period(time, @kind)
  proof period_index.a_key_has_one_position(@index, time.word, period_start(time, @kind).word)
  if @index.get_quickly(time.word, @totals.size) is some(seen) { return seen }
  known = add_to_index(edit @index, time, @kind, @totals.size, proof_only(@starts))
  if known < @totals.size { return known }

  // Adding here, and not in `add_to_index`, makes the index in `total` plainly safe for any type of
  // total.
  @starts.push(@kind.truncate(time))
  @totals.push(@empty)
  @totals.size - 1
}

// Makes the index lead from a time to its period, and returns that period's position, which is
// `new` if it had none.
fn add_to_index(
  edit index: PeriodIndex,
  time: DateTime,
  kind: Kind,
  new: Size,
  starts: ProofOnly<List<DateTime>>,
) -> Size {
  proved require is_index_of(index, starts, kind), new == starts.size, new != vacant

  spec start = period_start(time, kind)

  claim if result < new { starts[result] == start and is_index_of(index, starts, kind) }
  claim if result >= new {
    not starts.has(start) and is_index_of(index, starts + [start], kind)
  }

  proof a_start_is_its_own_period(time, kind)
  prove every other: DateTime {
    if other.word >> index.shift == time.word >> index.shift { period_start(other, kind) == start }
  } by {
    a_key_has_one_period(other, time, kind)
  }

  prove every other: DateTime {
    if other.word >> index.shift == start.word >> index.shift { period_start(other, kind) == start }
  } by {
    a_key_has_one_period(other, start, kind)
  }

  if kind.is_one_key() { return index.get_or_put(time.word, new) }

  // A slot can have hundreds of minutes, so a place for each would be nearly one for each value.
  position = index.get_or_put(kind.truncate(time).word, new)
  if kind.rule is :slots(_) { return position }

  // Each of a week's days or a fiscal period's months has its own place in the index, so its start
  // is only worked out once.
  index.get_or_put(time.word, position)
}

// How many low bits of the word have no say in which period a time is in. The rest are its *key*.
fn Kind.shift(self) -> Shift {
  match @rule {
    :plain(unit) => shift_of(unit)
    :fiscal_years(_) | :fiscal_quarters(_) => layout.month_shift
    :weeks(_) => layout.day_shift
    :slots(minutes) => if minutes % 60 == 0 { layout.hour_shift } else { layout.minute_shift }
  }
}

// Whether all of a period's times are sure to have the same key.
inline fn Kind.is_one_key(self) -> Bool { @rule is :plain(unit) and unit != :week }

// Whether all is as it was, apart from an empty total for `time`'s period if that had none.
spec fn Groups.has_only_added(self, before: Groups<Total>, time: DateTime) -> Bool {
  start = period_start(time, @kind)
  @kind == before.kind
    and identical(@empty, before.empty)
    and if before.starts.has(start) {
      @starts == before.starts and identical(@totals, before.totals)
    } else {
      @starts == before.starts + [start] and identical(@totals, before.totals + [@empty])
    }
}

// The start of a time's period. It's opaque since few proofs need to know how that's found.
internal spec fn period_start(time: DateTime, kind: Kind) -> DateTime {
  opaque
  kind.truncate(time)
}

// Whether the groups are earliest first, with no period twice.
internal spec fn are_in_order<Total: Owned + Copy>(groups: [Group<Total>]) -> Bool {
  every j in 0..groups.size {
    every i in 0..j { groups[i].start.word < groups[j].start.word }
  }
}

pub proof fn a_look_up_gives_what_is_listed(groups: Groups<Int>, time: DateTime) {
  spec (listed, start) = (groups.in_order(), groups.kind.truncate(time))

  claim (groups.get(time) is none) == every group in listed { group.start != start }
  claim every group in listed {
    if group.start == start { groups.get(time) == group.total }
  }

  truncating_gives_its_start(time, groups.kind)
}
