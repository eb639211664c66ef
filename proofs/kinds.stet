// Why a period's number and its start agree with the order of times.

part of dateword

proof fn numbers_keep_order(a: DateTime, b: DateTime, kind: Kind) {
  claim if a.word <= b.word {
    0 <= kind_periods_before(a, kind) <= kind_periods_before(b, kind)
  }

  if a.word <= b.word {
    a_smaller_word_is_an_earlier_time(b, a)
    months_keep_order(a, b)
    prove 0 <= elapsed(a) <= elapsed(b)
    prove 0 <= days(a) <= days(b)
    prove 0 <= kind_periods_before(a, kind) <= kind_periods_before(b, kind) by { cases kind.rule }
  }
}

proof fn months_keep_order(a: DateTime, b: DateTime) {
  claim if a.word <= b.word { 0 <= units_before(a, :month) <= units_before(b, :month) }
  claim if starts_a_month(a) and b.word < a.word {
    units_before(b, :month) < units_before(a, :month)
  }
}

// The times before a period's start are those of the earlier periods.
proof fn a_start_comes_first(start: DateTime, time: DateTime, kind: Kind) {
  require starts_a_period(start, kind)

  claim (time.word < start.word)
    == (kind_periods_before(time, kind) < kind_periods_before(start, kind))

  numbers_keep_order(start, time, kind)
  if time.word < start.word {
    a_smaller_word_is_an_earlier_time(time, start)
    months_keep_order(start, time)
    prove 0 <= elapsed(time) < elapsed(start)
    if kind.rule is :plain(unit) { a_unit_starts_on_a_multiple(start, unit) }
    if kind.rule is :slots(minutes) { a_slot_starts_on_a_multiple(start, minutes) }
    prove kind_periods_before(time, kind) < kind_periods_before(start, kind) by { cases kind.rule }
  }
}

proof fn a_period_has_one_start(a: DateTime, b: DateTime, kind: Kind) {
  require starts_a_period(a, kind), starts_a_period(b, kind)

  claim if kind_periods_before(a, kind) == kind_periods_before(b, kind) { a == b }

  a_start_comes_first(a, b, kind)
}

proof fn a_unit_starts_on_a_multiple(t: DateTime, unit: Unit) {
  claim starts_a_unit(t, unit) == match unit {
    :year => starts_a_month(t) and units_before(t, :month) % 12 == 0
    :quarter => starts_a_month(t) and units_before(t, :month) % 3 == 0
    :month => starts_a_month(t)
    :week => elapsed(t) % 604_800_000_000 == 0
    :day => elapsed(t) % 86_400_000_000 == 0
    :hour => elapsed(t) % 3_600_000_000 == 0
    :minute => elapsed(t) % 60_000_000 == 0
    :second => elapsed(t) % 1_000_000 == 0
  }
}

proof fn a_slot_starts_on_a_multiple(t: DateTime, minutes: SlotMinutes) {
  claim starts_a_unit(t, :minute) == (elapsed(t) % 60_000_000 == 0)
  claim (t.hour() * 60 + t.minute()) % minutes == units_before(t, :minute) % minutes

  // Slots divide a day, so counting from midnight is the same as counting from the year 1.
  a_day_is_whole_slots(days(t), t.hour() * 60 + t.minute(), minutes)
}

proof fn a_day_is_whole_slots(day: Int, minute: Int, length: Int) {
  require day >= 0, minute >= 0, length > 0, 1440 % length == 0

  claim (day * 1440 + minute) % length == minute % length
}

proof fn a_unit_truncates_to_its_start(time: DateTime, unit: Unit) {
  spec (start, kind) = (time.truncate(unit), Kind.of(unit))

  claim starts_a_period(start, kind),
    kind_periods_before(start, kind) == kind_periods_before(time, kind)

  prove starts_a_unit(start, unit)
  prove units_before(start, unit) == units_before(time, unit)
}
