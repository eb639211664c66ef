// Why a time's key leads to its own period.

part of dateword

// Whether the index knows every start, and only leads a time to the start of its own period.
spec fn is_index_of(index: PeriodIndex, starts: [DateTime], kind: Kind) -> Bool {
  index.shift == kind.shift()
    and starts.size <= vacant
    and (every at, start in starts { index.find(start.word) == at })
    and every time: DateTime {
      at = index.find(time.word)
      at == vacant or (0 <= at < starts.size and starts[at] == period_start(time, kind))
    }
}

proof fn starts_differ(index: PeriodIndex, starts: [DateTime], kind: Kind) {
  require is_index_of(index, starts, kind)

  claim every j in 0..starts.size {
    every i in 0..j { starts[i].word != starts[j].word }
  }
}

proof fn truncating_gives_its_start(time: DateTime, kind: Kind) {
  spec start = period_start(time, kind)

  claim start == kind.truncate(time)
  claim starts_a_period(start, kind),
    kind_periods_before(start, kind) == kind_periods_before(time, kind)
}

proof fn a_key_has_one_period(a: DateTime, b: DateTime, kind: Kind) {
  require a.word >> kind.shift() == b.word >> kind.shift()

  claim period_start(a, kind) == period_start(b, kind)

  a_key_has_one_number(a, b, kind)
  a_period_has_one_start(period_start(a, kind), period_start(b, kind), kind)
}

proof fn a_key_has_one_number(a: DateTime, b: DateTime, kind: Kind) {
  require a.word >> kind.shift() == b.word >> kind.shift()

  claim kind_periods_before(a, kind) == kind_periods_before(b, kind)

  // Each kind's key is that of a plain unit, and its periods are made of whole ones.
  if kind.rule is :plain(unit) {
    a_key_has_one_unit(a, b, unit)
  } else if kind.rule is :weeks(_) {
    a_key_has_one_unit(a, b, :day)
  } else if kind.rule is :slots(minutes) {
    if minutes % 60 == 0 {
      a_key_has_one_unit(a, b, :hour)
      an_hour_is_in_one_slot(units_before(a, :minute), minutes)
      an_hour_is_in_one_slot(units_before(b, :minute), minutes)
    } else {
      a_key_has_one_unit(a, b, :minute)
    }
  } else {
    a_key_has_one_unit(a, b, :month)
  }
}

proof fn a_key_has_one_unit(a: DateTime, b: DateTime, unit: Unit) {
  require a.word >> shift_of(unit) == b.word >> shift_of(unit)

  claim units_before(a, unit) == units_before(b, unit)

  prove start_fields(a, unit) == start_fields(b, unit)
}

proof fn an_hour_is_in_one_slot(minute: Int, length: Int) {
  require minute >= 0, length > 0, length % 60 == 0

  claim minute / length == minute / 60 / (length / 60)
}

proof fn a_start_is_its_own_period(time: DateTime, kind: Kind) {
  spec start = period_start(time, kind)

  claim period_start(start, kind) == start
  claim not kind.is_one_key() or start.word >> kind.shift() == time.word >> kind.shift()

  truncating_gives_its_start(time, kind)
  truncating_gives_its_start(start, kind)
  a_period_has_one_start(start, period_start(start, kind), kind)
}

proof fn periods_keep_order(a: DateTime, b: DateTime, kind: Kind) {
  require a.word >> kind.shift() < b.word >> kind.shift()

  claim period_start(a, kind).word <= period_start(b, kind).word

  numbers_keep_order(a, b, kind)
  a_start_comes_first(period_start(a, kind), period_start(b, kind), kind)
}
