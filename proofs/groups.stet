// Why a time's key leads to its own period.

part of dateword

// Whether the index knows every start, and only leads a time to the start of its own period.
spec fn is_index_of(index: PeriodIndex, starts: [DateTime], unit: Unit) -> Bool {
  index.shift == shift_of(unit)
    and starts.size <= vacant
    and (every at, start in starts { index.find(start.word) == at })
    and every time: DateTime {
      at = index.find(time.word)
      at == vacant or (0 <= at < starts.size and starts[at] == period_of(time, unit))
    }
}

proof fn starts_differ(index: PeriodIndex, starts: [DateTime], unit: Unit) {
  require is_index_of(index, starts, unit)

  claim every j in 0..starts.size {
    every i in 0..j { starts[i].word != starts[j].word }
  }
}

proof fn is_its_period(time: DateTime, unit: Unit) {
  claim period_of(time, unit) == time.truncate(unit)
}

proof fn a_key_has_one_period(a: DateTime, b: DateTime, unit: Unit) {
  require a.word >> shift_of(unit) == b.word >> shift_of(unit)

  claim period_of(a, unit) == period_of(b, unit)

  prove a.truncate(unit) == b.truncate(unit)
}

proof fn a_start_is_its_own_period(time: DateTime, unit: Unit) {
  spec start = period_of(time, unit)

  claim period_of(start, unit) == start
  claim unit == :week or start.word >> shift_of(unit) == time.word >> shift_of(unit)

  is_its_period(time, unit)
  if unit == :week {
    a_smaller_word_is_an_earlier_time(start, start.truncate(unit))
    a_smaller_word_is_an_earlier_time(start.truncate(unit), start)
  } else {
    prove start.word >> shift_of(unit) == time.word >> shift_of(unit)
    a_key_has_one_period(start, time, unit)
  }
}

proof fn periods_keep_order(a: DateTime, b: DateTime, unit: Unit) {
  require a.word >> shift_of(unit) < b.word >> shift_of(unit)

  claim period_of(a, unit).word <= period_of(b, unit).word

  is_its_period(a, unit)
  if unit == :week {
    a_smaller_word_is_an_earlier_time(a, b)
    prove days(a) <= days(b)
    a_smaller_word_is_an_earlier_time(b.truncate(unit), a.truncate(unit))
  } else {
    prove a.truncate(unit).word <= b.truncate(unit).word
  }
}
