// Why a time's key leads to its own period.

part of dateword

// Whether the index knows every start, and only leads a time to the start of its own period.
spec fn is_index_of(index: PeriodIndex, starts: [DateTime], kind: Kind) -> Bool {
  index.shift == kind.shift()
    and starts.size <= vacant
    and (every at, start in starts { index.find(start.word) == at })
    and every time: DateTime {
      at = index.find(time.word)
      at == vacant or (0 <= at < starts.size and starts[at] == period_of(time, kind))
    }
}

proof fn starts_differ(index: PeriodIndex, starts: [DateTime], kind: Kind) {
  require is_index_of(index, starts, kind)

  claim every j in 0..starts.size {
    every i in 0..j { starts[i].word != starts[j].word }
  }
}

proof fn is_its_period(time: DateTime, kind: Kind) {
  claim period_of(time, kind) == kind.truncate(time)
}

proof fn a_key_has_one_period(a: DateTime, b: DateTime, kind: Kind) {
  require a.word >> kind.shift() == b.word >> kind.shift()

  claim period_of(a, kind) == period_of(b, kind)

  prove kind.truncate(a) == kind.truncate(b)
}

proof fn a_start_is_its_own_period(time: DateTime, kind: Kind) {
  spec start = period_of(time, kind)

  claim period_of(start, kind) == start
  claim not kind.is_one_key() or start.word >> kind.shift() == time.word >> kind.shift()

  is_its_period(time, kind)
  if not kind.is_one_key() {
    a_smaller_word_is_an_earlier_time(start, kind.truncate(start))
    a_smaller_word_is_an_earlier_time(kind.truncate(start), start)
  } else {
    prove start.word >> kind.shift() == time.word >> kind.shift()
    a_key_has_one_period(start, time, kind)
  }
}

proof fn periods_keep_order(a: DateTime, b: DateTime, kind: Kind) {
  require a.word >> kind.shift() < b.word >> kind.shift()

  claim period_of(a, kind).word <= period_of(b, kind).word

  is_its_period(a, kind)
  if not kind.is_one_key() {
    a_smaller_word_is_an_earlier_time(a, b)
    prove days(a) <= days(b)
    a_smaller_word_is_an_earlier_time(kind.truncate(b), kind.truncate(a))
  } else {
    prove kind.truncate(a).word <= kind.truncate(b).word
  }
}
