// One period of a kind, with its ends and its neighbors.

part of dateword

// One that would reach outside the years 1 to 9999 is cut short there.
pub type Period { pub readonly kind: Kind, number: Size }
  claim @number <= kind_periods_before(latest, @kind)

Period is Equal

// The period that a time is in.
pub fn Kind.period(self, time: DateTime) -> Period {
  claim result.kind == self, result.number == kind_periods_before(time, self)

  proof numbers_keep_order(time, latest, self)
  Period { kind: self, number: @period_number(time) }
}

// Its first microsecond.
pub fn Period.first(self) -> DateTime {
  claim starts_a_period(result, @kind), kind_periods_before(result, @kind) == @number

  @kind.start_of(@number)
}

// Its last microsecond.
pub fn Period.last(self) -> DateTime {
  claim every time: DateTime {
    (time <= result) == (kind_periods_before(time, @kind) <= @number)
  }

  if @number == @kind.period_number(latest) {
    prove every time: DateTime { kind_periods_before(time, @kind) <= @number } by {
      numbers_keep_order(time, latest, @kind)
    }

    return latest
  }

  next = @kind.start_of(@number + 1)
  proof a_start_comes_first(next, earliest, @kind)
  last = after_micros(next.micros() - 1)
  prove every time: DateTime {
    (time <= last) == (kind_periods_before(time, @kind) <= @number)
  } by {
    a_smaller_word_is_an_earlier_time(time, next)
    a_smaller_word_is_an_earlier_time(last, time)
  }

  last
}

// The period that's `steps` later, or earlier if that's negative.
pub fn Period.plus(self, steps: Int) -> Period fails Problem {
  claim succeeds == (0 <= @number + steps <= kind_periods_before(latest, @kind))
  claim if succeeds { result.kind == @kind and result.number == @number + steps }

  if steps < -@number or steps > @kind.period_number(latest) - @number { fail :year_out_of_range }
  Period { kind: @kind, number: @number + steps }
}

pub proof fn a_time_is_in_just_one_period(time: DateTime, period: Period) {
  claim (period.first() <= time <= period.last()) == (period == period.kind.period(time))
  claim period.first() <= period.last()

  a_start_comes_first(period.first(), time, period.kind)
}

pub proof fn a_period_starts_where_its_times_truncate(time: DateTime, kind: Kind) {
  claim kind.period(time).first() == kind.truncate(time)

  a_period_has_one_start(kind.period(time).first(), kind.truncate(time), kind)
}

// Only the period that has the very last time has no next one.
pub proof fn periods_have_no_gaps(period: Period) {
  claim if period.plus(1) returns next {
    elapsed(next.first()) == elapsed(period.last()) + 1
  } else {
    period.last() == latest
  }

  spec last = period.last()
  if period.plus(1) returns next {
    a_smaller_word_is_an_earlier_time(last, next.first())
    spec after = after_micros(elapsed(last) + 1)
    a_smaller_word_is_an_earlier_time(last, after)
    a_start_comes_first(next.first(), after, period.kind)
    a_smaller_word_is_an_earlier_time(after, next.first())
  }
}
