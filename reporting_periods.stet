// One period of a kind, with its ends and its neighbors.

part of dateword

// One that would reach outside the years 1 to 9999 is cut short there.
pub type Period { pub readonly kind: Kind, number: Size }

Period is Equal

// The period that a time is in.
pub fn Kind.period(self, time: DateTime) -> Period {
  Period { kind: self, number: @number_of(time) }
}

// Its first microsecond.
pub fn Period.first(self) -> DateTime { @kind.start_of(@number) }

// Its last microsecond.
pub fn Period.last(self) -> DateTime {
  if @number == @kind.number_of(latest) { return latest }
  after_micros(@kind.start_of(@number + 1).micros() - 1)
}

// The period that's `steps` later, or earlier if that's negative.
pub fn Period.plus(self, steps: Int) -> Period fails Problem {
  if steps < -@number or steps > @kind.number_of(latest) - @number { fail :year_out_of_range }
  Period { kind: @kind, number: @number + steps }
}
