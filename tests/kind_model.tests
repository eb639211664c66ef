// A slow, plain model of the kinds of period, which walks the calendar to where each begins.
import dateword { DateTime, Kind, Unit }
import ./model { Plain, micros_per_day, month_length }

pub const first_time = DateTime(1, 1, 1)
pub const last_time = DateTime(9999, 12, 31, 23, 59, 59, 999_999)

pub const slot_lengths = List.filled_by(1440, n => n + 1).filter(minutes => 1440 % minutes == 0)

pub type Month = Int where 1 <= it <= 12
pub type Weekday = Int where 1 <= it <= 7
pub type SlotChoice = Int where 0 <= it < 36  // A position in `slot_lengths`.

// A kind for a test to generate.
pub type Choice =
  | unit(Unit)
  | fiscal_years(Month)
  | fiscal_quarters(Month)
  | weeks(Weekday)
  | slots(SlotChoice)

pub fn all_choices() -> List<Choice> {
  Unit.all.map(unit => Choice.unit(unit))
    + List.filled_by(12, n => Choice.fiscal_years(n + 1))
    + List.filled_by(12, n => Choice.fiscal_quarters(n + 1))
    + List.filled_by(7, n => Choice.weeks(n + 1))
    + List.filled_by(slot_lengths.size, n => Choice.slots(n))
}

pub fn Choice.kind(self) -> Kind {
  match self {
    :unit(unit) => Kind.of(unit)
    :fiscal_years(month) => Kind.fiscal_years(month)
    :fiscal_quarters(month) => Kind.fiscal_quarters(month)
    :weeks(weekday) => Kind.weeks(weekday)
    :slots(at) => Kind.slots(slot_lengths[at])
  }
}

// Where a time's period would start if it weren't cut short, so the year may be 0.
pub fn Choice.whole_start(self, time: DateTime) -> Plain {
  t = Plain.of(time)
  var start = t.start_of(if self is :weeks(_) { :day } else { :month })
  match self {
    :unit(unit) => start = t.start_of(unit)
    :fiscal_years(month) => {
      while start.month != month { start = start.plus_months(-1) }
    }
    :fiscal_quarters(month) => {
      while start.month % 3 != month % 3 { start = start.plus_months(-1) }
    }
    :weeks(weekday) => {
      for _ in 0..(t.days() + 8 - weekday) % 7 { start = start.previous_day() }
    }
    :slots(at) => start = Plain { ..t, micros: t.micros.round_down(slot_lengths[at] * 60_000_000) }
  }

  start
}

pub fn Choice.first(self, time: DateTime) -> DateTime {
  start = @whole_start(time)
  if start.year < 1 { first_time } else { start.packed() }
}

// Where the period after a time's starts. The year may be 10,000.
pub fn Choice.next_start(self, time: DateTime) -> Plain {
  start = @whole_start(time)
  match self {
    :unit(:year) | :fiscal_years(_) => start.plus_months(12)
    :unit(:quarter) | :fiscal_quarters(_) => start.plus_months(3)
    :unit(:month) => start.plus_months(1)
    :unit(:week) | :weeks(_) => start.plus(7 * micros_per_day)
    :unit(:day) => start.plus(micros_per_day)
    :unit(:hour) => start.plus(3_600_000_000)
    :unit(:minute) => start.plus(60_000_000)
    :unit(:second) => start.plus(1_000_000)
    :slots(at) => start.plus(slot_lengths[at] * 60_000_000)
  }
}
