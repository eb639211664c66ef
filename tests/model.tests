// A slow, plain calendar for the tests to compare with. It shares no code with the package.
import dateword { DateTime, Unit }

pub data Plain { year: Int, month: Int, day: Int, micros: Int }  // micros is since midnight.

pub const micros_per_day = 86_400_000_000

pub fn month_length(year: Int, month: Int) -> Int {
  is_leap = year % 400 == 0 or (year % 4 == 0 and year % 100 != 0)
  [31, if is_leap { 29 } else { 28 }, 31, 30, 31, 30, 31, 31, 30, 31, 30, 31][month - 1]
}

pub fn Plain.of(t: DateTime) -> Plain {
  micros = ((t.hour() * 60 + t.minute()) * 60 + t.second()) * 1_000_000 + t.microsecond()
  Plain { year: t.year(), month: t.month(), day: t.day(), micros }
}

pub fn Plain.packed(self) -> DateTime {
  seconds = @micros / 1_000_000
  (hour, minute, second) = (seconds / 3600, seconds / 60 % 60, seconds % 60)
  DateTime(@year, @month, @day, hour, minute, second, @micros % 1_000_000)
}

pub fn Plain.next_day(self) -> Plain {
  if @day < month_length(@year, @month) { return Plain { ..self, day: @day + 1 } }
  if @month < 12 { return Plain { ..self, month: @month + 1, day: 1 } }
  Plain { ..self, year: @year + 1, month: 1, day: 1 }
}

pub fn Plain.previous_day(self) -> Plain {
  if @day > 1 { return Plain { ..self, day: @day - 1 } }
  if @month > 1 {
    return Plain { ..self, month: @month - 1, day: month_length(@year, @month - 1) }
  }

  Plain { ..self, year: @year - 1, month: 12, day: 31 }
}

// The days since 0001-01-01, which was a Monday.
pub fn Plain.days(self) -> Int {
  var total = (@year - 1) / 400 * 146_097 + @day - 1
  for year in (@year - 1) / 400 * 400 + 1..@year { total += 337 + month_length(year, 2) }
  for month in 1..@month { total += month_length(@year, month) }
  total
}

pub fn Plain.elapsed(self) -> Int { @days() * micros_per_day + @micros }

// The year may come out of range.
pub fn Plain.plus_months(self, months: Int) -> Plain {
  var year = @year, month = @month + months
  while month > 12 { (year, month) = (year + 1, month - 12) }
  while month < 1 { (year, month) = (year - 1, month + 12) }
  Plain { ..self, year, month, day: min(@day, month_length(year, month)) }
}

// Walks a day at a time. The year may come out of range.
pub fn Plain.plus(self, micros: Int) -> Plain {
  var t = Plain { ..self, micros: @micros + micros }
  while t.micros < 0 {
    t = Plain { ..t.previous_day(), micros: t.micros + micros_per_day }
  }

  while t.micros >= micros_per_day {
    t = Plain { ..t.next_day(), micros: t.micros - micros_per_day }
  }

  t
}

pub fn Plain.start_of(self, unit: Unit) -> Plain {
  match unit {
    :year => Plain { ..self, month: 1, day: 1, micros: 0 }
    :quarter => Plain { ..self, month: (@month - 1) / 3 * 3 + 1, day: 1, micros: 0 }
    :month => Plain { ..self, day: 1, micros: 0 }
    :week => {
      var date = Plain { ..self, micros: 0 }
      for _ in 0..@days() % 7 { date = date.previous_day() }
      date
    }
    :day => Plain { ..self, micros: 0 }
    :hour => Plain { ..self, micros: @micros.round_down(3_600_000_000) }
    :minute => Plain { ..self, micros: @micros.round_down(60_000_000) }
    :second => Plain { ..self, micros: @micros.round_down(1_000_000) }
  }
}

// Visits all 3,652,059 days in order, each with the number of days before it.
pub fn each_day<E>(visit: fn(Int, Plain) fails E) fails E {
  var date = Plain { year: 1, month: 1, day: 1, micros: 0 }, number = 0
  while date.year <= 9999 {
    visit(number, date)
    date = date.next_day()
    number += 1
  }
}

// A time for a test to generate. Each field has its own range, so that the ends of each come up
// often, and those are where carries start.
pub data Sample {
  year: Int where 1 <= it <= 9999,
  month: Int where 1 <= it <= 12,
  day: Int where 1 <= it <= 31,
  hour: Int where 0 <= it <= 23,
  minute: Int where 0 <= it <= 59,
  second: Int where 0 <= it <= 59,
  microsecond: Int where 0 <= it <= 999_999,
}

pub fn Sample.packed(self) -> DateTime {
  day = min(@day, month_length(@year, @month))
  DateTime(@year, @month, day, @hour, @minute, @second, @microsecond)
}
