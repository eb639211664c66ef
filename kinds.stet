// The ways to divide time into periods: the plain units, and a business's own calendar.
//
// Each kind numbers its periods from 0, and the rest follows from two functions: the number of a
// time's period, and the start of a numbered one.

part of dateword

// A kind of period, such as plain months, or quarters of a year that begins in April.
pub type Kind { rule: Rule }

Kind is Equal

type Rule =
  | plain(Unit)
  | fiscal_years(Month)
  | fiscal_quarters(Month)
  | weeks(LaterWeekday)
  | slots(SlotMinutes)

type Month = i16 where 1 <= it <= 12
type LaterWeekday = i16 where 2 <= it <= 7  // Weeks that begin on Monday are plain.
type SlotMinutes = i16 where 1 <= it <= minutes_per_day and minutes_per_day % it == 0

const minutes_per_day = 1440

// These aren't among Problem's cases, since callers have matches that list all of those.
pub type KindProblem = impossible_month | impossible_weekday | impossible_slot

KindProblem is Shown {
  fn text(self) -> Text {
    match self {
      :impossible_month => "a year begins in a month from 1 to 12"
      :impossible_weekday => "a week begins on a day from 1 for Monday to 7 for Sunday"
      :impossible_slot => "a slot is a positive number of minutes that divides {minutes_per_day}"
    }
  }
}

pub inline fn Kind.of(unit: Unit) -> Kind { Kind { rule: :plain(unit) } }

// Years that begin on the first of a month, from 1 for January.
pub fn Kind.fiscal_years(first_month: Int) -> Kind fails KindProblem {
  Kind { rule: :fiscal_years(Month.of(first_month) else fail :impossible_month) }
}

// The quarters of those years.
pub fn Kind.fiscal_quarters(first_month: Int) -> Kind fails KindProblem {
  Kind { rule: :fiscal_quarters(Month.of(first_month) else fail :impossible_month) }
}

// Weeks that begin on a weekday, from 1 for Monday to 7 for Sunday.
pub fn Kind.weeks(first_weekday: Int) -> Kind fails KindProblem {
  if first_weekday == 1 { return Kind.of(:week) }
  Kind { rule: :weeks(LaterWeekday.of(first_weekday) else fail :impossible_weekday) }
}

// Equal parts of a day, from midnight.
pub fn Kind.slots(minutes: Int) -> Kind fails KindProblem {
  Kind { rule: :slots(SlotMinutes.of(minutes) else fail :impossible_slot) }
}

// The first microsecond of the period that a time is in.
pub inline fn Kind.truncate(self, time: DateTime) -> DateTime {
  if @rule is :plain(unit) { return time.truncate(unit) }
  @start_of(@number_of(time))
}

// How many periods later `end`'s is than `start`'s. It's negative if it's earlier.
pub inline fn Kind.periods_between(self, start: DateTime, end: DateTime) -> Int {
  @number_of(end) - @number_of(start)
}

const earliest = DateTime(min_year, 1, 1)
const latest = DateTime(max_year, 12, 31, 23, 59, 59, 999_999)

// How many periods come before a time's.
inline fn Kind.number_of(self, time: DateTime) -> Size {
  match @rule {
    :plain(unit) => time.periods_since(earliest, unit)
    :fiscal_years(month) => (time.periods_since(earliest, :month) + months_cut(month)) / 12
    :fiscal_quarters(month) => (time.periods_since(earliest, :month) + months_cut(month) % 3) / 3
    :weeks(weekday) => (time.day_number() + days_cut(weekday)) / 7
    :slots(minutes) => time.minute_number() / minutes
  }
}

fn Kind.start_of(self, number: Size) -> DateTime {
  if number == 0 { return earliest }
  match @rule {
    :plain(unit) => unit_start(unit, number)
    :fiscal_years(month) => after_months(12 * number - months_cut(month))
    :fiscal_quarters(month) => after_months(3 * number - months_cut(month) % 3)
    :weeks(weekday) => after_micros((7 * number - days_cut(weekday)) * micros_per_day)
    :slots(minutes) => after_micros(number * minutes * 60_000_000)
  }
}

// How much of the first fiscal year, or of the first week, would be before the year 1.
inline fn months_cut(first_month: Month) -> Int { (13 - Int(first_month)) % 12 }
inline fn days_cut(first_weekday: LaterWeekday) -> Int { 8 - Int(first_weekday) }

inline fn unit_start(unit: Unit, number: Size) -> DateTime {
  match unit {
    :year => after_months(12 * number)
    :quarter => after_months(3 * number)
    :month => after_months(number)
    :week => after_micros(number * 7 * micros_per_day)
    :day => after_micros(number * micros_per_day)
    :hour => after_micros(number * 3_600_000_000)
    :minute => after_micros(number * 60_000_000)
    :second => after_micros(number * micros_per_second)
  }
}

// The time that's this many months after the earliest.
fn after_months(months: Int) -> DateTime {
  DateTime { word: layout.pack_date(min_year + months / 12, months % 12 + 1, 1) }
}

// The time that's this many microseconds after the earliest.
fn after_micros(micros: Int) -> DateTime {
  date = almanac.date_of(micros / micros_per_day)
  DateTime { word: date + pack_micros(micros % micros_per_day) }
}
