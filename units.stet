// The plain units, from a year to a second, and truncating a time to one.

part of dateword

// A plain length of period. Weeks start on Monday, and quarters in January, April, July and
// October.
pub type Unit = year | quarter | month | week | day | hour | minute | second

// How many low bits of the word have no say in which period a time is in.
table shift_of(unit: Unit) -> Shift {
  :year         => layout.year_shift
  :quarter      => layout.quarter_shift
  :month        => layout.month_shift
  :week or :day => layout.day_shift
  :hour         => layout.hour_shift
  :minute       => layout.minute_shift
  :second       => layout.second_shift
}

// The first microsecond of the period that this time is in. It's one mask, for all but a week.
pub inline fn DateTime.truncate(self, unit: Unit) -> DateTime {
  claim if unit != :week { fields(result) == start_fields(self, unit) }
  claim if unit == :week {
    days(result) == days(self) - days(self) % 7 and since_midnight(result) == 0
  }

  claim never allocates

  if unit == :week { return DateTime { word: almanac.monday(@word) } }
  DateTime { word: @word & (-1 << shift_of(unit)) }
}

// From 1 for Monday to 7 for Sunday.
pub inline fn DateTime.weekday(self) -> Int {
  claim result == days(self) % 7 + 1

  @day_number() % 7 + 1
}

// This ties the count of days to a weekday that anyone can look up.
pub proof fn unix_time_began_on_a_thursday(t: DateTime) {
  claim if (t.year(), t.month(), t.day()) == (1970, 1, 1) { t.weekday() == 4 }
}

inline fn DateTime.day_number(self) -> Int { almanac.day_number(@word) }

// The same time of day, on another day.
inline fn DateTime.on_day(self, number: DayNumber) -> DateTime {
  claim days(result) == number, since_midnight(result) == since_midnight(self)

  @on_date(almanac.date_of(number))
}

inline fn DateTime.on_date(self, midnight: Int) -> DateTime {
  proved require layout.has_valid_year(midnight), layout.has_valid_day(midnight)
  proved require midnight % (1 << layout.day_shift) == 0

  claim days(result) == almanac.days_passed(midnight),
    since_midnight(result) == since_midnight(self)

  DateTime { word: midnight + layout.time_bits(@word) }
}

spec fn start_fields(t: DateTime, unit: Unit) -> Fields {
  match unit {
    :year => (t.year(), 1, 1, 0, 0, 0, 0)
    :quarter => (t.year(), t.month() - (t.month() - 1) % 3, 1, 0, 0, 0, 0)
    :month => (t.year(), t.month(), 1, 0, 0, 0, 0)
    :week | :day => (t.year(), t.month(), t.day(), 0, 0, 0, 0)
    :hour => (t.year(), t.month(), t.day(), t.hour(), 0, 0, 0)
    :minute => (t.year(), t.month(), t.day(), t.hour(), t.minute(), 0, 0)
    :second => (t.year(), t.month(), t.day(), t.hour(), t.minute(), t.second(), 0)
  }
}
