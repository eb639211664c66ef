// The ways to divide time into periods: the plain units, and a business's own calendar.
//
// Each kind numbers its periods from 0, and the rest follows from two functions: the number of a
// time's period, and the start of a numbered one.

part of dateword

// A kind of period, such as plain months, or quarters of a year that begins in April.
pub type Kind { rule: Rule }

Kind is Equal

type Rule =
  | plain(Unit)
  | fiscal_years(Month)
  | fiscal_quarters(Month)
  | weeks(LaterWeekday)
  | slots(SlotMinutes)

type Month = i16 where 1 <= it <= 12
type LaterWeekday = i16 where 2 <= it <= 7  // Weeks that begin on Monday are plain.
type SlotMinutes = i16 where 1 <= it <= minutes_per_day and minutes_per_day % it == 0

const minutes_per_day = 1440

// These aren't among Problem's cases, since callers have matches that list all of those.
pub type KindProblem = impossible_month | impossible_weekday | impossible_slot

KindProblem is Shown {
  fn text(self) -> Text {
    match self {
      :impossible_month => "a year begins in a month from 1 to 12"
      :impossible_weekday => "a week begins on a day from 1 for Monday to 7 for Sunday"
      :impossible_slot => "a slot is a positive number of minutes that divides {minutes_per_day}"
    }
  }
}

pub inline fn Kind.of(unit: Unit) -> Kind { Kind { rule: :plain(unit) } }

// Years that begin on the first of a month, from 1 for January.
pub fn Kind.fiscal_years(first_month: Int) -> Kind fails KindProblem {
  claim succeeds == (1 <= first_month <= 12)
  claim if succeeds { result.rule is :fiscal_years(month) and month == first_month }

  Kind { rule: :fiscal_years(Month.of(first_month) else fail :impossible_month) }
}

// The quarters of those years.
pub fn Kind.fiscal_quarters(first_month: Int) -> Kind fails KindProblem {
  claim succeeds == (1 <= first_month <= 12)
  claim if succeeds {
    result.rule is :fiscal_quarters(month) and month == first_month
  }

  Kind { rule: :fiscal_quarters(Month.of(first_month) else fail :impossible_month) }
}

// Weeks that begin on a weekday, from 1 for Monday to 7 for Sunday.
pub fn Kind.weeks(first_weekday: Int) -> Kind fails KindProblem {
  claim succeeds == (1 <= first_weekday <= 7)
  claim if succeeds and first_weekday == 1 { result == Kind.of(:week) }
  claim if succeeds and first_weekday > 1 {
    result.rule is :weeks(weekday) and weekday == first_weekday
  }

  if first_weekday == 1 { return Kind.of(:week) }
  Kind { rule: :weeks(LaterWeekday.of(first_weekday) else fail :impossible_weekday) }
}

// Equal parts of a day, from midnight.
pub fn Kind.slots(minutes: Int) -> Kind fails KindProblem {
  claim succeeds == (minutes > 0 and 1440 % minutes == 0)
  claim if succeeds { result.rule is :slots(length) and length == minutes }

  Kind { rule: :slots(SlotMinutes.of(minutes) else fail :impossible_slot) }
}

// The first microsecond of the period that a time is in.
pub inline fn Kind.truncate(self, time: DateTime) -> DateTime {
  claim starts_a_period(result, self),
    kind_periods_before(result, self) == kind_periods_before(time, self)
  claim if @rule is :plain(unit) { result == time.truncate(unit) }
  claim never allocates

  if @rule is :plain(unit) {
    proof a_unit_truncates_to_its_start(time, unit)
    return time.truncate(unit)
  }

  proof numbers_keep_order(time, latest, self)
  @start_of(@period_number(time))
}

// How many periods later `end`'s is than `start`'s. It's negative if it's earlier.
pub inline fn Kind.periods_between(self, start: DateTime, end: DateTime) -> Int {
  claim result == kind_periods_before(end, self) - kind_periods_before(start, self)
  claim never allocates

  @period_number(end) - @period_number(start)
}

const earliest = DateTime(min_year, 1, 1)
const latest = DateTime(max_year, 12, 31, 23, 59, 59, 999_999)

// How many periods of this kind come before a time's.
inline fn Kind.period_number(self, time: DateTime) -> Size {
  claim result == kind_periods_before(time, self), result < 1 << 40

  match @rule {
    :plain(unit) => time.periods_since(earliest, unit)
    :fiscal_years(month) => (time.periods_since(earliest, :month) + months_cut(month)) / 12
    :fiscal_quarters(month) => (time.periods_since(earliest, :month) + months_cut(month) % 3) / 3
    :weeks(weekday) => (time.day_number() + days_cut(weekday)) / 7
    :slots(minutes) => time.minute_number() / minutes
  }
}

fn Kind.start_of(self, number: Size) -> DateTime {
  proved require number <= kind_periods_before(latest, self)

  claim starts_a_period(result, self), kind_periods_before(result, self) == number

  if number == 0 { return earliest }
  match @rule {
    :plain(unit) => unit_start(unit, number)
    :fiscal_years(month) => after_months(12 * number - months_cut(month))
    :fiscal_quarters(month) => after_months(3 * number - months_cut(month) % 3)
    :weeks(weekday) => after_micros((7 * number - days_cut(weekday)) * micros_per_day)
    :slots(minutes) => after_micros(number * minutes * 60_000_000)
  }
}

// How much of the first fiscal year, or of the first week, would be before the year 1.
inline fn months_cut(first_month: Month) -> Int { (13 - Int(first_month)) % 12 }
inline fn days_cut(first_weekday: LaterWeekday) -> Int { 8 - Int(first_weekday) }

fn unit_start(unit: Unit, number: Size) -> DateTime {
  proved require number <= units_before(latest, unit)

  claim starts_a_unit(result, unit), units_before(result, unit) == number

  match unit {
    :year => after_months(12 * number)
    :quarter => after_months(3 * number)
    :month => after_months(number)
    :week => after_micros(number * 7 * micros_per_day)
    :day => after_micros(number * micros_per_day)
    :hour => after_micros(number * 3_600_000_000)
    :minute => after_micros(number * 60_000_000)
    :second => after_micros(number * micros_per_second)
  }
}

// The time that's this many months after the earliest.
fn after_months(months: Int) -> DateTime {
  proved require 0 <= months < 12 * max_year

  claim units_before(result, :month) == months, starts_a_month(result)

  DateTime { word: layout.pack_date(min_year + months / 12, months % 12 + 1, 1) }
}

// The time that's this many microseconds after the earliest.
fn after_micros(micros: Int) -> DateTime {
  proved require is_in_range(micros)

  claim elapsed(result) == micros

  date = almanac.date_of(micros / micros_per_day)
  DateTime { word: date + pack_micros(micros % micros_per_day) }
}

// Where a kind's periods begin, in the calendar's terms. The first may be cut short.
spec fn starts_a_period(t: DateTime, kind: Kind) -> Bool {
  opaque
  elapsed(t) == 0 or match kind.rule {
    :plain(unit) => starts_a_unit(t, unit)
    :fiscal_years(month) => starts_a_month(t) and t.month() == month
    :fiscal_quarters(month) => starts_a_month(t) and t.month() % 3 == month % 3
    :weeks(weekday) => since_midnight(t) == 0 and days(t) % 7 + 1 == weekday
    :slots(minutes) => starts_a_unit(t, :minute) and (t.hour() * 60 + t.minute()) % minutes == 0
  }
}

spec fn starts_a_unit(t: DateTime, unit: Unit) -> Bool {
  fields(t) == start_fields(t, unit) and (unit != :week or days(t) % 7 == 0)
}

spec fn starts_a_month(t: DateTime) -> Bool { t.day() == 1 and since_midnight(t) == 0 }

// The number of a time's period, for any kind. The lemma below ties it to `starts_a_period`.
spec fn kind_periods_before(t: DateTime, kind: Kind) -> Int {
  opaque
  match kind.rule {
    :plain(unit) => units_before(t, unit)
    :fiscal_years(month) => (units_before(t, :month) + (13 - month) % 12) / 12
    :fiscal_quarters(month) => (units_before(t, :month) + (13 - month) % 3) / 3
    :weeks(weekday) => (days(t) + 8 - weekday) / 7
    :slots(minutes) => units_before(t, :minute) / minutes
  }
}

// A period's number is one more than the last at each start, and changes nowhere else.
pub proof fn periods_are_counted_at_their_starts(before: DateTime, t: DateTime, kind: Kind) {
  require elapsed(t) == elapsed(before) + 1

  claim kind_periods_before(earliest, kind) == 0
  claim kind_periods_before(t, kind)
    == kind_periods_before(before, kind) + Int(starts_a_period(t, kind))

  a_smaller_word_is_an_earlier_time(before, t)
  numbers_keep_order(before, t, kind)
  numbers_keep_order(t, latest, kind)
  spec number = kind_periods_before(t, kind)
  spec start = kind.truncate(t)
  a_start_comes_first(start, t, kind)
  a_start_comes_first(start, before, kind)
  a_smaller_word_is_an_earlier_time(before, start)
  if starts_a_period(t, kind) {
    a_start_comes_first(t, before, kind)
    spec next = kind.start_of(kind_periods_before(before, kind) + 1)
    a_start_comes_first(next, before, kind)
    a_smaller_word_is_an_earlier_time(before, next)
    a_smaller_word_is_an_earlier_time(next, t)
  } else {
    a_smaller_word_is_an_earlier_time(start, t)
  }
}

// Of the starts that aren't after a time, `truncate` gives the latest.
pub proof fn truncating_gives_the_latest_start(time: DateTime, other: DateTime, kind: Kind) {
  claim kind.truncate(time) <= time
  claim if starts_a_period(other, kind) and other <= time { other <= kind.truncate(time) }

  a_start_comes_first(kind.truncate(time), time, kind)
  if starts_a_period(other, kind) {
    a_start_comes_first(other, time, kind)
    a_start_comes_first(other, kind.truncate(time), kind)
  }
}
