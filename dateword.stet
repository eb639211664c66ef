// A date and time packed as calendar fields in one integer, so that sorting, truncating and
// grouping need no conversion from a count of seconds. There are no time zones or leap seconds.

pub module

must not panic
must terminate

part counting, differences, durations, groups, kinds, labels, months, parsing, periods, printing
part report_counts, reports, sorting, text_sizes, units
part proofs/counting, proofs/groups, proofs/kinds, proofs/parsing, proofs/printing
part proofs/reports, proofs/sorting

import parallel
import sorted/numbers
import ./almanac
import ./calendar { DayNumber, days_in_month, max_year, min_year }
import ./carries
import ./day_index { vacant }
import ./iso_text
import ./layout { Word }
import ./parts { are_part_bounds, max_parts, part_bounds }
import ./period_index { PeriodIndex, Shift }
import ./quick_parsing
import ./shapes { Shape, byte_of, has_fault, has_pair_at, has_three_pairs, pair_at }
import ./window { Key, Window }

// A time from 0001-01-01T00:00:00 to 9999-12-31T23:59:59.999999. It takes eight bytes, and can be
// compared, sorted and used as a key.
pub type DateTime { word: layout.InRange }
  claim layout.has_valid_day(@word), layout.has_valid_time(@word)

DateTime is Ordered

pub type Problem = year_out_of_range | impossible_date | impossible_time | malformed | too_precise

Problem is Shown {
  fn text(self) -> Text {
    match self {
      :year_out_of_range => "the year is outside {min_year} to {max_year}"
      :impossible_date => "there is no such date"
      :impossible_time => "there is no such time of day"
      :malformed => "expected YYYY-MM-DD or YYYY-MM-DDTHH:MM[:SS[.ffffff]], with no time zone"
      :too_precise => "the time is finer than a microsecond"
    }
  }
}

// Months and days count from 1.
pub inline fn DateTime.new(
  year: Int,
  month: Int,
  day: Int,
  hour: Int = 0,
  minute: Int = 0,
  second: Int = 0,
  microsecond: Int = 0,
) -> DateTime fails Problem {
  claim succeeds == exists((year, month, day, hour, minute, second, microsecond))
  claim if succeeds {
    fields(result) == (year, month, day, hour, minute, second, microsecond)
  }

  claim never allocates

  if not (min_year <= year <= max_year) { fail :year_out_of_range }
  if not (1 <= month <= 12 and 1 <= day <= days_in_month(year, month)) { fail :impossible_date }
  if not (0 <= hour < 24 and 0 <= minute < 60 and 0 <= second < 60) { fail :impossible_time }
  if not (0 <= microsecond < 1_000_000) { fail :impossible_time }

  date = layout.pack_date(year, month, day)
  DateTime { word: date + layout.pack_time(hour, minute, second, microsecond) }
}

// The packed integer, to store or to sort by. It's positive, so it suits a signed or an unsigned
// column.
pub inline fn DateTime.word(self) -> Int { @word }

// Takes back what `word` returned, and refuses any other integer.
pub fn DateTime.from_word(word: Int) -> DateTime fails Problem {
  claim if succeeds { result.word == word }
  claim every time: DateTime {
    if time.word == word { succeeds }
  }

  claim never allocates

  bits = Word.of(word) else fail :year_out_of_range
  if not layout.has_valid_year(bits) { fail :year_out_of_range }
  if not layout.has_valid_day(bits) { fail :impossible_date }
  if not layout.has_valid_time(bits) { fail :impossible_time }
  DateTime { word: bits }
}

pub inline fn DateTime.year(self) -> Int { layout.year(@word) }
pub inline fn DateTime.quarter(self) -> Int { layout.quarter(@word) }
pub inline fn DateTime.month(self) -> Int { layout.month(@word) }
pub inline fn DateTime.day(self) -> Int { layout.day(@word) }
pub inline fn DateTime.hour(self) -> Int { layout.hour(@word) }
pub inline fn DateTime.minute(self) -> Int { layout.minute(@word) }
pub inline fn DateTime.second(self) -> Int { layout.second(@word) }
pub inline fn DateTime.microsecond(self) -> Int { layout.microsecond(@word) }

// The claims are written in the terms below, which follow the calendar and not the code.

type Fields = (Int, Int, Int, Int, Int, Int, Int)

spec fn fields(t: DateTime) -> Fields {
  (t.year(), t.month(), t.day(), t.hour(), t.minute(), t.second(), t.microsecond())
}

spec fn last_day(year: Int, month: Int) -> Int {
  is_leap = year % 4 == 0 and (year % 100 != 0 or year % 400 == 0)
  match month {
    2 => if is_leap { 29 } else { 28 }
    4 | 6 | 9 | 11 => 30
    else => 31
  }
}

spec fn exists(time: Fields) -> Bool {
  (year, month, day, hour, minute, second, microsecond) = time
  1 <= year <= 9999
    and 1 <= month <= 12
    and 1 <= day <= last_day(year, month)
    and 0 <= hour < 24
    and 0 <= minute < 60
    and 0 <= second < 60
    and 0 <= microsecond < 1_000_000
}

spec fn since_midnight(t: DateTime) -> Int {
  ((t.hour() * 60 + t.minute()) * 60 + t.second()) * 1_000_000 + t.microsecond()
}

// The whole days since 0001-01-01, which is a Monday.
spec fn days(t: DateTime) -> Int { calendar.days_before(t.year(), t.month()) + t.day() - 1 }

pub proof fn every_value_exists(time: DateTime) { claim exists(fields(time)) }

pub proof fn a_quarter_is_three_months(time: DateTime) {
  claim time.quarter() == (time.month() - 1) / 3 + 1
}

pub proof fn integer_order_is_time_order(a: DateTime, b: DateTime) {
  claim (a.word() < b.word()) == (fields(a) < fields(b))
  claim (a.word() == b.word()) == (fields(a) == fields(b))
  claim (a < b) == (a.word() < b.word())
}

// Users store these words, so the numbers are written out here and not taken from layout.stet.
pub proof fn the_layout_never_changes(time: DateTime) {
  claim time.word()
    == time.year() * (1 << 46)
      + (time.month() - 1) / 3 * (1 << 44)
      + (time.month() - 1) % 3 * (1 << 42)
      + (time.day() - 1) * (1 << 37)
      + time.hour() * (1 << 32)
      + time.minute() * (1 << 26)
      + time.second() * (1 << 20)
      + time.microsecond()
  claim DateTime.from_word(time.word()) == time
}
