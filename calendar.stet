// The Gregorian calendar on plain numbers, for the years 1 to 9999. Nothing here knows of the word.

pub const min_year = 1
pub const max_year = 9999

const common_month_lengths: [u8; 12] = [31, 28, 31, 30, 31, 30, 31, 31, 30, 31, 30, 31]

pub inline fn is_leap_year(year: Size) -> Bool {
  claim result == (year % 4 == 0 and (year % 100 != 0 or year % 400 == 0))

  // A multiple of 25 is a century if 4 divides it, and a multiple of 400 if 16 does.
  (year & if year % 25 == 0 { 15 } else { 3 }) == 0
}

pub inline fn days_in_month(year: Size, month: Int) -> Int {
  require 1 <= month <= 12

  claim result == match month {
    2 => if is_leap_year(year) { 29 } else { 28 }
    4 | 6 | 9 | 11 => 30
    else => 31
  }

  Int(common_month_lengths[month - 1]) + Int((month == 2) & is_leap_year(year))
}

// How many days a date is after 0001-01-01, which is a Monday.
pub const last_day_number = 3_652_058
pub type DayNumber = Int where 0 <= it <= last_day_number

// The two conversions count years from March, which puts the leap day last. Every five months then
// have 153 days.
const march_to_january = 306
const days_per_400_years = 146_097
const days_per_4_years = 1461

pub inline fn day_number(year: Int, month: Int, day: Int) -> DayNumber {
  require min_year <= year <= max_year, 1 <= month <= 12, 1 <= day <= 31

  claim result == days_before(year, month) + day - 1

  is_early = Int(month <= 2)
  years = year - is_early
  months = month - 3 + 12 * is_early
  centuries = years / 100
  years * days_per_4_years / 4
    - centuries
    + centuries / 4
    + (153 * months + 2) / 5
    + day
    - 1
    - march_to_january
}

// Returns the year, month and day.
pub inline fn date_of(number: DayNumber) -> (Int, Int, Int) {
  claim min_year <= result.0 <= max_year, 1 <= result.1 <= 12
  claim 1 <= result.2 <= days_in_month(result.0, result.1)
  claim days_before(result.0, result.1) + result.2 - 1 == number

  // Counting in quarter days makes every century the same length, and then every year.
  in_era = 4 * (number + march_to_january) + 3
  in_century = in_era % days_per_400_years / 4 * 4 + 3
  day_of_year = in_century % days_per_4_years / 4
  years = in_era / days_per_400_years * 100 + in_century / days_per_4_years

  in_year = 5 * day_of_year + 2
  is_early = Int(day_of_year >= march_to_january)
  (years + is_early, in_year / 153 + 3 - 12 * is_early, in_year % 153 / 5 + 1)
}

// The days from 0001-01-01 to the first of a month, as one would count them by hand.
pub spec fn days_before(year: Int, month: Int) -> Int {
  past = year - 1
  leap_days = past / 4 - past / 100 + past / 400
  has_had_leap_day = month > 2 and year % 4 == 0 and (year % 100 != 0 or year % 400 == 0)
  in_year = match month {
    1 => 0
    2 => 31
    3 => 59
    4 => 90
    5 => 120
    6 => 151
    7 => 181
    8 => 212
    9 => 243
    10 => 273
    11 => 304
    else => 334
  }

  365 * past + leap_days + in_year + Int(has_had_leap_day)
}

// Each month starts when the one before has ended.
pub proof fn months_follow_on(year: Size, month: Int) {
  require year >= 1, 1 <= month <= 12

  spec next = if month == 12 { days_before(year + 1, 1) } else { days_before(year, month + 1) }

  claim next == days_before(year, month) + days_in_month(year, month)
}

// Every day of a month is before any later month starts.
pub proof fn dates_follow_on(year: Size, month: Int, day: Int, later_year: Size, later_month: Int) {
  require year >= 1, 1 <= month <= 12, day <= days_in_month(year, month), 1 <= later_month <= 12

  claim if (year, month) < (later_year, later_month) {
    days_before(year, month) + day <= days_before(later_year, later_month)
  }
}
