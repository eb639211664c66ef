// The Gregorian calendar on plain numbers, for the years 1 to 9999. Nothing here knows of the word.

pub const min_year = 1
pub const max_year = 9999

const common_month_lengths: [u8; 12] = [31, 28, 31, 30, 31, 30, 31, 31, 30, 31, 30, 31]

pub inline fn is_leap_year(year: Size) -> Bool {
  claim result == (year % 4 == 0 and (year % 100 != 0 or year % 400 == 0))

  // A multiple of 25 is a century if 4 divides it, and a multiple of 400 if 16 does.
  (year & if year % 25 == 0 { 15 } else { 3 }) == 0
}

pub inline fn days_in_month(year: Size, month: Int) -> Int {
  require 1 <= month <= 12

  claim result == match month {
    2 => if is_leap_year(year) { 29 } else { 28 }
    4 | 6 | 9 | 11 => 30
    else => 31
  }

  Int(common_month_lengths[month - 1]) + Int((month == 2) & is_leap_year(year))
}
