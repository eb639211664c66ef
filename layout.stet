// Where each field is in the word.
//
//   bits   59-46   45-44     43-42              41-37   36-32   31-26    25-20    19-0
//   field  year    quarter   month in quarter   day     hour    minute   second   microsecond
//
// The fields descend, so integer order is time order. All but the year count from 0, so clearing
// the low ones gives the start of a period. The month is split in two so that a quarter is a mask
// as well. Users store these words, so the layout can't change.
import ./calendar { days_in_month, max_year, min_year }

pub const second_shift = 20
pub const minute_shift = 26
pub const hour_shift = 32
pub const day_shift = 37
pub const month_shift = 42
pub const quarter_shift = 44
pub const year_shift = 46

pub type Word = Int where 0 <= it < 1 << 60

// A word in the years 1 to 9999. With that in its type, a table of years needs no bounds check.
pub type InRange = Int where first_word <= it < end_word

const first_word = min_year << year_shift
const end_word = (max_year + 1) << year_shift

pub inline fn year(word: Word) -> Size { word >> year_shift }
pub inline fn quarter(word: Word) -> Int { ((word >> quarter_shift) & 3) + 1 }
pub inline fn month_in_quarter(word: Word) -> Int { (word >> month_shift) & 3 }
pub inline fn month(word: Word) -> Int { 3 * quarter(word) + month_in_quarter(word) - 2 }
pub inline fn day(word: Word) -> Int { ((word >> day_shift) & 31) + 1 }
pub inline fn hour(word: Word) -> Int { (word >> hour_shift) & 31 }
pub inline fn minute(word: Word) -> Int { (word >> minute_shift) & 63 }
pub inline fn second(word: Word) -> Int { (word >> second_shift) & 63 }
pub inline fn microsecond(word: Word) -> Int { word & 0xf_ffff }
pub inline fn time_bits(word: Word) -> Word { word & ((1 << day_shift) - 1) }

// The word for midnight on a date.
pub inline fn pack_date(y: Int, m: Int, d: Int) -> Word {
  require min_year <= y <= max_year, 1 <= m <= 12, 1 <= d <= 31

  claim year(result) == y, month(result) == m, day(result) == d
  claim month_in_quarter(result) < 3, result % (1 << day_shift) == 0

  month_bits = m - 1 + (m - 1) / 3  // This skips the unused fourth month of each quarter.
  (y << year_shift) + (month_bits << month_shift) + ((d - 1) << day_shift)
}

// An earlier day of the same month, at the same time.
pub inline fn days_earlier(word: InRange, days: Int) -> Int {
  proved require 0 <= days < day(word)

  claim has_valid_year(result), day(result) == day(word) - days
  claim result >> month_shift == word >> month_shift, time_bits(result) == time_bits(word)

  word - (days << day_shift)
}

// The bits below the day.
pub inline fn pack_time(h: Int, m: Int, s: Int, us: Int) -> Word {
  require 0 <= h < 24, 0 <= m < 60, 0 <= s < 60, 0 <= us < 1_000_000

  (h << hour_shift) + (m << minute_shift) + (s << second_shift) + us
}

pub inline fn has_valid_year(word: Int) -> Bool { first_word <= word < end_word }

pub inline fn has_valid_day(word: Word) -> Bool {
  month_in_quarter(word) < 3 and day(word) <= days_in_month(year(word), month(word))
}

pub inline fn has_valid_time(word: Word) -> Bool {
  hour(word) < 24 and minute(word) < 60 and second(word) < 60 and microsecond(word) < 1_000_000
}
