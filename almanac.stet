// The calendar as tables that a word's own bits index, so that a date's day number, its Monday and
// its month's length each take two loads and no division. The build works them out from
// calendar.stet. They take 110 KB, and ten years of dates read about 15 KB of that.

part proofs/almanac

import ./calendar { DayNumber, days_in_month, is_leap_year, last_day_number, max_year, min_year }
import ./layout { InRange, Word, day_shift, year_shift }

// A date's *slot* is its month and day bits, and a *page* has an item for each slot.
const page_size = 512

inline fn slot(word: InRange) -> Int { (word >> day_shift) & (page_size - 1) }

// A year has one of fourteen *patterns*, since it starts on any of seven weekdays and may be a leap
// year. Leap years have the odd numbers.
const pattern_count = 14

type YearNumber = Int where min_year <= it <= max_year

fn pattern_of(year: YearNumber) -> Int { new_year(year) % 7 * 2 + Int(is_leap_year(year)) }
fn new_year(year: YearNumber) -> DayNumber { calendar.day_number(year, 1, 1) }

// A year of each pattern, in order.
const sample_years = [
  2001, 2024, 2002, 2008, 2003, 2020, 2009, 2004, 2010, 2016, 2005, 2000, 2006, 2012,
]

data Year {
  start: u32 where it <= last_day_number,                 // The day number of January 1.
  page: u16 where it <= (pattern_count - 1) * page_size,  // Where its page starts in `days`.
  leap_page: u16 where it <= page_size,                   // The same, for `day_slots`.
}

// There's no year 0, so its item is never read.
const years: Years = List.filled_by(max_year + 1, n => {
  year = max(n, min_year)
  pattern = pattern_of(year)
  Year {
    start: u32(new_year(year)),
    page: u16(pattern * page_size),
    leap_page: u16(pattern % 2 * page_size),
  }
})

data Day {
  in_year: u16 where it <= 365,  // How many days it is after January 1.
  monday_gap: u8,                // How many slots it is after its Monday.
  month_length: u8 where 28 <= it <= 31,
}

// A page for each pattern of year. Where a slot isn't a date, only its month's length is ever read.
// A quarter's unused fourth month has the length of its third.
const days: Days = List.filled_by(pattern_count * page_size, at => {
  (year, date) = (sample_years[at / page_size], (at % page_size) << day_shift)
  month = layout.month(date) - Int(layout.month_in_quarter(date) == 3)
  day = min(layout.day(date), 31)
  number = calendar.day_number(year, month, day)
  Day {
    in_year: u16(number - new_year(year)),
    monday_gap: u8.of(at % page_size - slot_of(number - number % 7, year)) else 0,
    month_length: u8(days_in_month(year, month)),
  }
})

// The slot of each day of a common year, and then of a leap year. A page runs on into the next
// year, and is right until the end of its February.
const day_slots: DaySlots = List.filled_by(2 * page_size, at => {
  year = sample_years[at / page_size]
  u16(slot_of(new_year(year) + at % page_size, year))
})

// A day's slot, counted from the start of `year` even if it's in another.
fn slot_of(number: DayNumber, year: YearNumber) -> Int {
  (y, month, day) = calendar.date_of(number)
  (layout.pack_date(y, month, day) >> day_shift) - year * page_size
}

inline fn day_of(word: InRange) -> read Day {
  days[Int(years[layout.year(word)].page) + slot(word)]
}

// The length of a word's month. Its day needn't be in that month.
pub inline fn month_length(word: InRange) -> Int {
  proved require layout.month_in_quarter(word) < 3

  claim result == days_in_month(layout.year(word), layout.month(word))

  proof has_its_day(word)
  day_of(word).month_length
}

// Every December has the same length, so January can go around to the end of its own page.
pub inline fn previous_month_length(word: InRange) -> Int {
  proved require layout.month_in_quarter(word) < 3

  spec month = layout.month(word)

  claim result == days_in_month(layout.year(word), if month == 1 { 12 } else { month - 1 })

  earlier = (slot(word) - 32) & (page_size - 1)
  proof has_its_item(layout.year(word), earlier)
  days[Int(years[layout.year(word)].page) + earlier].month_length
}

// How many days a date is after 0001-01-01.
pub inline fn day_number(word: InRange) -> Int {
  proved require layout.has_valid_day(word)

  claim result == days_passed(word), 0 <= result <= last_day_number

  proof has_its_day(word)
  Int(years[layout.year(word)].start) + day_of(word).in_year
}

// Midnight on the Monday that starts a word's week.
pub inline fn monday(word: InRange) -> Int {
  proved require layout.has_valid_day(word)

  claim is_midnight(result, days_passed(word) - days_passed(word) % 7)

  spec (year, day) = (layout.year(word), day_of(word))
  proof has_its_day(word)
  proof places_in_year(year, slot(word) - day.monday_gap, day.in_year - days_passed(word) % 7)
  ((word >> day_shift) - day_of(word).monday_gap) << day_shift
}

// Midnight on a day.
pub inline fn date_of(number: DayNumber) -> Int {
  claim is_midnight(result, number)

  // This divides by 365.2425. In a year's first two days it may give the year before.
  year = ((number * 11_759_221) >> 32) + 1
  date_in(year, number - years[year].start)
}

// Midnight on the day that's `count` days after a word's. The caller has to check its year.
pub inline fn days_later(word: InRange, count: Int) -> Int {
  require 0 <= count <= max_days_later
  proved require layout.has_valid_day(word)

  claim is_midnight(result, days_passed(word) + count)

  proof has_its_day(word)
  date_in(layout.year(word), Int(day_of(word).in_year) + count)
}

// This many days after December 31 is February 28.
pub const max_days_later = 59

inline fn date_in(year: Int, in_year: Int) -> Int {
  proved require min_year <= year <= max_year
  proved require 0 <= in_year < 365 + Int(is_leap_year(year)) + max_days_later

  claim is_midnight(result, calendar.days_before(year, 1) + in_year)

  offset = day_slots[Int(years[year].leap_page) + in_year]
  proof places_in_year(year, offset, in_year)
  (year * page_size + offset) << day_shift
}

// The days from 0001-01-01 to a word's date.
pub spec fn days_passed(word: Word) -> Int {
  calendar.days_before(layout.year(word), layout.month(word)) + layout.day(word) - 1
}

// Whether a word starts the day with this number. It's past the year 9999 if the day is.
pub spec fn is_midnight(word: Int, number: Int) -> Bool {
  0 <= word < 10_001 << year_shift
    and word % (1 << day_shift) == 0
    and layout.has_valid_day(word)
    and days_passed(word) == number
    and layout.has_valid_year(word) == (number <= last_day_number)
}
