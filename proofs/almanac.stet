// What the almanac's tables hold, and why that gives the calendar's answers. A proof only knows a
// large table by its type, so each has a `where`, which the build tests on every item.

part of almanac

type Years = List<Year>
  where it.size == max_year + 1 and every year in min_year..=max_year { is_year(it[year], year) }

type Days = List<Day>
  where it.size == pattern_count * page_size
    and every at in 0..it.size { is_day(it[at], at / page_size, at % page_size) }

type DaySlots = List<u16>
  where it.size == 2 * page_size
    and every at in 0..it.size { is_day_slot(it[at], at / page_size, at % page_size) }

fn is_year(item: Year, year: Int) -> Bool {
  min_year <= year <= max_year
    and item.start == new_year(year)
    and item.page == (item.start % 7 * 2 + Int(is_leap_year(year))) * page_size
    and item.leap_page == Int(is_leap_year(year)) * page_size
}

fn is_day(item: Day, pattern: Int, slot: Int) -> Bool {
  (leap, weekday) = (pattern % 2, (pattern / 2 + item.in_year) % 7)
  0 <= slot < page_size
    and item.month_length == length_of(leap, slot_month(slot))
    and (not is_date(leap, slot)
      or (is_place(leap, slot, item.in_year)
        and is_place(leap, slot - item.monday_gap, item.in_year - weekday)))
}

fn is_day_slot(item: u16, leap: Int, in_year: Int) -> Bool {
  not (0 <= leap <= 1 and 0 <= in_year < 365 + leap + max_days_later)
    or is_place(leap, item, in_year)
}

// Whether the date that's `slots` slots after January 1 is `in_year` days after it. That may be
// from the December before to the February after. `leap` is 1 in a leap year, and otherwise 0.
fn is_place(leap: Int, slots: Int, in_year: Int) -> Bool {
  if not (0 <= leap <= 1 and -31 <= in_year < 365 + leap + max_days_later) { return false }
  if in_year < 0 { return slots == in_year - 33 }

  in_next = in_year - 365 - leap
  if in_next >= 0 { return slots == page_size + in_next + Int(in_next >= 31) }

  is_date(leap, slots) and in_year == first_of(leap, slot_month(slots)) + slots % 32
}

fn is_date(leap: Int, slot: Int) -> Bool {
  0 <= slot < page_size and slot / 32 % 4 < 3 and slot % 32 < length_of(leap, slot_month(slot))
}

// A quarter's unused fourth month counts as its third.
fn slot_month(slot: Int) -> Int { 3 * ((slot >> 7) & 3) + min((slot >> 5) & 3, 2) + 1 }

fn length_of(leap: Int, month: Int) -> Int {
  match month {
    2 => 28 + Int(leap == 1)
    4 | 6 | 9 | 11 => 30
    else => 31
  }
}

// How many days a month starts after January 1.
fn first_of(leap: Int, month: Int) -> Int {
  Int(leap == 1 and month > 2) + match month {
    1 => 0
    2 => 31
    3 => 59
    4 => 90
    5 => 120
    6 => 151
    7 => 181
    8 => 212
    9 => 243
    10 => 273
    11 => 304
    else => 334
  }
}

spec fn leap_of(year: Size) -> Int { Int(is_leap_year(year)) }

proof fn has_its_year(year: Int) {
  require min_year <= year <= max_year

  claim years[year].start == calendar.days_before(year, 1)
  claim years[year].page == (calendar.days_before(year, 1) % 7 * 2 + leap_of(year)) * page_size
  claim years[year].leap_page == leap_of(year) * page_size
}

proof fn has_its_item(year: Int, slot: Int) {
  require min_year <= year <= max_year, 0 <= slot < page_size

  spec item = days[Int(years[year].page) + slot]
  spec weekday = (calendar.days_before(year, 1) + item.in_year) % 7

  claim item.month_length == days_in_month(year, slot_month(slot))
  claim if is_date(leap_of(year), slot) {
    is_place(leap_of(year), slot, item.in_year)
      and is_place(leap_of(year), slot - item.monday_gap, item.in_year - weekday)
  }

  has_its_year(year)
  spec pattern = calendar.days_before(year, 1) % 7 * 2 + leap_of(year)
  prove is_day(item, pattern, slot)
}

proof fn has_its_day(word: InRange) {
  require layout.month_in_quarter(word) < 3

  spec (year, item) = (layout.year(word), day_of(word))

  claim word >> day_shift == year * page_size + slot(word)
  claim item.month_length == days_in_month(year, layout.month(word))
  claim years[year].start == calendar.days_before(year, 1)
  claim if layout.has_valid_day(word) {
    days_passed(word) == calendar.days_before(year, 1) + item.in_year
      and item.in_year < 365 + leap_of(year)
      and is_place(
        leap_of(year),
        slot(word) - item.monday_gap,
        item.in_year - days_passed(word) % 7,
      )
  }

  has_its_item(year, slot(word))
  prove slot_month(slot(word)) == layout.month(word) by bits
  prove slot(word) % 32 == layout.day(word) - 1 and slot(word) / 32 % 4 < 3 by bits
}

proof fn has_its_fields(year: Int, slot: Int) {
  require 0 <= year <= max_year + 1, 0 <= slot < page_size, slot / 32 % 4 < 3

  spec word = (year * page_size + slot) << day_shift

  claim layout.year(word) == year, layout.month(word) == slot_month(slot) by bits
  claim layout.day(word) == slot % 32 + 1, layout.month_in_quarter(word) < 3 by bits
}

proof fn places_in_year(year: Int, slots: Int, in_year: Int) {
  require min_year <= year <= max_year, is_place(leap_of(year), slots, in_year)
  require calendar.days_before(year, 1) + in_year >= 0

  claim is_midnight(
    (year * page_size + slots) << day_shift,
    calendar.days_before(year, 1) + in_year,
  )

  // The date is in the year before, in this year, or in the next.
  if in_year < 0 {
    is_that_date(year - 1, slots + page_size)
  } else if in_year < 365 + leap_of(year) {
    is_that_date(year, slots)
  } else {
    is_that_date(year + 1, slots - page_size)
  }
}

proof fn is_that_date(year: Int, slot: Int) {
  require min_year <= year <= max_year + 1, is_date(leap_of(year), slot)

  spec in_year = first_of(leap_of(year), slot_month(slot)) + slot % 32

  claim is_midnight((year * page_size + slot) << day_shift, calendar.days_before(year, 1) + in_year)

  has_its_fields(year, slot)
}
