// Arithmetic in calendar months, whose lengths differ.

part of dateword

// The same day and time, `months` later, or earlier if that's negative. If the day isn't in that
// month, it's the month's last day, so January 31 plus one month is February 28 or 29.
pub inline fn DateTime.plus_months(self, months: Int) -> DateTime fails Problem {
  spec target = @year() * 12 + @month() - 1 + months

  claim succeeds == (1 <= target / 12 <= 9999)
  claim if succeeds { is_moved_to(result, self, target / 12, target % 12 + 1) }
  claim never allocates

  if not (-12 * max_year < months < 12 * max_year) { fail :year_out_of_range }

  moved = carries.add_months(@word, months)
  if not layout.has_valid_year(moved) { fail :year_out_of_range }

  prove layout.year(moved) * 12 + layout.month(moved) - 1 == target
  prove layout.day(moved) == @day() and layout.time_bits(moved) == layout.time_bits(@word)

  excess = max(@day() - almanac.month_length(moved), 0)
  DateTime { word: layout.days_earlier(moved, excess) }
}

// Twelve months for each year, so February 29 becomes February 28 in a common year.
pub inline fn DateTime.plus_years(self, years: Int) -> DateTime fails Problem {
  claim succeeds == (1 <= @year() + years <= 9999)
  claim if succeeds { is_moved_to(result, self, @year() + years, @month()) }
  claim never allocates

  @plus_months(years.checked_mul(12) else fail :year_out_of_range)
}

// The whole months from `start` to this time: the most that `start.plus_months` can go toward it
// without passing it. It's negative if this time is a month or more earlier.
pub fn DateTime.months_since(self, start: DateTime) -> Int {
  spec end = months_later(self, 0)

  claim if start <= self {
    result >= 0 and months_later(start, result) <= end < months_later(start, result + 1)
  }

  claim if self <= start {
    result <= 0 and months_later(start, result - 1) < end <= months_later(start, result)
  }

  claim never allocates

  months = @periods_since(start, :month)

  // Going that far lands in this time's month, so only the day and the time are left to compare.
  landing = (min(start.day(), almanac.month_length(@word)), layout.time_bits(start.word))
  here = (@day(), layout.time_bits(@word))
  prove (landing.1 < here.1) == (since_midnight(start) < since_midnight(self))
  prove (landing.1 == here.1) == (since_midnight(start) == since_midnight(self))
  proof integer_order_is_time_order(start, self)
  months - Int(months > 0 and landing > here) + Int(months < 0 and landing < here)
}

// Whether `moved` is in the given month, with `t`'s time and as much of its day as the month has.
spec fn is_moved_to(moved: DateTime, t: DateTime, year: Int, month: Int) -> Bool {
  (moved.year(), moved.month(), moved.day()) == (year, month, min(t.day(), last_day(year, month)))
    and since_midnight(moved) == since_midnight(t)
}

// The month's number, the day and the time that are `months` after `t`. The year may be any.
spec fn months_later(t: DateTime, months: Int) -> (Int, Int, Int) {
  target = t.year() * 12 + t.month() - 1 + months
  (target, min(t.day(), last_day(target / 12, target % 12 + 1)), since_midnight(t))
}

// `plus_months` goes where the claims on `months_since` suppose, and `months_since` undoes it.
pub proof fn months_since_undoes_plus_months(start: DateTime, months: Int) {
  claim if start.plus_months(months) returns end {
    months_later(end, 0) == months_later(start, months) and end.months_since(start) == months
  }
}
