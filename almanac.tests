// These compare the tables with the arithmetic that they stand in for.

fn plain_date(number: DayNumber) -> Int {
  (year, month, day) = calendar.date_of(number)
  layout.pack_date(year, month, day)
}

test "the sample years are one of each pattern" {
  for pattern, year in sample_years { expect pattern_of(year) == pattern }
}

test "every day has its number, its Monday and its months' lengths" {
  for number in 0..=last_day_number {
    date = plain_date(number)
    expect date_of(number) == date and day_number(date) == number
    expect monday(date) == plain_date(number - number % 7)
    expect month_length(date) == days_in_month(layout.year(date), layout.month(date))
    expect previous_month_length(date)
      == days_in_month(layout.year(date), (layout.month(date) + 10) % 12 + 1)
  }
}

test "every short step from every day of every pattern of year" {
  year = sample_years[each(0..pattern_count)] - each(0, 1)
  for number in new_year(year)..new_year(year + 1) {
    for count in 0..=max_days_later {
      expect days_later(plain_date(number), count) == plain_date(number + count)
    }
  }
}
