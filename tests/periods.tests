import dateword { DateTime, Kind, Period }
import ./kind_model { Choice, all_choices, first_time, last_time }
import ./model { Sample }

fn ends(period: Period) -> Text { "{period.first()} to {period.last()}" }

test "a fiscal year runs from its month to the one before" {
  time = DateTime(2027, 1, 7, 9, 20)
  expect ends(Kind.fiscal_years(4).period(time))
    == "2026-04-01T00:00:00 to 2027-03-31T23:59:59.999999"
  expect Kind.fiscal_years(1).period(time).first() == DateTime(2027, 1, 1)
  expect Kind.fiscal_quarters(4).period(time).plus(1).first() == DateTime(2027, 4, 1)
  expect Kind.fiscal_quarters(2).period(time).plus(-4).first() == DateTime(2025, 11, 1)
}

test "a Sunday ends a plain week, and begins a Sunday week" {
  sunday = DateTime(2027, 1, 3)
  expect Kind.of(:week).period(sunday).first() == DateTime(2026, 12, 28)
  expect ends(Kind.weeks(7).period(sunday)) == "2027-01-03T00:00:00 to 2027-01-09T23:59:59.999999"
}

test "periods with the same ends are only equal if their kinds are" {
  time = DateTime(2027, 1, 7, 9, 20)
  (slot, hour) = (Kind.slots(60).period(time), Kind.of(:hour).period(time))
  expect slot.label() == "2027-01-07T09:00" and hour.label() == "2027-01-07T09:00"
  expect slot != hour

  quarter = Kind.fiscal_quarters(1).period(time)
  expect quarter.label() == "FY2027-Q1" and quarter != Kind.of(:quarter).period(time)
  expect Kind.weeks(1).period(time) == Kind.of(:week).period(time)
}

test "the first week is cut short" {
  week = Kind.weeks(7).period(DateTime(1, 1, 3))
  expect ends(week) == "0001-01-01T00:00:00 to 0001-01-06T23:59:59.999999"
  expect week.plus(1).first() == DateTime(1, 1, 7) and week.plus(1).plus(-1) == week
  expect week.plus(-1) fails :year_out_of_range
}

test "the last fiscal year is cut short" {
  year = Kind.fiscal_years(4).period(DateTime(9999, 12, 31))
  expect ends(year) == "9999-04-01T00:00:00 to 9999-12-31T23:59:59.999999"
  expect year.plus(1) fails :year_out_of_range
}

fn expect_as_the_plain_calendar(choice: Choice, time: DateTime) {
  (period, next) = (choice.kind().period(time), choice.next_start(time))
  expect period.first() == choice.first(time) and period.first() <= time <= period.last()
  expect choice.kind().period(period.first()) == period
  expect choice.kind().period(period.last()) == period
  if next.year > 9999 {
    expect period.last() == last_time
    expect period.plus(1) fails :year_out_of_range
  } else {
    expect period.last() == next.plus(-1).packed() and period.plus(1).first() == next.packed()
  }
}

test "a period agrees with the plain calendar" (sample: Sample, choice: Choice) {
  expect_as_the_plain_calendar(choice, sample.packed())
}

test "every kind reaches both ends of the years, and no further" {
  choice = each(all_choices())
  (first, last) = (choice.kind().period(first_time), choice.kind().period(last_time))
  for period in [first, first.plus(1), last.plus(-1), last] {
    expect_as_the_plain_calendar(choice, period.first())
  }

  steps = choice.kind().periods_between(first_time, last_time)
  expect first.plus(steps) == last and last.plus(-steps) == first
  for far in [steps + 1, Int.max_value(), -1, Int.min_value()] {
    expect first.plus(far) fails :year_out_of_range
  }

  for far in [-steps - 1, Int.min_value(), Int.max_value()] {
    expect last.plus(far) fails :year_out_of_range
  }
}

test "stepping by the periods between two times reaches the second's" (
  first: Sample,
  second: Sample,
  choice: Choice,
) {
  (kind, a, b) = (choice.kind(), first.packed(), second.packed())
  expect kind.period(a).plus(kind.periods_between(a, b)) == kind.period(b)
}
