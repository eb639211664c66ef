import dateword { DateTime }
import ./model { Plain, Sample }

test "a day that isn't in the new month becomes its last day" {
  expect DateTime(2024, 1, 31, 9, 30).plus_months(1) == DateTime(2024, 2, 29, 9, 30)
  expect DateTime(2023, 1, 31).plus_months(1) == DateTime(2023, 2, 28)
  expect DateTime(2024, 3, 31).plus_months(-4) == DateTime(2023, 11, 30)
  expect DateTime(2024, 2, 29).plus_years(1) == DateTime(2025, 2, 28)
}

test "any other day is kept, even if it was its month's last" {
  expect DateTime(2023, 2, 28).plus_months(1) == DateTime(2023, 3, 28)
  expect DateTime(2024, 1, 31).plus_months(2) == DateTime(2024, 3, 31)
  expect DateTime(2024, 2, 29).plus_years(-24) == DateTime(2000, 2, 29)
}

test "a year that overflows is reported" {
  expect DateTime(1, 1, 31).plus_months(119_987) == DateTime(9999, 12, 31)
  expect DateTime(9999, 12, 1).plus_months(1) fails :year_out_of_range
  expect DateTime(1, 1, 31).plus_months(-1) fails :year_out_of_range

  huge = each(Int.min_value(), Int.max_value(), 12 << 18, 1 << 62)
  expect DateTime(2024, 1, 1).plus_months(huge) fails :year_out_of_range
  expect DateTime(2024, 1, 1).plus_years(huge) fails :year_out_of_range
}

test "adding months agrees with the plain calendar" (sample: Sample, months: i16) {
  t = sample.packed()
  expected = Plain.of(t).plus_months(months)
  if 1 <= expected.year <= 9999 {
    expect t.plus_months(months) == expected.packed()
  } else {
    expect t.plus_months(months) fails :year_out_of_range
  }
}

test "every step of up to 14 months, from every day of a year" {
  year = each(1899, 2023, 2024)
  var start = Plain { year, month: 1, day: 1, micros: model.micros_per_day - 1 }
  while start.year == year {
    for months in -14..=14 {
      expect start.packed().plus_months(months) == start.plus_months(months).packed()
    }

    start = start.next_day()
  }
}

test "a month is whole once its day and time come around" {
  start = DateTime(2024, 1, 31, 12)
  expect DateTime(2024, 2, 29, 11, 59).months_since(start) == 0
  expect DateTime(2024, 2, 29, 12).months_since(start) == 1
  expect DateTime(2023, 11, 30, 12).months_since(start) == -2
  expect DateTime(2023, 11, 30, 13).months_since(start) == -1
}

test "whole months go as far as they can without passing the end" (from: Sample, to: Sample) {
  (start, end) = (Plain.of(from.packed()), Plain.of(to.packed()))
  months = end.packed().months_since(start.packed())
  reached = sort_key(start.plus_months(months))
  if sort_key(start) <= sort_key(end) {
    expect months >= 0 and reached <= sort_key(end) < sort_key(start.plus_months(months + 1))
  } else {
    expect months <= 0 and reached >= sort_key(end) > sort_key(start.plus_months(months - 1))
  }
}

fn sort_key(t: Plain) -> (Int, Int, Int, Int) { (t.year, t.month, t.day, t.micros) }
