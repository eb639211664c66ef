import dateword { DateTime }
import ./model { Plain, Sample, micros_per_day }

test "one microsecond ripples through every field, both ways" {
  (eve, new_year) = (DateTime(1999, 12, 31, 23, 59, 59, 999_999), DateTime(2000, 1, 1))
  expect eve.plus(1us) == new_year
  expect new_year.minus(1us) == eve
}

test "February's length is known" {
  expect DateTime(2024, 2, 28, 23).plus(90m) == DateTime(2024, 2, 29, 0, 30)
  expect DateTime(2100, 2, 28, 23).plus(90m) == DateTime(2100, 3, 1, 0, 30)
  expect DateTime(2023, 1, 31, 23).plus(28 * 24h + 1h) == DateTime(2023, 3, 1)
  expect DateTime(2024, 3, 1).plus_days(-366) == DateTime(2023, 3, 1)
}

test "a year that overflows is reported" {
  (first, last) = (DateTime(1, 1, 1), DateTime(9999, 12, 31, 23, 59, 59, 999_999))
  expect first.plus(last.since(first)) == last
  expect first.plus(last.since(first) + 1us) fails :year_out_of_range

  too_far = each(1us, 27 * 24h, 28 * 24h, Duration.from_seconds(Int.max_value()))
  expect last.plus(too_far) fails :year_out_of_range
  expect first.minus(too_far) fails :year_out_of_range
}

test "too many days are reported" {
  count = each(3_652_059, -1, Int.max_value(), Int.min_value())
  expect DateTime(1, 1, 1).plus_days(count) fails :year_out_of_range
}

test "adding a difference gives the other time" (from: Sample, to: Sample) {
  (start, end) = (from.packed(), to.packed())
  expect start.plus(end.since(start)) == end
}

fn expect_plain_sum(start: Plain, micros: Int) {
  expected = start.plus(micros)
  if 1 <= expected.year <= 9999 {
    expect start.packed().plus(micros * 1us) == expected.packed()
  } else {
    expect start.packed().plus(micros * 1us) fails :year_out_of_range
  }
}

test "adding agrees with the plain calendar" (start: Sample, clock: Sample, days: i8) {
  expect_plain_sum(
    Plain.of(start.packed()),
    days * micros_per_day + Plain.of(clock.packed()).micros,
  )
}

test "every mix of carries and borrows in the time of day" {
  var times = List<Int>()
  for hour in [0, 1, 23] {
    for minute in [0, 1, 59] {
      for second in [0, 1, 59] {
        for micro in [0, 1, 999_999] {
          times.push(((hour * 60 + minute) * 60 + second) * 1_000_000 + micro)
        }
      }
    }
  }

  (month, day, sign) = (each(1, 12), each(1, 31), each(1, -1))
  for micros in times {
    for step in times {
      expect_plain_sum(Plain { year: 2023, month, day, micros }, sign * step)
    }
  }
}

// These steps are on both sides of the longest that's done by carries alone.
test "every step of up to 32 days, from every day of a year" {
  (year, sign) = (each(1, 1900, 2000, 2023, 2024, 9999), each(1, -1))
  var start = Plain { year, month: 1, day: 1, micros: micros_per_day / 2 }
  while start.year == year {
    for half_days in 0..=64 {
      expect_plain_sum(start, sign * half_days * micros_per_day / 2)
    }

    start = start.next_day()
  }
}

// These are on both sides of the longest step that's looked up within a year.
test "whole days, from the ends of a year" {
  (year, count) = (each(1, 1899, 2023, 2024, 9999), each(-1, 0, 1, 58, 59, 60, 61))
  (month, day) = each((1, 1), (11, 2), (11, 3), (12, 31))
  expect_plain_sum(Plain { year, month, day, micros: 1 }, count * micros_per_day)
}

test "every day is the right number of days from the first" {
  first = DateTime(1, 1, 1)
  model.each_day((number, date) => { expect first.plus_days(number) == date.packed() })
}
