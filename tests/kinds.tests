import dateword { DateTime, Kind, Unit }
import ./kind_model { Choice, all_choices, first_time, last_time, slot_lengths }
import ./model { Sample }

test "a fiscal quarter can start in the year before" {
  quarters = Kind.fiscal_quarters(2)
  expect quarters.truncate(DateTime(2027, 1, 7)) == DateTime(2026, 11, 1)
  expect quarters.periods_between(DateTime(2027, 1, 31), DateTime(2027, 2, 1)) == 1
  expect quarters.periods_between(DateTime(2027, 2, 1), DateTime(2027, 1, 31)) == -1
}

test "a month, a weekday or a slot that can't be is reported" {
  month = each(13, 0, -1, 65_537, Int.min_value())
  expect Kind.fiscal_years(month) fails :impossible_month
  expect Kind.fiscal_quarters(month) fails :impossible_month
  expect Kind.weeks(each(0, 8, -1, 65_538)) fails :impossible_weekday
  expect Kind.slots(each(0, 7, -15, 2880, 65_551)) fails :impossible_slot
}

test "a slot's minutes have to divide a day" {
  for minutes in -1500..3000 {
    if not slot_lengths.has(minutes) { expect Kind.slots(minutes) fails :impossible_slot }
  }
}

test "weeks that begin on Monday are the plain ones" { expect Kind.weeks(1) == Kind.of(:week) }

test "a plain kind gives its unit's answers" (first: Sample, second: Sample, unit: Unit) {
  (a, b) = (first.packed(), second.packed())
  expect Kind.of(unit).truncate(a) == a.truncate(unit)
  expect Kind.of(unit).periods_between(a, b) == b.periods_since(a, unit)
}

test "truncating agrees with the plain calendar" (sample: Sample, choice: Choice) {
  expect choice.kind().truncate(sample.packed()) == choice.first(sample.packed())
}

test "every kind counts one more period at each start, at the ends of the years too" {
  choice = each(all_choices())
  (kind, from) = (choice.kind(), each(first_time, DateTime(2023, 12, 31, 23), DateTime(9998, 1, 1)))
  var time = from
  for count in 0..60 {
    expect kind.truncate(time) == choice.first(time) and kind.periods_between(from, time) == count
    next = choice.next_start(time)
    if next.year > 9999 { break }
    time = next.packed()
    expect kind.periods_between(from, time.minus(1us)) == count
  }

  expect kind.truncate(last_time) == choice.first(last_time)
}
