import dateword { DateTime }
import ./model { Plain, Sample }

test "the fields come back as they were given" {
  t = DateTime(2024, 2, 29, 13, 45, 59, 123_456)
  expect (t.year(), t.quarter(), t.month(), t.day()) == (2024, 1, 2, 29)
  expect (t.hour(), t.minute(), t.second(), t.microsecond()) == (13, 45, 59, 123_456)
}

test "quarters start in January, April, July and October" {
  month = each(1..=12)
  expect DateTime(2024, month, 1).quarter() == [1, 1, 1, 2, 2, 2, 3, 3, 3, 4, 4, 4][month - 1]
}

// Users have these words on disk.
test "the layout doesn't change" {
  expect DateTime(1, 1, 1).word() == 0x0000_4000_0000_0000
  expect DateTime(9999, 12, 31, 23, 59, 59, 999_999).word() == 0x09c3_fbd7_efbf_423f
}

test "a date that doesn't exist is reported" {
  expect DateTime(2000, 2, 29) succeeds
  expect DateTime(each(1900, 2023), 2, 29) fails :impossible_date
  expect DateTime(2024, 4, each(-1, 0, 31, 33, Int.max_value())) fails :impossible_date
  expect DateTime(2024, each(0, 13, Int.min_value()), 1) fails :impossible_date
}

test "a year outside the range is reported" {
  expect DateTime(each(-1, 0, 10_000, (1 << 18) + 2024), 1, 1) fails :year_out_of_range
}

test "a time that doesn't exist is reported, and so is a leap second" {
  expect DateTime(2016, 12, 31, each(-1, 24)) fails :impossible_time
  expect DateTime(2016, 12, 31, 23, each(-1, 60)) fails :impossible_time
  expect DateTime(2016, 12, 31, 23, 59, each(-1, 60)) fails :impossible_time
  expect DateTime(2016, 12, 31, 23, 59, 59, each(-1, 1_000_000)) fails :impossible_time
}

test "a word that no time has is reported" {
  february = DateTime(2023, 2, 1).word()
  expect DateTime.from_word(each(-1, 0, 10_000 << 46, Int.max_value())) fails :year_out_of_range
  expect DateTime.from_word(february + each(28 << 37, 2 << 42)) fails :impossible_date
  expect DateTime.from_word(
    february + each(24 << 32, 60 << 26, 60 << 20, 1_000_000)
  ) fails :impossible_time
}

test "a word reads back" (sample: Sample) {
  expect DateTime.from_word(sample.packed().word()) == sample.packed()
}

test "words are ordered as the fields are" (first: Sample, second: Sample) {
  (a, b) = (Plain.of(first.packed()), Plain.of(second.packed()))
  is_earlier = (a.year, a.month, a.day, a.micros) < (b.year, b.month, b.day, b.micros)
  expect (a.packed() < b.packed()) == is_earlier
  expect (a.packed().word() < b.packed().word()) == is_earlier
}

test "every day starts after the last microsecond of the day before" {
  var previous = 0
  model.each_day((_, date) => {
    expect date.packed().word() > previous
    previous = Plain { ..date, micros: model.micros_per_day - 1 }.packed().word()
  })
}
