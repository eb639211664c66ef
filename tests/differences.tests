import dateword { DateTime, Unit }
import ./model { Plain, Sample }

test "a difference counts leap days, and has a sign" {
  expect DateTime(2024, 3, 1).since(DateTime(2024, 2, 28)) == 48h
  expect DateTime(1900, 2, 28).since(DateTime(1900, 3, 1, 0, 0, 1)) == -24h - 1s
}

test "the whole range fits in a difference" {
  last = DateTime(9999, 12, 31, 23, 59, 59, 999_999)
  expect last.since(DateTime(1, 1, 1)).micros() == 315_537_897_599_999_999
}

test "a difference agrees with the plain calendar" (first: Sample, second: Sample) {
  (a, b) = (first.packed(), second.packed())
  expect a.since(b).micros() == Plain.of(a).elapsed() - Plain.of(b).elapsed()
}

test "one microsecond can cross into a new period of every unit" {
  (before, monday) = (DateTime(2023, 12, 31, 23, 59, 59, 999_999), DateTime(2024, 1, 1))
  unit = each(Unit.all)
  expect monday.periods_since(before, unit) == 1 and before.periods_since(monday, unit) == -1
}

test "periods are counted between their starts" (first: Sample, second: Sample, unit: Unit) {
  (a, b) = (Plain.of(first.packed()).start_of(unit), Plain.of(second.packed()).start_of(unit))
  months = (a.year - b.year) * 12 + a.month - b.month
  seconds = (a.elapsed() - b.elapsed()) / 1_000_000
  expect first.packed().periods_since(second.packed(), unit) == match unit {
    :year => months / 12
    :quarter => months / 3
    :month => months
    :week => seconds / 604_800
    :day => seconds / 86_400
    :hour => seconds / 3600
    :minute => seconds / 60
    :second => seconds
  }
}

test "a Moment is Unix time" {
  expect DateTime(1970, 1, 1).moment() == Moment.epoch()
  expect DateTime.from_moment(Moment.from_seconds(1_700_000_000))
    == DateTime(2023, 11, 14, 22, 13, 20)
  expect DateTime.from_moment(Moment.epoch() - 1us) == DateTime(1969, 12, 31, 23, 59, 59, 999_999)
}

test "a Moment outside the years is reported" {
  expect DateTime.from_moment(DateTime(1, 1, 1).moment() - 1us) fails :year_out_of_range
  expect DateTime.from_moment(DateTime(9999, 12, 31).moment() + 24h) fails :year_out_of_range
}

test "a Moment converts back" (sample: Sample) {
  expect DateTime.from_moment(sample.packed().moment()) == sample.packed()
}
