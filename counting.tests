// They're all within a week, and out of order.
fn close_times(size: Size) -> List<DateTime> {
  List.filled_by(size, n => DateTime(2023, 12, 25).plus(n * 7919 % 10_000 * 1m))
}

// A wrong count can't get past the claims, but a tally that gave up needlessly would only be slow.
test "times that are close together are tallied" {
  times = close_times(each(min_tally_size, 270_001))
  expect tally_by(times, Kind.of(each(Unit.quarter, :week, :day, :hour))) is not none
}

test "a business's own periods are tallied too" {
  times = close_times(270_001)
  kinds = [Kind.fiscal_years(4), Kind.fiscal_quarters(2), Kind.weeks(7), Kind.slots(120)]
  for kind in kinds { expect tally_by(times, kind) is not none }
}
