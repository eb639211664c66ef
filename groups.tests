import sim

test "more values in the same periods change nothing but the totals" {
  days = List.filled_by(1000, n => DateTime(2020, 1, 1).plus_days(n))
  var counts = Groups.new(each(Unit.all), 0)
  for day in days { counts.total(day) += 1 }

  before = copy counts
  bytes = sim.bytes_allocated(() => {
    for day in days { counts.total(day.plus(5ms)) += 1 }
  })

  expect counts.totals == before.totals.map(total => 2 * total)
  expect counts.starts == before.starts and counts.index == before.index and bytes == 0
}

fn is_in_window(counts: Groups<Int>, time: DateTime) -> Bool {
  counts.index.in_window(time.word) is some(at) and at < counts.totals.size
}

test "every time in a day that's been seen takes the path that can't allocate" {
  days = List.filled_by(1000, n => DateTime(2020, 1, 1).plus_days(-n))
  var counts = Groups.new(each(Unit.day, :week, :month, :quarter, :year), 0)
  for day in days { counts.total(day) += 1 }
  expect days.all(day => is_in_window(counts, day.plus(23h)))
}

test "so does every time in a fiscal period's month, or another week's day, that's been seen" {
  days = List.filled_by(1000, n => DateTime(2020, 1, 1).plus_days(-n))
  for kind in [Kind.fiscal_years(4), Kind.fiscal_quarters(2), Kind.weeks(7)] {
    var counts = Groups.by_kind(kind, 0)
    for day in days { counts.total(day) += 1 }
    expect days.all(day => is_in_window(counts, day.plus(23h)))
  }
}
