test "more values in the same periods change nothing but the totals" {
  days = List.filled_by(1000, n => DateTime(2020, 1, 1).plus_days(n))
  var counts = Groups.new(each(Unit.all), 0)
  for day in days { counts.total(day) += 1 }

  before = copy counts
  for day in days { counts.total(day.plus(5ms)) += 1 }
  expect counts.groups == before.groups.map(group => Group { ..group, total: 2 * group.total })
  expect counts.by_day == before.by_day and counts.within_days == before.within_days
}

test "every time in a day that's been seen takes the path that can't allocate" {
  days = List.filled_by(1000, n => DateTime(2020, 1, 1).plus_days(-n))
  var counts = Groups.new(each(Unit.day, :week, :month, :quarter, :year), 0)
  for day in days { counts.total(day) += 1 }
  expect days.all(day => counts.by_day.get(day.plus(23h).word) < counts.groups.size)
}
