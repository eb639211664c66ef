fn day(year: Int, month: Int, day_of_month: Int) -> Word {
  layout.pack_date(year, month, day_of_month)
}

test "a slot is vacant until it's filled, and stays filled as earlier years are added" {
  var index = DayIndex(layout.day_shift)
  index.put(day(2024, 6, 15), 7)
  index.put(day(2020, 1, 1), 8)
  expect index.get(day(2024, 6, 15)) == 7 and index.get(day(2020, 1, 1)) == 8
  expect index.get(day(each(2019, 2022, 2025), 6, 15)) == vacant
  expect index.get(day(2024, 6, each(14, 16))) == vacant
}

test "the years between two far-off dates get no slots" {
  var index = DayIndex(layout.day_shift)
  for year in [9999, 1] { index.put(day(year, 12, 31), 0) }
  expect index.pages.count(page => not page.is_empty()) == 2
}
