fn hour_word(year: Int, hours: Int) -> Word {
  (year << layout.year_shift) + (hours << layout.hour_shift)
}

test "far-off periods are found, and take no room in the window" {
  var index = PeriodIndex(each(layout.hour_shift, layout.day_shift))
  years = [2024, 9999, 1]
  for position, year in years { index.put(hour_word(year, 0), position) }
  for position, year in years { expect index.find(hour_word(year, 0)) == position }
  expect index.find(hour_word(each(2, 2023, 2024), 32)) == vacant
  expect index.near.slots.size == 1
}

test "a far-off period joins the window once those between are dense" {
  var index = PeriodIndex(layout.hour_shift)
  far = hour_word(2024, 3 * free_slots)
  index.put(hour_word(2024, 0), 0)
  index.put(far, 1)
  expect index.near_position(far) == -1

  for n in 1..free_slots { index.put(hour_word(2024, 2 * n), n + 1) }
  expect index.find(far) == 1 and index.near_position(far) == 1
}

test "a position that's too large for the window is kept" {
  var index = PeriodIndex(each(layout.hour_shift, layout.day_shift))
  index.put(hour_word(2024, 0), 1 << 31)
  expect index.find(hour_word(2024, 0)) == 1 << 31
}
