fn hour_word(year: Int, hours: Int) -> Word {
  (year << layout.year_shift) + (hours << layout.hour_shift)
}

test "far-off periods are found, and take no room in the window" {
  var index = PeriodIndex(each(layout.hour_shift, layout.day_shift))
  years = [2024, 9999, 1]
  for position, year in years {
    expect index.get_or_put(hour_word(year, 0), position) == position
  }

  for position, year in years { expect index.get_or_put(hour_word(year, 0), 3) == position }
  expect index.near.slots.size == 1
  expect index.get_or_put(hour_word(each(2, 2023, 2024), 32), 3) == 3
}

test "a far-off hour joins the window once those between are dense" {
  var index = PeriodIndex(layout.hour_shift)
  far = hour_word(2024, 3000)
  expect index.get_or_put(far, 0) == 0

  // The window leaves the first hour for the rest.
  for n in 1..1000 { expect index.get_or_put(hour_word(2024, 2 * n), n) == n }
  expect index.in_window(hour_word(2024, 2)) == 1 and index.in_window(far) is none
  expect index.get_or_put(far, 1000) == 0 and index.in_window(far) == 0
}

test "a position that's too large for the window is kept" {
  var index = PeriodIndex(each(layout.hour_shift, layout.day_shift))
  expect index.get_or_put(hour_word(2024, 0), 1 << 31) == 1 << 31
  expect index.get_or_put(hour_word(2024, 0), each(0, 1 << 32)) == 1 << 31
}
