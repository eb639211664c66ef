// A field's mask is the bit just above it minus its own lowest bit.
fn plain_fields_that_carried(carries: Int) -> Int {
  above_20 = carries & (1 << second_shift)
  above_6 = carries & ((1 << minute_shift) | (1 << hour_shift))
  above_5 = carries & ((1 << day_shift) | (1 << month_shift))
  above_2 = carries & (1 << quarter_shift)
  lowest = (above_20 >> 20) | (above_6 >> 6) | (above_5 >> 5) | (above_2 >> 2)
  (above_20 | above_6 | above_5 | above_2) - lowest
}

test "the table has the right mask for every mix of carries" {
  for high in 0..1 << 13 {
    for low in [0, 1 << second_shift, 1 << minute_shift, (1 << hour_shift) - 1] {
      carries = (high << hour_shift) + low
      expect fields_that_carried(carries) == plain_fields_that_carried(carries)
    }
  }
}
