test "widening keeps what's in the slots, and stays within its limit" (
  keys: List<u8>,
  max_size: u8,
) {
  var window = Window(-1), kept = Set<u8>()
  for key in keys {
    window.try_to_cover(key, max_size)
    if edit window.slot(key) is some(slot) {
      slot = key
      kept.add(key)
    }
  }

  expect window.slots.size <= max_size
  for key in 0..256 {
    expect (window.slot(key) else -1) == if kept.has(u8(key)) { key } else { -1 }
  }
}
