// Why each part of the fast path gives the numbers that are in the text.

part of quick_parsing

spec fn fields_of(word: layout.Word) -> (Int, Int, Int, Int, Int, Int, Int) {
  (
    layout.year(word),
    layout.month(word),
    layout.day(word),
    layout.hour(word),
    layout.minute(word),
    layout.second(word),
    layout.microsecond(word),
  )
}

// The number that two digits' values make.
spec fn places(digits: u64, at: Int) -> Int {
  require 0 <= at < 7

  byte_of(digits, at) * 10 + byte_of(digits, at + 1)
}

spec fn has_only_digits(digits: u64) -> Bool {
  ((digits +% 0x7676_7676_7676_7676) | digits) & 0x8080_8080_8080_8080 == 0
}

proof fn has_no_part_at_fault(a: u64, b: u64, c: u64, d: u64, e: u64) {
  require not has_fault(a | b | c | d | e)

  claim not has_fault(a),
    not has_fault(b),
    not has_fault(c),
    not has_fault(d),
    not has_fault(e) by bits
}

proof fn tail_has_only_digits(extra: Int, tail: u64) {
  require 0 <= extra < 8, not has_fault(tail_shapes[extra].faults(tail))

  claim has_only_digits(tail)
}

spec fn is_clock(bits: Int) -> Bool {
  0 <= bits < 1 << day_shift and layout.microsecond(bits) == 0 and layout.has_valid_time(bits)
}

proof fn year_is_read(text: [u8], year: u64) {
  require text.size >= 19, year == year_shape.digits(text.load_le32(0))
  require not has_fault(year_shape.faults(year))

  claim iso_text.has_pair(text, 0), iso_text.has_pair(text, 2)
  claim year_number(year) == iso_text.year(text)

  spec bytes = u64(text.load_le32(0))
  year_in_bytes(bytes, year)
}

proof fn year_in_bytes(bytes: u64, year: u64) {
  require bytes < 1 << 32, year == year_shape.digits(bytes), not has_fault(year_shape.faults(year))

  claim has_pair_at(bytes, 0), has_pair_at(bytes, 2) by bits
  claim year_number(year) == pair_at(bytes, 0) * 100 + pair_at(bytes, 2) by bits
}

proof fn date_is_read(text: [u8], date: u64) {
  require text.size >= 19, date == date_shape.digits(text.load_le64(2))
  require not has_fault(date_shape.faults(date))

  claim text[4] == '-', iso_text.has_pair(text, 5), text[7] == '-', iso_text.has_pair(text, 8)
  claim (pairs(date) >> 32) & 31 == iso_text.pair(text, 5)
  claim (pairs(date) >> 56) & 63 == iso_text.pair(text, 8)

  date_in_bytes(text.load_le64(2), date)
}

proof fn date_in_bytes(bytes: u64, date: u64) {
  require date == date_shape.digits(bytes), not has_fault(date_shape.faults(date))

  claim has_three_pairs(bytes, '-') by bits
  claim (pairs(date) >> 32) & 31 == pair_at(bytes, 3) by bits
  claim (pairs(date) >> 56) & 63 == pair_at(bytes, 6) by bits
}

proof fn clock_is_read(text: [u8], clock: u64) {
  require text.size >= 19, text[10] is 'T' | ' ', clock == clock_shape.digits(text.load_le64(11))
  require not has_fault(clock_shape.faults(clock))

  claim iso_text.has_minutes(text), iso_text.has_seconds(text)
  claim (pairs(clock) >> 8) & 0x1f == iso_text.pair(text, 11)
  claim (pairs(clock) >> 32) & 0x3f == iso_text.pair(text, 14)
  claim (pairs(clock) >> 56) & 0x3f == iso_text.pair(text, 17)

  shapes.loads_in_order(text, 11)
  clock_in_bytes(text.load_le64(11), clock)
}

proof fn clock_in_bytes(bytes: u64, clock: u64) {
  require clock == clock_shape.digits(bytes), not has_fault(clock_shape.faults(clock))

  claim has_three_pairs(bytes, ':') by bits
  claim (pairs(clock) >> 8) & 0x1f == pair_at(bytes, 0) by bits
  claim (pairs(clock) >> 32) & 0x3f == pair_at(bytes, 3) by bits
  claim (pairs(clock) >> 56) & 0x3f == pair_at(bytes, 6) by bits
}

proof fn tail_is_read(text: [u8], tail: u64) {
  require 19 <= text.size <= 26
  require tail
    == tail_shapes[text.size - 19].digits(text.load_le64(text.size - 8) >> (8 * (26 - text.size)))
  require not has_fault(tail_shapes[text.size - 19].faults(tail))

  claim text.size == 19 or iso_text.has_fraction(text)
  claim places(tail, 2) == iso_text.pair(text, 20), places(tail, 4) == iso_text.pair(text, 22)
  claim places(tail, 6) == iso_text.pair(text, 24)

  shapes.loads_in_order(text, text.size - 8)
  tail_in_bytes(text.load_le64(text.size - 8), text.size - 19, tail)
}

// `extra` is how many of the bytes come after the seconds.
proof fn tail_in_bytes(bytes: u64, extra: Int, tail: u64) {
  require 0 <= extra < 8, tail == tail_shapes[extra].digits(bytes >> (8 * (7 - extra)))
  require not has_fault(tail_shapes[extra].faults(tail))

  claim extra == 0 or (extra > 1 and byte_of(bytes, 8 - extra) == '.') by { cases extra }
  claim every at in 2..8 {
    byte_of(tail, at) <= 9
      and byte_of(tail, at) == if at <= extra { byte_of(bytes, 7 - extra + at) - 48 } else { 0 }
  }
}
