// Why checking and converting eight bytes at once gives what reading them one at a time would.

part of dateword

spec fn fits(bytes: u64, shape: Shape) -> Bool { not has_fault(shape.faults(shape.digits(bytes))) }

// The number that `digit_pairs` leaves in a byte.
spec fn pair_found(bytes: u64, shape: Shape, at: Int) -> Int {
  require 0 <= at < 8

  byte_of(shape.digits(bytes) *% 10 +% (shape.digits(bytes) >> 8), at)
}

proof fn century_is_read(bytes: u64) {
  require bytes < 1 << 16

  claim fits(bytes, century_shape) == has_pair_at(bytes, 0) by bits
  claim if fits(bytes, century_shape) {
    pair_found(bytes, century_shape, 0) == pair_at(bytes, 0)
  } by bits
}

proof fn date_is_read(bytes: u64) {
  claim fits(bytes, date_shape) == has_three_pairs(bytes, '-') by bits
  claim if fits(bytes, date_shape) {
    pair_found(bytes, date_shape, 0) == pair_at(bytes, 0)
      and pair_found(bytes, date_shape, 3) == pair_at(bytes, 3)
      and pair_found(bytes, date_shape, 6) == pair_at(bytes, 6)
  } by bits
}

proof fn clock_is_read(bytes: u64) {
  claim fits(bytes, clock_shape) == has_three_pairs(bytes, ':') by bits
  claim if fits(bytes, clock_shape) {
    pair_found(bytes, clock_shape, 0) == pair_at(bytes, 0)
      and pair_found(bytes, clock_shape, 3) == pair_at(bytes, 3)
      and pair_found(bytes, clock_shape, 6) == pair_at(bytes, 6)
  } by bits
}

// The clock is in the last five bytes.
proof fn short_clock_is_read(bytes: u64) {
  claim fits(bytes >> 24, short_clock_shape)
    == (has_pair_at(bytes, 3) and byte_of(bytes, 5) == ':' and has_pair_at(bytes, 6)) by bits
  claim if fits(bytes >> 24, short_clock_shape) {
    pair_found(bytes >> 24, short_clock_shape, 0) == pair_at(bytes, 3)
      and pair_found(bytes >> 24, short_clock_shape, 3) == pair_at(bytes, 6)
  } by bits
}

proof fn fraction_is_read(bytes: u64) {
  claim fits(bytes, fraction_shape)
    == (has_pair_at(bytes, 0)
      and has_pair_at(bytes, 2)
      and has_pair_at(bytes, 4)
      and has_pair_at(bytes, 6)) by bits
  claim if fits(bytes, fraction_shape) {
    pair_found(bytes, fraction_shape, 0) == pair_at(bytes, 0)
      and pair_found(bytes, fraction_shape, 2) == pair_at(bytes, 2)
      and pair_found(bytes, fraction_shape, 4) == pair_at(bytes, 4)
  } by bits
}

proof fn fraction_is_padded(text: [u8], end: Int, padded: u64) {
  require text.size > 20, end == min(text.size, 26)
  require padded
    == (text.load_le64(end - 8) >> (64 - 8 * (end - 20)))
      | (fraction_shape.zeros <<% (8 * (end - 20)))

  claim byte_of(padded, 0) == 48 + iso_text.digit(text, 20),
    byte_of(padded, 1) == 48 + iso_text.digit(text, 21)
  claim byte_of(padded, 2) == 48 + iso_text.digit(text, 22),
    byte_of(padded, 3) == 48 + iso_text.digit(text, 23)
  claim byte_of(padded, 4) == 48 + iso_text.digit(text, 24),
    byte_of(padded, 5) == 48 + iso_text.digit(text, 25)
  claim has_pair_at(padded, 6)

  shapes.loads_in_order(text, end - 8)
  padding_follows(text.load_le64(end - 8), end - 20, padded)
}

proof fn padding_follows(bytes: u64, places: Int, padded: u64) {
  require 1 <= places <= 6
  require padded == (bytes >> (64 - 8 * places)) | (fraction_shape.zeros <<% (8 * places))

  claim every at in 0..8 {
    byte_of(padded, at) == if at < places { byte_of(bytes, 8 - places + at) } else { 48 }
  }
}
