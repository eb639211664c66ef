// Checks eight bytes of text at once.

// What the bytes have to look like. `zeros` is the text with 0 for each digit. Adding `headroom` to
// a byte's difference from that sets its top bit if the difference is more than is allowed.
pub data Shape { zeros: u64, headroom: u64 }

// `highest` has the highest digit that each place allows, as in "29:59".
pub fn Shape.new(highest: [u8]) -> Shape {
  require highest.size <= 8

  var zeros = [u8(0); 8], headroom = [u8(0x7f); 8]
  for at, byte in highest {
    zeros[at] = if byte.is_digit() { '0' } else { byte }
    if byte.is_digit() { headroom[at] = 0x7f - (byte - '0') }
  }

  Shape { zeros: zeros.load_le64(0), headroom: headroom.load_le64(0) }
}

// Each digit's value, and 0 for the other bytes, if they fit.
pub inline fn Shape.digits(self, bytes: u64) -> u64 { bytes ^ @zeros }

// Sets the top bit of a byte that doesn't fit. The sum only wraps if one already has that bit.
pub inline fn Shape.faults(self, digits: u64) -> u64 { (digits +% @headroom) | digits }

pub inline fn has_fault(faults: u64) -> Bool { faults & 0x8080_8080_8080_8080 != 0 }

// The terms below describe eight bytes one at a time, for claims.

pub spec fn byte_of(bytes: u64, at: Int) -> Int {
  require 0 <= at < 8

  Int((bytes >> (8 * at)) & 0xff)
}

pub spec fn has_pair_at(bytes: u64, at: Int) -> Bool {
  require 0 <= at < 7

  48 <= byte_of(bytes, at) <= 57 and 48 <= byte_of(bytes, at + 1) <= 57
}

pub spec fn pair_at(bytes: u64, at: Int) -> Int {
  require 0 <= at < 7

  (byte_of(bytes, at) - 48) * 10 + byte_of(bytes, at + 1) - 48
}

// Whether the bytes are like `12:34:56`, with this separator.
pub spec fn has_three_pairs(bytes: u64, separator: u8) -> Bool {
  has_pair_at(bytes, 0)
    and byte_of(bytes, 2) == separator
    and has_pair_at(bytes, 3)
    and byte_of(bytes, 5) == separator
    and has_pair_at(bytes, 6)
}

pub proof fn loads_in_order(text: [u8], from: Int) {
  require 0 <= from, from + 8 <= text.size

  spec bytes = text.load_le64(from)

  claim byte_of(bytes, 0) == text[from], byte_of(bytes, 1) == text[from + 1]
  claim byte_of(bytes, 2) == text[from + 2], byte_of(bytes, 3) == text[from + 3]
  claim byte_of(bytes, 4) == text[from + 4], byte_of(bytes, 5) == text[from + 5]
  claim byte_of(bytes, 6) == text[from + 6], byte_of(bytes, 7) == text[from + 7]
}
