// Checks eight bytes of text at once.

// What the bytes have to look like. `zeros` is the text with 0 for each digit. Adding `headroom` to
// a byte's difference from that sets its top bit if the difference is more than is allowed.
pub data Shape { zeros: u64, headroom: u64 }

// `highest` has the highest digit that each place allows, as in "29:59".
pub fn Shape.new(highest: [u8]) -> Shape {
  require highest.size <= 8

  var zeros = [u8(0); 8], headroom = [u8(0x7f); 8]
  for at, byte in highest {
    zeros[at] = if byte.is_digit() { '0' } else { byte }
    if byte.is_digit() { headroom[at] = 0x7f - (byte - '0') }
  }

  Shape { zeros: zeros.load_le64(0), headroom: headroom.load_le64(0) }
}

// Each digit's value, and 0 for the other bytes, if they fit.
pub inline fn Shape.digits(self, bytes: u64) -> u64 { bytes ^ @zeros }

// Sets the top bit of a byte that doesn't fit. The sum only wraps if one already has that bit.
pub inline fn Shape.faults(self, digits: u64) -> u64 { (digits +% @headroom) | digits }

pub inline fn has_fault(faults: u64) -> Bool { faults & 0x8080_8080_8080_8080 != 0 }
