// Reading ISO 8601 text, whose fields are always in the same places:
//
//   YYYY-MM-DDTHH:MM:SS.ffffff
//   0    5  8  11 14 17 20

part of dateword

const date_size = 10
const minutes_size = 16
const seconds_size = 19
const full_size = 26

// Reads `2024-02-29`, `2024-02-29T13:45`, `2024-02-29T13:45:59` or `2024-02-29T13:45:59.25`.
// The T may be a space or a t, and the point may be a comma. A time zone, or a fraction that isn't
// a whole number of microseconds, is refused, since dropping it would change the time.
pub inline fn DateTime.parse(text: [u8]) -> DateTime fails Problem {
  claim never allocates

  word = timestamps.read(text)
  if layout.has_valid_year(word) { DateTime { word } } else { parse_any(text) }
}

// Reads every form, and finds what's wrong with any other text.
fn parse_any(text: [u8]) -> DateTime fails Problem {
  if text.size < date_size { fail :malformed }
  century = digit_pairs(u64(text.load_le16(0)), century_shape)
  date = digit_pairs(text.load_le64(2), date_shape)
  clock = parse_clock(text)
  microsecond = if text.size > seconds_size { parse_fraction(text) } else { 0 }

  year = byte_at(century, 0) * 100 + byte_at(date, 0)
  (hour, minute, second) = (byte_at(clock, 0), byte_at(clock, 3), byte_at(clock, 6))
  DateTime(year, byte_at(date, 3), byte_at(date, 6), hour, minute, second, microsecond)
}

// Returns the hour, minute and second in bytes 0, 3 and 6. What the text leaves out is 0.
inline fn parse_clock(text: [u8]) -> u64 fails Problem {
  if text.size == date_size { return 0 }
  if text.size < minutes_size or text[date_size] is not 'T' | 't' | ' ' { fail :malformed }
  if text.size >= seconds_size { return digit_pairs(text.load_le64(11), clock_shape) }
  if text.size > minutes_size { fail :malformed }
  digit_pairs(text.load_le64(8) >> 24, short_clock_shape)
}

// Returns the microseconds that follow the seconds.
inline fn parse_fraction(text: [u8]) -> Int fails Problem {
  require text.size > seconds_size

  if text.size == seconds_size + 1 or text[seconds_size] is not '.' | ',' { fail :malformed }

  // Loading back from the end stays inside the text. Zeros then take the place of missing digits.
  end = min(text.size, full_size)
  width = 8 * (end - seconds_size - 1)
  digits = text.load_le64(end - 8) >> (64 - width)
  pairs = digit_pairs(digits | (fraction_shape.zeros <<% width), fraction_shape)

  excess = text[end..]
  if excess.any(byte => byte != '0') {
    fail if excess.all(byte => byte.is_digit()) { Problem.too_precise } else { Problem.malformed }
  }

  byte_at(pairs, 0) * 10_000 + byte_at(pairs, 2) * 100 + byte_at(pairs, 4)
}

const century_shape = Shape("99")
const date_shape = Shape("99-99-99")
const clock_shape = Shape("99:99:99")
const short_clock_shape = Shape("99:99")
const fraction_shape = Shape("99999999")

// Checks eight bytes at once. Each byte of the result is the two-digit number that starts there.
inline fn digit_pairs(bytes: u64, shape: Shape) -> u64 fails Problem {
  digits = shape.digits(bytes)
  if has_fault(shape.faults(digits)) { fail :malformed }
  digits *% 10 +% (digits >> 8)
}

inline fn byte_at(bytes: u64, index: Int) -> Int {
  require 0 <= index < 8

  Int((bytes >> (8 * index)) & 0xff)
}
