// Reading ISO 8601 text. text_sizes.stet shows where its fields are.

part of dateword

// Reads `2024-02-29`, `2024-02-29T13:45`, `2024-02-29T13:45:59` or `2024-02-29T13:45:59.25`.
// The T may be a space or a t, and the point may be a comma. A time zone, or a fraction that isn't
// a whole number of microseconds, is refused, since dropping it would change the time.
pub inline fn DateTime.parse(text: [u8]) -> DateTime fails Problem {
  claim succeeds == (iso_text.is_well_formed(text) and exists(iso_text.numbers_in(text)))
  claim if succeeds { fields(result) == iso_text.numbers_in(text) }
  claim never allocates

  word = quick_parsing.read(text)
  if layout.has_valid_year(word) { DateTime { word } } else { parse_any(text) }
}

// Reads every form, and finds what's wrong with any other text.
fn parse_any(text: [u8]) -> DateTime fails Problem {
  claim succeeds == (iso_text.is_well_formed(text) and exists(iso_text.numbers_in(text)))
  claim if succeeds { fields(result) == iso_text.numbers_in(text) }

  if text.size < date_size { fail :malformed }
  (year, month, day) = parse_date(text)
  (hour, minute, second) = parse_clock(text)
  microsecond = if text.size > seconds_size { parse_fraction(text) } else { 0 }
  DateTime(year, month, day, hour, minute, second, microsecond)
}

inline fn parse_date(text: [u8]) -> (Int, Int, Int) fails Problem {
  require text.size >= date_size

  claim succeeds == iso_text.has_date(text)
  claim if succeeds {
    result == (iso_text.year(text), iso_text.pair(text, 5), iso_text.pair(text, 8))
  }

  proof century_is_read(u64(text.load_le16(0)))
  proof date_is_read(text.load_le64(2))
  proof shapes.loads_in_order(text, 2)
  prove byte_of(u64(text.load_le16(0)), 0) == text[0]
    and byte_of(u64(text.load_le16(0)), 1) == text[1]
  century = digit_pairs(u64(text.load_le16(0)), century_shape)
  date = digit_pairs(text.load_le64(2), date_shape)
  (byte_at(century, 0) * 100 + byte_at(date, 0), byte_at(date, 3), byte_at(date, 6))
}

// Returns the hour, minute and second. What the text leaves out is 0.
inline fn parse_clock(text: [u8]) -> (Int, Int, Int) fails Problem {
  require text.size >= date_size

  claim succeeds
    == ((text.size == 10 or iso_text.has_minutes(text))
      and (text.size <= 16 or iso_text.has_seconds(text)))
  claim if succeeds {
    result == (iso_text.pair(text, 11), iso_text.pair(text, 14), iso_text.pair(text, 17))
  }

  if text.size == date_size { return (0, 0, 0) }
  if text.size < minutes_size or text[date_size] is not 'T' | 't' | ' ' { fail :malformed }
  if text.size >= seconds_size {
    proof clock_is_read(text.load_le64(11))
    proof shapes.loads_in_order(text, 11)
    clock = digit_pairs(text.load_le64(11), clock_shape)
    return (byte_at(clock, 0), byte_at(clock, 3), byte_at(clock, 6))
  }

  if text.size > minutes_size { fail :malformed }
  proof short_clock_is_read(text.load_le64(8))
  proof shapes.loads_in_order(text, 8)
  clock = digit_pairs(text.load_le64(8) >> 24, short_clock_shape)
  (byte_at(clock, 0), byte_at(clock, 3), 0)
}

// Returns the microseconds that follow the seconds.
inline fn parse_fraction(text: [u8]) -> Int fails Problem {
  require text.size > seconds_size

  claim succeeds == iso_text.has_fraction(text)
  claim if succeeds { result == iso_text.microsecond(text) }

  if text.size == seconds_size + 1 or text[seconds_size] is not '.' | ',' { fail :malformed }

  // Loading back from the end stays inside the text. Zeros then take the place of missing digits.
  end = min(text.size, full_size)
  width = 8 * (end - seconds_size - 1)
  digits = text.load_le64(end - 8) >> (64 - width)
  padded = digits | (fraction_shape.zeros <<% width)
  proof fraction_is_padded(text, end, padded)
  proof fraction_is_read(padded)
  pairs = digit_pairs(padded, fraction_shape)

  excess = text[end..]
  if excess.any(byte => byte != '0') {
    fail if excess.all(byte => byte.is_digit()) { Problem.too_precise } else { Problem.malformed }
  }

  byte_at(pairs, 0) * 10_000 + byte_at(pairs, 2) * 100 + byte_at(pairs, 4)
}

const century_shape = Shape("99")
const date_shape = Shape("99-99-99")
const clock_shape = Shape("99:99:99")
const short_clock_shape = Shape("99:99")
const fraction_shape = Shape("99999999")

// Checks eight bytes at once. Each byte of the result is the two-digit number that starts there.
inline fn digit_pairs(bytes: u64, shape: Shape) -> u64 fails Problem {
  digits = shape.digits(bytes)
  if has_fault(shape.faults(digits)) { fail :malformed }
  digits *% 10 +% (digits >> 8)
}

inline fn byte_at(bytes: u64, index: Int) -> Int {
  require 0 <= index < 8

  Int((bytes >> (8 * index)) & 0xff)
}
