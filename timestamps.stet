// Reads the usual timestamp, `2024-02-28T13:45:59` with up to six decimal places, straight into a
// word. No branch depends on the number of places, which a processor can't predict in a mixed log.
//
// The multiplications here add shifted copies of several numbers at once. Each is meant to wrap,
// since the copies that go past the top aren't wanted.
import ./calendar { days_in_month }
import ./layout { day_shift, second_shift, year_shift }
import ./shapes { Shape, has_fault }

const year_shape = Shape("9999")
const date_shape = Shape("99-19-39")
const clock_shape = Shape("29:59:59")

// From the seconds' last digit to the end, for each size of text.
const tail_shapes = [
  Shape("9"),
  Shape { zeros: 0, headroom: 0x80 },  // Nothing fits this, since a point needs a digit after it.
  Shape("9.9"),
  Shape("9.99"),
  Shape("9.999"),
  Shape("9.9999"),
  Shape("9.99999"),
  Shape("9.999999"),
]

// Returns the word, or a number that's below every word if the text is wrong or needs a closer
// look, as February 29 does.
pub inline fn read(text: [u8]) -> Int {
  if not (19 <= text.size <= 26) or text[10] is not 'T' | ' ' { return 0 }

  // Loading back from the end stays inside the text, and the shift leaves zeros for missing places.
  tail_shape = tail_shapes[text.size - 19]
  tail = tail_shape.digits(text.load_le64(text.size - 8) >> (8 * (26 - text.size)))
  year = year_shape.digits(text.load_le32(0))
  date = date_shape.digits(text.load_le64(2))
  clock = clock_shape.digits(text.load_le64(11))

  hour_fault = pairs(clock) +% ((0x80 - 24) << 8)
  faults = year_shape.faults(year)
    | date_shape.faults(date)
    | clock_shape.faults(clock)
    | tail_shape.faults(tail)
    | hour_fault
  if has_fault(faults) { return 0 }

  (year_number(year) << year_shift)
    + (date_slot(date) << day_shift)
    + clock_bits(clock)
    + microsecond(tail)
}

// Each byte of the result is the two-digit number that ends there.
inline fn pairs(digits: u64) -> u64 { digits *% ((10 << 8) + 1) }

inline fn year_number(digits: u64) -> Int {
  halves = u32.wrap(pairs(digits) >> 8) & 0x007f_007f
  Int((halves *% ((100 << 16) + 1)) >> 16)
}

// The month and day bits for `YY-MM-DD`, or `no_slot` if a common year has no such date.
inline fn date_slot(digits: u64) -> Int {
  month_times_64 = (pairs(digits) >> 26) & (31 << 6)
  day = (pairs(digits) >> 56) & 63
  slots[month_times_64 + day]
}

// This outweighs any year.
const no_slot = -1 << 23

const slots = List.filled_by(32 * 64, at => {
  (month, day) = (at / 64, at % 64)
  if not (1 <= month <= 12 and 1 <= day <= days_in_month(1, month)) { return i32(no_slot) }
  i32((layout.pack_date(1, month, day) >> day_shift) & 511)
})

// The product has three copies of the fields, and one's hour, one's minute and one's second meet.
inline fn clock_bits(digits: u64) -> Int {
  fields = pairs(digits).swap_bytes() & 0x001f_0000_3f00_003f
  Int(((fields *% (1 + (1 << 18) + (1 << 36))) >> 16) & (0x1_ffff << second_shift))
}

// Joins the six places into numbers of two digits, then four, and then all six.
inline fn microsecond(tail: u64) -> Int {
  twos = (pairs(tail) >> 8) & 0x00ff_00ff_00ff_0000
  fours = ((twos *% ((100 << 16) + 1)) >> 16) & 0x0000_ffff_0000_ffff
  Int((fours *% ((10_000 << 32) + 1)) >> 32)
}
