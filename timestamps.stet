// Reads the usual timestamp, `2024-02-28T13:45:59` with up to six decimal places, straight into a
// word. No branch depends on the number of places, which a processor can't predict in a mixed log.
//
// The multiplications here add shifted copies of several numbers at once. Each is meant to wrap,
// since the copies that go past the top aren't wanted.
import ./calendar { days_in_month }
import ./layout { day_shift, second_shift, year_shift }
import ./shapes { Shape, has_fault }

const year_shape = Shape("9999")
const date_shape = Shape("99-19-39")
const clock_shape = Shape("29:59:59")

// From the seconds' last digit to the end, for each size of text.
const tail_shapes = [
  Shape("9"),
  Shape { zeros: 0, headroom: 0x80 },  // Nothing fits this, since a point needs a digit after it.
  Shape("9.9"),
  Shape("9.99"),
  Shape("9.999"),
  Shape("9.9999"),
  Shape("9.99999"),
  Shape("9.999999"),
]

// Returns the word, or a number that's below every word if the text is wrong or needs a closer
// look, as February 29 does.
pub inline fn read(text: [u8]) -> Int {
  claim if layout.has_valid_year(result) {
    layout.has_valid_day(result) and layout.has_valid_time(result)
  }

  if not (19 <= text.size <= 26) or text[10] is not 'T' | ' ' { return 0 }

  // Loading back from the end stays inside the text, and the shift leaves zeros for missing places.
  tail_shape = tail_shapes[text.size - 19]
  tail = tail_shape.digits(text.load_le64(text.size - 8) >> (8 * (26 - text.size)))
  year = year_shape.digits(text.load_le32(0))
  date = date_shape.digits(text.load_le64(2))
  clock = clock_shape.digits(text.load_le64(11))

  faults = year_shape.faults(year)
    | date_shape.faults(date)
    | clock_shape.faults(clock)
    | tail_shape.faults(tail)
    | hour_fault(clock)
  if has_fault(faults) { return 0 }

  proof has_no_part_at_fault(
    year_shape.faults(year) | date_shape.faults(date),
    clock_shape.faults(clock),
    tail_shape.faults(tail),
    hour_fault(clock),
  )
  proof tail_has_only_digits(text.size - 19, tail)
  join(year_number(year), date_slot(date), clock_bits(clock), microsecond(tail))
}

inline fn join(year: u16, slot: Int, clock: Int, microsecond: Int) -> Int {
  proved require slot == no_slot or is_common_date(slot)
  proved require is_clock(clock), 0 <= microsecond < 1_000_000

  claim if layout.has_valid_year(result) {
    layout.has_valid_day(result) and layout.has_valid_time(result)
  }

  (Int(year) << year_shift) + (slot << day_shift) + clock + microsecond
}

spec fn has_only_digits(digits: u64) -> Bool {
  ((digits +% 0x7676_7676_7676_7676) | digits) & 0x8080_8080_8080_8080 == 0
}

proof fn has_no_part_at_fault(a: u64, b: u64, c: u64, d: u64) {
  require not has_fault(a | b | c | d)

  claim not has_fault(b), not has_fault(c), not has_fault(d) by bits
}

proof fn tail_has_only_digits(extra: Int, tail: u64) {
  require 0 <= extra < 8, not has_fault(tail_shapes[extra].faults(tail))

  claim has_only_digits(tail)
}

spec fn is_clock(bits: Int) -> Bool {
  0 <= bits < 1 << day_shift and layout.microsecond(bits) == 0 and layout.has_valid_time(bits)
}

// Whether every year has this slot's date.
fn is_common_date(slot: Int) -> Bool {
  0 <= slot < 512 and layout.has_valid_day((1 << year_shift) + (slot << day_shift))
}

// Each byte of the result is the two-digit number that ends there.
inline fn pairs(digits: u64) -> u64 { digits *% ((10 << 8) + 1) }

// The clock's shape lets the hours 24 to 29 through.
inline fn hour_fault(clock: u64) -> u64 { pairs(clock) +% ((0x80 - 24) << 8) }

inline fn year_number(digits: u64) -> u16 {
  halves = u32.wrap(pairs(digits) >> 8) & 0x007f_007f
  u16((halves *% ((100 << 16) + 1)) >> 16)
}

// The month and day bits for `YY-MM-DD`, or `no_slot` if a common year has no such date.
inline fn date_slot(digits: u64) -> Int {
  claim result == no_slot or is_common_date(result)

  month_times_64 = (pairs(digits) >> 26) & (31 << 6)
  day = (pairs(digits) >> 56) & 63
  slots[month_times_64 + day]
}

// This outweighs any year.
const no_slot = -1 << 25

type Slot = i32 where it == no_slot or is_common_date(it)

const slots: List<Slot> = List.filled_by(32 * 64, at => {
  (month, day) = (at / 64, at % 64)
  if not (1 <= month <= 12 and 1 <= day <= days_in_month(1, month)) { return Slot(no_slot) }
  Slot((layout.pack_date(1, month, day) >> day_shift) & 511)
})

inline fn clock_bits(digits: u64) -> Int {
  proved require not has_fault(clock_shape.faults(digits)), not has_fault(hour_fault(digits))

  claim is_clock(result)

  prove (pairs(digits) >> 8) & 0x1f < 24 by bits
  prove (pairs(digits) >> 32) & 0x3f < 60 by bits
  prove (pairs(digits) >> 56) & 0x3f < 60 by bits
  gather_clock(pairs(digits))
}

// The product has three copies of the fields, and one's hour, one's minute and one's second meet.
inline fn gather_clock(both: u64) -> Int {
  claim 0 <= result < 1 << day_shift, layout.microsecond(result) == 0 by bits
  claim layout.hour(result) == (both >> 8) & 0x1f by bits
  claim layout.minute(result) == (both >> 32) & 0x3f by bits
  claim layout.second(result) == (both >> 56) & 0x3f by bits

  fields = both.swap_bytes() & 0x001f_0000_3f00_003f
  Int(((fields *% (1 + (1 << 18) + (1 << 36))) >> 16) & (0x1_ffff << second_shift))
}

// Joins the six places into numbers of two digits, then four, and then all six.
inline fn microsecond(tail: u64) -> Int {
  proved require has_only_digits(tail)

  claim 0 <= result < 1_000_000

  twos = (pairs(tail) >> 8) & 0x00ff_00ff_00ff_0000
  fours = ((twos *% ((100 << 16) + 1)) >> 16) & 0x0000_ffff_0000_ffff
  Int((fours *% ((10_000 << 32) + 1)) >> 32)
}
