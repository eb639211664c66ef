// Reads the usual timestamp, `2024-02-28T13:45:59` with up to six decimal places, straight into a
// word. No branch depends on the number of places, which a processor can't predict in a mixed log.
// parsing.stet tries this first, and reads every other form itself.
//
// The multiplications here add shifted copies of several numbers at once. Each is meant to wrap,
// since the copies that go past the top aren't wanted.

part proofs/quick_parsing

import ./calendar { days_in_month }
import ./iso_text
import ./layout { day_shift, second_shift, year_shift }
import ./shapes { Shape, byte_of, has_fault, has_pair_at, has_three_pairs, pair_at }

const year_shape = Shape("9999")
const date_shape = Shape("99-19-39")
const clock_shape = Shape("29:59:59")

// From the seconds' last digit to the end, for each size of text.
const tail_shapes = [
  Shape("9"),
  Shape { zeros: 0, headroom: 0x80 },  // Nothing fits this, since a point needs a digit after it.
  Shape("9.9"),
  Shape("9.99"),
  Shape("9.999"),
  Shape("9.9999"),
  Shape("9.99999"),
  Shape("9.999999"),
]

// Returns the word, or a number that's below every word if the text is wrong or needs a closer
// look, as February 29 does.
pub inline fn read(text: [u8]) -> Int {
  claim if layout.has_valid_year(result) {
    layout.has_valid_day(result) and layout.has_valid_time(result)
  }

  claim if layout.has_valid_year(result) {
    iso_text.is_well_formed(text) and fields_of(result) == iso_text.numbers_in(text)
  }

  if not (19 <= text.size <= 26) or text[10] is not 'T' | ' ' { return 0 }

  // Loading back from the end stays inside the text, and the shift leaves zeros for missing places.
  tail_shape = tail_shapes[text.size - 19]
  tail = tail_shape.digits(text.load_le64(text.size - 8) >> (8 * (26 - text.size)))
  year = year_shape.digits(text.load_le32(0))
  date = date_shape.digits(text.load_le64(2))
  clock = clock_shape.digits(text.load_le64(11))

  faults = year_shape.faults(year)
    | date_shape.faults(date)
    | clock_shape.faults(clock)
    | tail_shape.faults(tail)
    | hour_fault(clock)
  if has_fault(faults) { return 0 }

  proof has_no_part_at_fault(
    year_shape.faults(year),
    date_shape.faults(date),
    clock_shape.faults(clock),
    tail_shape.faults(tail),
    hour_fault(clock),
  )
  proof year_is_read(text, year)
  proof date_is_read(text, date)
  proof clock_is_read(text, clock)
  proof tail_is_read(text, tail)
  proof tail_has_only_digits(text.size - 19, tail)
  join(year_number(year), date_slot(date), clock_bits(clock), microsecond(tail))
}

inline fn join(year: u16, slot: Int, clock: Int, microsecond: Int) -> Int {
  proved require slot == no_slot or is_common_date(slot)
  proved require is_clock(clock), 0 <= microsecond < 1_000_000

  claim if layout.has_valid_year(result) {
    layout.has_valid_day(result) and layout.has_valid_time(result)
  }

  claim if layout.has_valid_year(result) {
    slot != no_slot
      and fields_of(result)
        == (
          Int(year),
          slot_month(slot),
          slot_day(slot),
          layout.hour(clock),
          layout.minute(clock),
          layout.second(clock),
          microsecond,
        )
  }

  (Int(year) << year_shift) + (slot << day_shift) + clock + microsecond
}

// Whether every year has this slot's date.
fn is_common_date(slot: Int) -> Bool {
  0 <= slot < 512 and layout.has_valid_day((1 << year_shift) + (slot << day_shift))
}

// Each byte of the result is the two-digit number that ends there.
inline fn pairs(digits: u64) -> u64 { digits *% ((10 << 8) + 1) }

// The clock's shape lets the hours 24 to 29 through.
inline fn hour_fault(clock: u64) -> u64 { pairs(clock) +% ((0x80 - 24) << 8) }

inline fn year_number(digits: u64) -> u16 {
  halves = u32.wrap(pairs(digits) >> 8) & 0x007f_007f
  u16((halves *% ((100 << 16) + 1)) >> 16)
}

// The month and day bits for `YY-MM-DD`, or `no_slot` if a common year has no such date.
inline fn date_slot(digits: u64) -> Int {
  claim result == no_slot or is_common_date(result)
  claim result == no_slot
    or (slot_month(result) == (pairs(digits) >> 32) & 31
      and slot_day(result) == (pairs(digits) >> 56) & 63)

  month_times_64 = (pairs(digits) >> 26) & (31 << 6)
  day = (pairs(digits) >> 56) & 63
  slots[month_times_64 + day]
}

// This outweighs any year.
const no_slot = -1 << 25

type Slot = i32 where it == no_slot or is_common_date(it)

// The build tests this on every item.
type Slots = List<Slot>
  where it.size == 32 * 64 and every at in 0..it.size {
    it[at] == no_slot or (slot_month(it[at]), slot_day(it[at])) == (at / 64, at % 64)
  }

fn slot_month(slot: Int) -> Int { layout.month((slot & 511) << day_shift) }
fn slot_day(slot: Int) -> Int { layout.day((slot & 511) << day_shift) }

const slots: Slots = List.filled_by(32 * 64, at => {
  (month, day) = (at / 64, at % 64)
  if not (1 <= month <= 12 and 1 <= day <= days_in_month(1, month)) { return Slot(no_slot) }
  Slot((layout.pack_date(1, month, day) >> day_shift) & 511)
})

inline fn clock_bits(digits: u64) -> Int {
  proved require not has_fault(clock_shape.faults(digits)), not has_fault(hour_fault(digits))

  claim is_clock(result)
  claim layout.hour(result) == (pairs(digits) >> 8) & 0x1f
  claim layout.minute(result) == (pairs(digits) >> 32) & 0x3f
  claim layout.second(result) == (pairs(digits) >> 56) & 0x3f

  prove (pairs(digits) >> 8) & 0x1f < 24 by bits
  prove (pairs(digits) >> 32) & 0x3f < 60 by bits
  prove (pairs(digits) >> 56) & 0x3f < 60 by bits
  gather_clock(pairs(digits))
}

// The product has three copies of the fields, and one's hour, one's minute and one's second meet.
inline fn gather_clock(both: u64) -> Int {
  claim 0 <= result < 1 << day_shift, layout.microsecond(result) == 0 by bits
  claim layout.hour(result) == (both >> 8) & 0x1f by bits
  claim layout.minute(result) == (both >> 32) & 0x3f by bits
  claim layout.second(result) == (both >> 56) & 0x3f by bits

  fields = both.swap_bytes() & 0x001f_0000_3f00_003f
  Int(((fields *% (1 + (1 << 18) + (1 << 36))) >> 16) & (0x1_ffff << second_shift))
}

// Joins the six places into numbers of two digits, then four, and then all six.
inline fn microsecond(tail: u64) -> Int {
  proved require has_only_digits(tail)

  claim 0 <= result < 1_000_000
  claim result == places(tail, 2) * 10_000 + places(tail, 4) * 100 + places(tail, 6)

  twos = (pairs(tail) >> 8) & 0x00ff_00ff_00ff_0000
  fours = ((twos *% ((100 << 16) + 1)) >> 16) & 0x0000_ffff_0000_ffff
  prove byte_of(twos, 2) == places(tail, 2) by bits
  prove byte_of(twos, 4) == places(tail, 4) by bits
  prove byte_of(twos, 6) == places(tail, 6) by bits
  prove fours & 0xffff == byte_of(twos, 2) by bits
  prove fours >> 32 == byte_of(twos, 4) * 100 + byte_of(twos, 6) by bits
  prove (fours *% ((10_000 << 32) + 1)) >> 32 == (fours & 0xffff) * 10_000 + (fours >> 32) by bits
  Int((fours *% ((10_000 << 32) + 1)) >> 32)
}
