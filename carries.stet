// Adds or subtracts all of a word's fields in one machine operation.
//
// A field's bits can hold more values than it uses: six bits hold 64, and a minute has 60 seconds.
// Its *bias* is the difference. With that added, the field overflows its bits exactly when it
// should carry, so the processor's own carry ripples from the microsecond up to the year. A field
// that carried has wrapped to the right value, and the others have their bias taken off again.
// It's how BCD is added, except that the day's bias depends on the month.
import ./layout {
  Word, day_shift, hour_shift, minute_shift, month_shift, quarter_shift, second_shift,
}

// A step of under 28 days can't carry or borrow a month twice, even across February.
pub const max_step_days = 27

// The quarter uses all four of its values, so it has no bias.
const fixed_biases = ((1 << 20) - 1_000_000)
  + ((64 - 60) << second_shift)
  + ((64 - 60) << minute_shift)
  + ((32 - 24) << hour_shift)
  + ((4 - 3) << month_shift)

type MonthLength = Int where 28 <= it <= 31

inline fn biases(month_length: MonthLength) -> Word {
  fixed_biases + (32 << day_shift) - (month_length << day_shift)
}

// `step` has days, hours and so on in a word's fields. `month_length` is that of the word's month.
// The caller has to check the result's year.
pub inline fn add(word: Word, step: Word, month_length: MonthLength) -> Word {
  proved require can_ripple(word, step), layout.day(word) <= month_length

  claim is_sum(word, step, result, month_length) by bits
  claim layout.day(result) <= month_length by bits

  bias = biases(month_length)
  biased = word + bias
  sum = biased + step
  sum - (bias & ~fields_that_carried(biased ^ step ^ sum))
}

// A field that borrows wraps to the top of its bits, which is too high by its bias. Days are
// borrowed from the month before the word's, so `month_length` is that one's.
pub inline fn subtract(word: Word, step: Word, month_length: MonthLength) -> Word {
  proved require can_ripple(word, step)

  claim is_sum(result, step, word, month_length) by bits

  difference = word - step
  difference - (biases(month_length) & fields_that_carried(word ^ step ^ difference))
}

// Adds to the month and keeps the day, which may not be in the new month. The caller has to check
// the result's year.
pub inline fn add_months(word: Word, months: Int) -> Int {
  proved require layout.month_in_quarter(word) < 3, -(1 << 17) < months < 1 << 17

  claim month_number(result) == month_number(word) + months, (result >> month_shift) & 3 < 3
  claim result & ((1 << month_shift) - 1) == word & ((1 << month_shift) - 1)

  // The month in the quarter has a bias of 1, which it keeps if it carries.
  (quarters, rest) = (months.floor_div(3), months.floor_mod(3))
  carry = (layout.month_in_quarter(word) + rest + 1) >> 2
  word + ((4 * quarters + rest + carry) << month_shift)
}

// The months since the start of a year 0.
pub spec fn month_number(word: Int) -> Int {
  3 * (word >> quarter_shift) + ((word >> month_shift) & 3)
}

// Given the bits that a carry or a borrow came into, returns a mask of the fields that one left.
inline fn fields_that_carried(carries: Int) -> Int { field_masks[mask_number(carries)] }

// The bit just above each field that has a bias, and that field's width.
const field_ends = [
  (second_shift, 20),
  (minute_shift, 6),
  (hour_shift, 6),
  (day_shift, 5),
  (month_shift, 5),
  (quarter_shift, 2),
]

const end_bits = field_ends.sum(((end, _)) => 1 << end)

// The multiplier was found by a search. It gives each of the 64 mixes of those bits its own number.
inline fn mask_number(carries: Int) -> Int {
  Int((u64(carries & end_bits) *% 0x609_8044_0000) >> 58)
}

const field_masks = all_field_masks()

fn all_field_masks() -> [Int; 64] {
  var masks = [0; 64]
  for mix in 0..64 {
    var carries = 0, mask = 0
    for field, (end, width) in field_ends {
      if (mix >> field) & 1 == 1 {
        carries |= 1 << end
        mask |= (1 << end) - (1 << (end - width))
      }
    }

    masks[mask_number(carries)] = mask
  }

  masks
}

spec fn can_ripple(word: Word, step: Word) -> Bool {
  layout.has_valid_year(word)
    and layout.month_in_quarter(word) < 3
    and layout.has_valid_time(word)
    and layout.has_valid_time(step)
    and step >> day_shift <= max_step_days
}

// Whether `a + step` is `b`, when it's added a column at a time as at school.
spec fn is_sum(a: Word, step: Word, b: Word, month_length: Int) -> Bool {
  micros = layout.microsecond(a) + layout.microsecond(step)
  seconds = layout.second(a) + layout.second(step) + Int(micros >= 1_000_000)
  minutes = layout.minute(a) + layout.minute(step) + Int(seconds >= 60)
  hours = layout.hour(a) + layout.hour(step) + Int(minutes >= 60)
  days = layout.day(a) - 1 + (step >> day_shift) + Int(hours >= 24)
  is_new_month = layout.month(b) != layout.month(a)
  months = layout.month(a) - 1 + Int(is_new_month)

  layout.has_valid_time(a)
    and layout.month_in_quarter(a) < 3
    and layout.month_in_quarter(b) < 3
    and layout.microsecond(b) == kept(micros, 1_000_000)
    and layout.second(b) == kept(seconds, 60)
    and layout.minute(b) == kept(minutes, 60)
    and layout.hour(b) == kept(hours, 24)
    and layout.day(b) - 1 == (if is_new_month { days - month_length } else { days })
    and (not is_new_month or layout.day(a) <= month_length)
    and layout.month(b) - 1 == kept(months, 12)
    and layout.year(b) == layout.year(a) + Int(months >= 12)
}

// What stays in a column once it has carried.
spec fn kept(total: Int, base: Int) -> Int {
  if total >= base { total - base } else { total }
}
