// Maps the period of a word to a position in a list.
//
// Most data has its periods close together, so they share a window that their bits index directly.
// That's only widened while it stays dense. A period outside it goes in a page for its year, or if
// it's shorter than a day in a Map, since a page of those could be huge and nearly empty.
import ./day_index { DayIndex, vacant }
import ./layout { Word }
import ./window { Key, Window }

// How many low bits of a word are ignored.
pub type Shift = Int where layout.second_shift <= it <= layout.year_shift

pub type PeriodIndex {
  shift: Shift,
  near: Window,
  near_count: Size = 0,  // How many of its slots are in use.
  far_days: DayIndex,
  far_times: Map<Key, Size> = Map(),
}

// The window may always have enough slots for 32 years of days, and 16 more for each that's in use.
const free_slots = 1 << 14
const slots_per_period = 16

pub fn PeriodIndex.new(shift: Shift) -> PeriodIndex {
  PeriodIndex { shift, near: Window(-1), far_days: DayIndex(max(shift, layout.day_shift)) }
}

// The position for a word if it's in the window, and otherwise -1.
pub inline fn PeriodIndex.near_position(self, word: Word) -> Int {
  claim never allocates

  @near.slot(word >> @shift) else -1
}

// The position that was put for a word, or `vacant`. It's copied into the window if there's now
// room.
pub fn PeriodIndex.find(edit self, word: Word) -> Size {
  near = @near_position(word)
  if near >= 0 { return near }

  far = if @shift < layout.day_shift {
    @far_times.get(word >> @shift) else vacant
  } else {
    @far_days.get(word)
  }

  if far != vacant { _ = @put_near(word, far) }
  far
}

pub fn PeriodIndex.put(edit self, word: Word, position: Size) {
  if @put_near(word, position) { return }
  if @shift < layout.day_shift {
    @far_times[word >> @shift] = position
  } else {
    @far_days.put(word, position)
  }
}

fn PeriodIndex.put_near(edit self, word: Word, position: Size) -> Bool {
  narrow = i32.of(position) else return false
  key = word >> @shift
  @near.try_to_cover(key, free_slots + slots_per_period * @near_count)
  edit slot = @near.slot(key) else return false
  @near_count += Int(slot < 0)
  slot = narrow
  true
}
