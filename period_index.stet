// Maps the period of a word to a position in a list.
//
// Most data has its periods close together, so they share a window that their bits index directly.
// That's only widened while it stays dense. A period outside it goes in a page for its year, or if
// it's shorter than a day in a Map, since a page of those could be huge and nearly empty.
import ./day_index { DayIndex, vacant }
import ./layout { Word }
import ./window { Key, Window }

// How many low bits of a word are ignored.
pub type Shift = Int where layout.second_shift <= it <= layout.year_shift

// What an unused slot of the window holds. A slot is too narrow for `vacant`, which the pages use,
// so that more fit in the processor's cache. Callers see neither, and get none.
const unused = -1

pub type PeriodIndex {
  pub readonly shift: Shift,
  near: Window,
  near_count: Size = 0,  // How many of its slots are in use.
  first_word: Word = 0,  // The first that was put in it.
  far_days: DayIndex,
  far_times: Map<Key, Size> = Map(),
}
  claim @near.blank == unused, @far_days.shift == max(@shift, layout.day_shift)
  claim if @near_count == 0 {
    every key: Int { @near.value(key) < 0 }
  } else {
    @near.covers(@first_word >> @shift)
  }

  // Only one of the pages and the Map is used, and the window agrees with the Map.
  claim if @shift < layout.day_shift {
    every word: Word { @far_days.get(word) == vacant }
  } else {
    @far_times.is_empty()
  }
  claim every key, position in @far_times {
    position != vacant and (@near.value(key) < 0 or @near.value(key) == position)
  }

// The position for a word's period, wherever it's kept, or `vacant`.
pub spec fn PeriodIndex.find(self, word: Word) -> Int {
  if @near.value(word >> @shift) >= 0 { @near.value(word >> @shift) } else { @find_far(word) }
}

spec fn PeriodIndex.find_far(self, word: Word) -> Int {
  if @shift < layout.day_shift {
    @far_times.get(word >> @shift) else vacant
  } else {
    @far_days.get(word)
  }
}

pub fn PeriodIndex.new(shift: Shift) -> PeriodIndex {
  claim result.shift == shift, every word: Word { result.find(word) == vacant }

  PeriodIndex { shift, near: Window(unused), far_days: DayIndex(max(shift, layout.day_shift)) }
}

// The position for a word, if it has one.
pub inline fn PeriodIndex.get(self, word: Word) -> Size? {
  claim (result else vacant) == @find(word)

  if @get_quickly(word) is some(position) { return position }
  if @shift < layout.day_shift { @far_times.get(word >> @shift) } else { none }
}

// The same, but it only tries the window and then the pages, and not the Map. That keeps it small
// enough to go in a caller's loop.
//
// `end` is past every position. If it's the size of the caller's list, one comparison finds both
// that a slot is in use and that the list has its position. Testing those apart adds a tenth to the
// instructions of `Groups.total`.
pub inline fn PeriodIndex.get_quickly(self, word: Word, end: Size = vacant) -> Size? {
  proved require @find(word) < end or @find(word) == vacant

  claim if result is some(position) {
    position == @find(word) and position < end
  } else {
    @near.value(word >> @shift) < 0 and @far_days.get(word) == vacant
  }

  claim never allocates

  if @in_window(word, end) is some(near) { return near }
  if @shift < layout.day_shift { return none }
  far = @far_days.get(word)
  if far < end { far } else { none }
}

// The same, for just the window.
pub inline fn PeriodIndex.in_window(self, word: Word, end: Size = vacant) -> Size? {
  claim if result is some(position) { position == @find(word) }
  claim never allocates

  near: Int = @near.slot(word >> @shift) else unused  // As an i32, it takes two comparisons.
  if 0 <= near < end { near } else { none }
}

// The position for a word, which becomes `new` if it has none.
pub fn PeriodIndex.get_or_put(edit self, word: Word, new: Size) -> Size {
  proved require new != vacant

  spec known = (old self).find(word)

  claim @shift == old @shift, result == if known == vacant { new } else { known }
  claim every other: Word {
    @find(other) == if other >> @shift == word >> @shift { result } else { (old self).find(other) }
  }

  prove every other: Word {
    if other >> @shift == word >> @shift { @find(other) == @find(word) }
  } by {
    a_key_has_one_position(self, other, word)
  }

  if @get_quickly(word) is some(position) { return position }

  key = word >> @shift
  @near.try_to_cover(key, @max_slots())
  if @near.slots.size == 1 and key != @near.first and not @far_times.has(key) {
    // The first time may be the stray one, so the window doesn't stay on it.
    if Size.of(@near.slots[0]) is some(first) { _ = @get_or_put_far(@first_word, first) }
    @near = Window(unused)
    @near_count = 0
    @near.try_to_cover(key, 1)
  }

  prove every other: Word { @find(other) == (old self).find(other) }
  prove @near.value(key) < 0

  if edit @near.slot(key) is some(slot) and new <= i32.max_value() {
    // The window may have widened over something in the Map.
    position = @far_times.get(key) else new
    slot = i32.of(position) else unused
    if @near_count == 0 { @first_word = word }
    @near_count = @near_count.plus_capped(1)
    return position
  }

  @get_or_put_far(word, new)
}

inline fn PeriodIndex.get_or_put_far(edit self, word: Word, new: Size) -> Size {
  proved require new != vacant,
    @near.value(word >> @shift) < 0 or @near.value(word >> @shift) == new

  claim result
    == if @shift < layout.day_shift { (old @far_times).get(word >> @shift) else new } else { new }
  claim every other: Word {
    @find_far(other)
      == if other >> @shift == word >> @shift { result } else { (old self).find_far(other) }
  }

  if @shift < layout.day_shift { return @far_times.get_or_insert(word >> @shift, new) }
  @far_days.put(word, new)
  new
}

// The window may have 16 slots for each that's in use, and at first enough for 32 years of days, or
// a month of hours.
fn PeriodIndex.max_slots(self) -> Int {
  16 * @near_count + if @shift < layout.day_shift { 1 << 10 } else { 1 << 14 }
}

pub proof fn a_key_has_one_position(index: PeriodIndex, a: Word, b: Word) {
  claim if a >> index.shift == b >> index.shift { index.find(a) == index.find(b) }

  day_index.a_key_is_a_year_and_a_slot(index.far_days, a, b)
}
