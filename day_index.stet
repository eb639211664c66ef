// Maps a word to a position in a list, with the word's own fields as the index and no hashing. The
// year picks a page, and the bits below it pick a slot.
import ./layout { Word }

// How many low bits of a word are ignored. At a slot for each day, a page has up to 512.
pub type Shift = Int where layout.day_shift <= it <= layout.year_shift

pub type DayIndex {
  pub readonly shift: Shift,
  pages: List<List<Size>> = [],  // A year's page is empty until something is put in it.
  first_year: Size = 0,          // The year of pages[0].
}

// This is past the end of any list, so a caller's bounds check also finds an empty slot.
pub const vacant: Size = 1 << 56

pub fn DayIndex.new(shift: Shift) -> DayIndex {
  claim result.shift == shift, every word: Word { result.get(word) == vacant }

  DayIndex { shift }
}

// The position that was put for a word, or `vacant`.
pub inline fn DayIndex.get(self, word: Word) -> Size {
  claim never allocates

  page = @pages.get(layout.year(word) - @first_year) else return vacant
  page.get(@slot(word)) else vacant
}

pub fn DayIndex.put(edit self, word: Word, position: Size) {
  claim @shift == old @shift
  claim every other: Word {
    @get(other) == if other >> @shift == word >> @shift { position } else { (old self).get(other) }
  }

  prove every other: Word {
    (other >> @shift == word >> @shift)
      == (layout.year(other) == layout.year(word) and @slot(other) == @slot(word))
  }

  year = layout.year(word)
  if @pages.is_empty() { @first_year = year }
  if year < @first_year {
    later = replace(edit @pages, List.filled(@first_year - year, List<Size>()))
    @pages.append(later)
    @first_year = year
  }

  slot = @slot(word)
  @pages.grow_to(year - @first_year + 1, List<Size>())
  edit page = @pages[year - @first_year]
  page.grow_to(slot + 1, vacant)
  page[slot] = position
}

inline fn DayIndex.slot(self, word: Word) -> Size {
  (word & ((1 << layout.year_shift) - 1)) >> @shift
}

pub proof fn a_key_is_a_year_and_a_slot(index: DayIndex, a: Word, b: Word) {
  claim (a >> index.shift == b >> index.shift)
    == (layout.year(a) == layout.year(b) and index.slot(a) == index.slot(b))
}
