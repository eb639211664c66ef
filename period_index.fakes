// The position for a word if it's in the window. Only tests need to know where one is kept.
pub fn in_window(index: PeriodIndex, word: Word) -> Size? {
  Size.of(try index.near.slot(word >> index.shift))
}
