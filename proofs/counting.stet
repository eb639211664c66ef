// Why a tally has each period's count.

part of dateword

spec fn key_count(times: [DateTime], shift: Shift, key: Int) -> Int {
  times.count(time => time.word >> shift == key)
}

spec fn is_tally_of(counts: Window, times: [DateTime], shift: Shift) -> Bool {
  counts.blank == 0 and every key: Int { counts.value(key) == key_count(times, shift, key) }
}

// How many of the first `done` times have a key, when the list is read as rows of four columns.
spec fn in_columns(times: [DateTime], shift: Shift, key: Int, done: Int) -> Int {
  decreases max(done, 0)

  if done <= 0 { return 0 }
  time = times.get((done - 1) % 4 * (times.size / 4) + (done - 1) / 4) else return 0
  in_columns(times, shift, key, done - 1) + Int(time.word >> shift == key)
}

// Whether these slots, which start at the key `first`, have counted all of the first `done` times.
spec fn has_counted(counts: [i32], first: Key, times: [DateTime], shift: Shift, done: Int) -> Bool {
  every key: Int {
    (if 0 <= key - first < counts.size { Int(counts[key - first]) } else { 0 })
      == in_columns(times, shift, key, done)
  }
}

proof fn one_more_in_columns(times: [DateTime], shift: Shift, row: Int, column: Int) {
  require 0 <= row < times.size / 4, 0 <= column < 4

  claim every key: Int {
    in_columns(times, shift, key, 4 * row + column + 1)
      == in_columns(times, shift, key, 4 * row + column)
        + Int(times[column * (times.size / 4) + row].word >> shift == key)
  } by {
    cases column
  }
}

proof fn columns_cover_the_list(times: [DateTime], shift: Shift, key: Int) {
  spec height = times.size / 4

  claim in_columns(times, shift, key, 4 * height) == key_count(times[..4 * height], shift, key)

  rows_are_four_runs(times, shift, key, height)
}

proof fn rows_are_four_runs(times: [DateTime], shift: Shift, key: Int, rows: Int) {
  require 0 <= rows <= times.size / 4
  decreases rows

  spec height = times.size / 4

  claim in_columns(times, shift, key, 4 * rows)
    == key_count(times[..rows], shift, key)
      + key_count(times[height..height + rows], shift, key)
      + key_count(times[2 * height..2 * height + rows], shift, key)
      + key_count(times[3 * height..3 * height + rows], shift, key)

  if rows > 0 {
    rows_are_four_runs(times, shift, key, rows - 1)
    prove in_columns(times, shift, key, 4 * rows)
        == in_columns(times, shift, key, 4 * rows - 4)
          + Int(times[rows - 1].word >> shift == key)
          + Int(times[height + rows - 1].word >> shift == key)
          + Int(times[2 * height + rows - 1].word >> shift == key)
          + Int(times[3 * height + rows - 1].word >> shift == key) by {
      unfold in_columns(times, shift, key, 4 * rows) 4
    }
  }
}
