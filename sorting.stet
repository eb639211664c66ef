// Sorts a long list of times in place, on several cores, with little memory besides.
//
// The list is cut into pieces that fit in a core's cache, each with earlier times than the next.
// Each piece's words are then copied out and sorted with vector instructions.

part of dateword

// Sorts times, earliest first. It's the same order that `times.sort()` gives.
pub fn sort_times(edit times: [DateTime]) {
  claim times == (old times).sorted()

  sort_in_pieces(edit times, 1 << 18)
}

// Tests pass a small `piece_size`.
fn sort_in_pieces(edit times: [DateTime], piece_size: Size) {
  require piece_size >= 16

  claim is_permutation(times, old times), is_ascending(times)

  if times.size <= piece_size { return sort_piece(edit times) }
  if try_to_sort_log(edit times, piece_size / 16) { return }

  // Bad pivots can only leave a piece that's too large, which is still sorted.
  var bounds: List<Int> = [0, times.size]
  for _ in 0..64 {
    // No time is lost, and none is later than any in a later piece.
    invariant is_permutation(times, old times), is_in_pieces(times, bounds)

    cuts = cut_pieces(edit times, bounds, piece_size)
    if cuts.all(cut => cut == 0) { break }

    var finer: List<Int> = [0]
    for at, cut in cuts {
      invariant are_rising_bounds(finer, times.size),
        finer[0] == 0,
        finer[finer.size - 1] == bounds[at]
      invariant every bound in finer { is_seam(times, bound) }

      if cut > 0 { finer.push(bounds[at] + cut) }
      finer.push(bounds[at + 1])
    }

    bounds = finer
  }

  sort_pieces(edit times, bounds)
}

// Cuts each piece that's too large. The others get a cut of 0.
inline fn cut_pieces(edit times: [DateTime], bounds: [Int], piece_size: Size) -> List<Size> {
  proved require is_in_pieces(times, bounds)

  claim is_permutation(times, old times), is_in_pieces(times, bounds)
  claim result.size == bounds.size - 1
  claim every at, cut in result { is_seam(piece_of(times, bounds, at), cut) }

  parallel.map_parts(edit times, bounds, (_, edit piece) => {
    invariant is_permutation(times, old times), is_in_pieces(times, bounds)

    if piece.size > piece_size { cut(edit piece) } else { 0 }
  })
}

inline fn sort_pieces(edit times: [DateTime], bounds: [Int]) {
  proved require is_in_pieces(times, bounds)

  claim is_permutation(times, old times), is_ascending(times)

  parallel.parts(edit times, bounds, (at, edit piece) => {
    invariant is_permutation(times, old times), is_in_pieces(times, bounds)
    invariant is_ascending(times[..bounds[at]])

    sort_piece(edit piece)
  })
}

fn sort_piece(edit times: [DateTime]) {
  claim is_permutation(times, old times), is_ascending(times)

  if times.size < 32 { return times.sort() }
  if times.is_sorted() { return }

  var words = times.map(time => time.word())
  numbers.sort_ints(edit words)
  for at, edit time in times { time = DateTime { word: words[at] } }
  prove times.map(time => time.word()) == words
  proof same_words_are_same_times(times, old times)
}

// A list that's nearly in order is already in pieces, apart from a few times at each seam. Returns
// false if it turns out not to be, and then the times are in no particular order.
fn try_to_sort_log(edit times: [DateTime], piece_size: Size) -> Bool {
  require piece_size > 0

  claim is_permutation(times, old times), not result or is_ascending(times)

  for at in piece_size..times.size by piece_size {
    if times[at] < times[at - piece_size] { return false }
  }

  sort_chunks(edit times, piece_size)

  // The seams are mended on one core, so it isn't worth sorting much of the list there.
  var budget = times.size / 16
  for seam in piece_size..times.size by piece_size {
    invariant is_permutation(times, old times), seam % piece_size == 0
    invariant is_ascending(times[..min(seam, times.size)])
    invariant every at in seam + 1..times.size { is_in_chunk_order(times, at, piece_size) }

    proof a_chunk_is_ascending(times, seam, piece_size)
    spec (before, end) = (times, min(seam + piece_size, times.size))
    (from, to) = overlap(times, seam, piece_size)
    if to - from > budget { return false }
    budget -= to - from
    sort_piece(edit times[from..to])
    proof sorting_the_overlap_is_enough(times, before, from, seam, to, end)
  }

  true
}

inline fn sort_chunks(edit times: [DateTime], size: Size) {
  proved require size > 0

  claim is_permutation(times, old times)
  claim every at in 1..times.size { is_in_chunk_order(times, at, size) }

  times.parallel_chunks(size, (start, edit chunk) => {
    invariant every at in 1..min(start, times.size) { is_in_chunk_order(times, at, size) }

    sort_piece(edit chunk)
  })
}

// The range of times that are on the wrong side of a seam. The piece after it has `size` times.
inline fn overlap(times: [DateTime], seam: Size, size: Size) -> (Size, Size) {
  spec end = min(seam + size, times.size)

  proved require 0 < seam < end, is_ascending(times[..seam]), is_ascending(times[seam..end])

  claim is_overlap(times, result.0, seam, result.1, end)

  (last, next) = (times[seam - 1], times[seam])
  from = times[..seam].partition_point(time => time <= next)
  (from, seam + times[seam..].first_items(size).partition_point(time => time < last))
}

// Moves about the earlier half of the times to the front, and returns how many that is. It's 0 only
// if they're all the same.
fn cut(edit times: [DateTime]) -> Size {
  require times.size > 0

  claim result <= times.size, is_permutation(times, old times), is_seam(times, result)

  pivot = List.filled_by(63, n => times[times.size * (2 * n + 1) / 126].word).sorted()[31]
  earlier = move_earlier_first(edit times, pivot)
  if earlier > 0 { return earlier }

  same = move_earlier_first(edit times, pivot + 1)
  if same < times.size { same } else { 0 }
}

// Returns how many times have a word below the pivot.
fn move_earlier_first(edit times: [DateTime], pivot: Int) -> Size {
  claim result <= times.size, is_permutation(times, old times)
  claim every at, time in times { (time.word < pivot) == (at < result) }

  var count: Size = 0, end = times.size
  while count < end and times[count].word < pivot { count += 1 }
  while count < end and times[end - 1].word >= pivot { end -= 1 }

  // Swapping every time takes no branch. A later one only trades places with another.
  for at in count..end {
    invariant count <= at, is_permutation(times, old times)
    invariant every i, time in times {
      if i < at or i >= end { (time.word < pivot) == (i < count) }
    }

    is_earlier = times[at].word < pivot
    times.swap(at, count)
    count += Int(is_earlier)
  }

  count
}
