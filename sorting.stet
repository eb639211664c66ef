// Sorts a long list of times in place, on several cores, with little memory besides.
//
// The list is cut into pieces that fit in a core's cache, each with earlier times than the next.
// Each piece's words are then copied out and sorted with vector instructions.

part of dateword

// Sorts times, earliest first. It's the same order that `times.sort()` gives.
pub fn sort_times(edit times: [DateTime]) {
  tested claim times == (old times).sorted()

  sort_in_pieces(edit times, 1 << 18)
}

// Tests pass a small `piece_size`.
fn sort_in_pieces(edit times: [DateTime], piece_size: Size) {
  require piece_size >= 16

  if times.size <= piece_size { return sort_piece(edit times) }
  if try_to_sort_log(edit times, piece_size / 16) { return }

  // Bad pivots can only leave a piece that's too large, which is still sorted.
  var bounds: List<Int> = [0, times.size]
  for _ in 0..64 {
    cuts = parallel.map_parts(edit times, bounds, (_, edit piece) => if piece.size > piece_size {
      cut(edit piece)
    } else {
      0
    })

    // Each cut is inside its piece, so the bounds stay in order.
    prove every at, cut in cuts { 0 <= cut <= bounds[at + 1] - bounds[at] }
    if cuts.all(cut => cut == 0) { break }

    var finer: List<Int> = [0]
    for at, cut in cuts {
      invariant are_bounds(finer, times.size), finer[finer.size - 1] <= bounds[at]

      if cut > 0 { finer.push(bounds[at] + cut) }
      finer.push(bounds[at + 1])
    }

    bounds = finer
  }

  parallel.parts(edit times, bounds, (_, edit piece) => sort_piece(edit piece))
}

spec fn are_bounds(bounds: [Int], size: Int) -> Bool {
  bounds.size > 0
    and 0 <= bounds[0]
    and every k in 1..bounds.size { 0 <= bounds[k - 1] <= bounds[k] <= size }
}

fn sort_piece(edit times: [DateTime]) {
  if times.size < 32 { return times.sort() }
  if times.is_sorted() { return }

  var words = times.map(time => time.word())
  numbers.sort_ints(edit words)
  for at, edit time in times { time = DateTime { word: words[at] } }
}

// A list that's nearly in order is already in pieces, apart from a few times at each seam. Returns
// false if it turns out not to be, and then the times are in no particular order.
fn try_to_sort_log(edit times: [DateTime], piece_size: Size) -> Bool {
  require piece_size > 0

  for at in piece_size..times.size by piece_size {
    if times[at] < times[at - piece_size] { return false }
  }

  times.parallel_chunks(piece_size, (_, edit piece) => sort_piece(edit piece))

  // The seams are mended on one core, so it isn't worth sorting much of the list there.
  var budget = times.size / 16
  for seam in piece_size..times.size by piece_size {
    (last, next) = (times[seam - 1], times[seam])
    from = times[..seam].partition_point(time => time <= next)
    to = seam + times[seam..].first_items(piece_size).partition_point(time => time < last)
    if to - from > budget { return false }
    budget -= to - from
    sort_piece(edit times[from..to])
  }

  true
}

// Moves about the earlier half of the times to the front, and returns how many that is. It's 0 only
// if they're all the same.
fn cut(edit times: [DateTime]) -> Size {
  require times.size > 0

  claim result <= times.size

  pivot = List.filled_by(63, n => times[times.size * (2 * n + 1) / 126].word).sorted()[31]
  earlier = move_earlier_first(edit times, pivot)
  if earlier > 0 { return earlier }

  same = move_earlier_first(edit times, pivot + 1)
  if same < times.size { same } else { 0 }
}

// Returns how many times have a word below the pivot.
fn move_earlier_first(edit times: [DateTime], pivot: Int) -> Size {
  claim result <= times.size

  var count: Size = 0, end = times.size
  while count < end and times[count].word < pivot { count += 1 }
  while count < end and times[end - 1].word >= pivot { end -= 1 }

  // Swapping every time takes no branch. A later one only trades places with another.
  for at in count..end {
    is_earlier = times[at].word < pivot
    times.swap(at, count)
    count += Int(is_earlier)
  }

  count
}
