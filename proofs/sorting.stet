// Why sorting a list's pieces sorts the list.

part of dateword

spec fn is_ascending(times: [DateTime]) -> Bool {
  every j in 0..times.size {
    every i in 0..j { times[i].word <= times[j].word }
  }
}

// Whether no time before this position is later than any from it on.
spec fn is_seam(times: [DateTime], at: Int) -> Bool {
  0 <= at <= times.size and every i in 0..at {
    every j in at..times.size { times[i].word <= times[j].word }
  }
}

// Whether these positions never fall, and are all in a list of this size.
spec fn are_rising_bounds(bounds: [Int], size: Int) -> Bool {
  bounds.size > 0
    and 0 <= bounds[0]
    and every k in 1..bounds.size { 0 <= bounds[k - 1] <= bounds[k] <= size }
}

spec fn is_in_pieces(times: [DateTime], bounds: [Int]) -> Bool {
  are_rising_bounds(bounds, times.size)
    and bounds[0] == 0
    and bounds[bounds.size - 1] == times.size
    and every bound in bounds { is_seam(times, bound) }
}

spec fn piece_of(times: [DateTime], bounds: [Int], at: Int) -> [DateTime] {
  require 0 <= at < bounds.size - 1, are_rising_bounds(bounds, times.size)

  times[bounds[at]..bounds[at + 1]]
}

proof fn same_words_are_same_times(a: [DateTime], b: [DateTime]) {
  require is_permutation(a.map(time => time.word()), b.map(time => time.word()))

  claim is_permutation(a, b)

  prove every x in a + b { a.count_of(x) == b.count_of(x) } by { a_word_counts_its_time(a, x) }
}

proof fn a_word_counts_its_time(times: [DateTime], x: DateTime) {
  claim times.map(time => time.word()).count_of(x.word()) == times.count_of(x)
}

// Whether a time starts a chunk, or is no earlier than the one before it.
spec fn is_in_chunk_order(times: [DateTime], at: Int, size: Int) -> Bool {
  require 0 < at < times.size, size > 0

  at % size == 0 or times[at - 1].word <= times[at].word
}

proof fn a_chunk_is_ascending(times: [DateTime], start: Int, size: Int) {
  require size > 0, 0 <= start < times.size, start % size == 0
  require every at in start + 1..times.size { is_in_chunk_order(times, at, size) }

  spec end = min(start + size, times.size)

  claim is_ascending(times[start..end])
}

// Whether the times up to `from`, and those from `to` to `end`, are already in their places.
spec fn is_overlap(times: [DateTime], from: Int, seam: Int, to: Int, end: Int) -> Bool {
  0 <= from <= seam <= to <= end <= times.size
    and 0 < seam < end
    and (from == 0 or times[from - 1].word <= times[seam].word)
    and (to == end or times[seam - 1].word <= times[to].word)
}

proof fn sorting_the_overlap_is_enough(
  times: [DateTime],
  before: [DateTime],
  from: Int,
  seam: Int,
  to: Int,
  end: Int,
) {
  require is_overlap(before, from, seam, to, end), times.size == before.size
  require is_ascending(before[..seam]), is_ascending(before[seam..end])
  require times[..from] == before[..from], times[to..] == before[to..]
  require is_permutation(times[from..to], before[from..to]), is_ascending(times[from..to])

  claim is_ascending(times[..end])
}
