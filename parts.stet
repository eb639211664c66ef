// Splits a long list of times into parts, so that several cores can count or total it.

// The split doesn't depend on the machine, so that a total of floats doesn't either.
pub const max_parts = 4
const min_part_size = 1 << 16

// Where each part begins, and then where the last one ends. These are the parts that
// `parallel.fold` would make, but a proof can't follow a fold. It has to be inline, or `stet add`
// can't prove the guards of totals.stet, which slow/as_a_dependency.sh would show.
pub inline fn part_bounds(size: Size) -> List<Int> {
  claim are_part_bounds(result, size), result.size <= max_parts + 1

  count = (size / min_part_size).clamp(1, max_parts)
  List.filled_by(count + 1, n => min(n * size.ceil_div(count), size))
}

// Whether these cut a list of this size into one or more parts, with nothing left over.
pub spec fn are_part_bounds(bounds: [Int], size: Int) -> Bool {
  bounds.size >= 2
    and bounds[0] == 0
    and bounds[bounds.size - 1] == size
    and every n in 0..bounds.size - 1 { 0 <= bounds[n] <= bounds[n + 1] <= size }
}
