// Counts a whole list of times at once. A long list is split among several cores.

part of dateword

// How many of the times are in each period, earliest first. A period that has none is left out.
pub fn count_by(times: [DateTime], unit: Unit) -> List<Group<Int>> {
  claim are_counts_of(result, times, Kind.of(unit))

  count_by_kind(times, Kind.of(unit))
}

// The same, for any kind of period.
pub fn count_by_kind(times: [DateTime], kind: Kind) -> List<Group<Int>> {
  claim are_counts_of(result, times, kind)

  if times.size >= min_tally_size and tally_by(times, kind) is some(groups) { return groups }

  var counts = Groups.by_kind(kind, 0)
  for at, time in times {
    invariant every earlier in times[..at] { counts.starts.has(period_start(earlier, kind)) }
    invariant every n, start in counts.starts {
      0 < counts.totals[n] == times_in_period(times[..at], kind, start)
    }

    proof starts_differ(counts.index, counts.starts, kind)
    counts.total(time) += 1
  }

  counts.in_order()
}

// Whether there's one group for each period that has a time, in order, with its number of times.
spec fn are_counts_of(groups: [Group<Int>], times: [DateTime], kind: Kind) -> Bool {
  are_in_order(groups)
    and (every time in times {
      any group in groups { group.start == period_start(time, kind) }
    })
    and every group in groups { 0 < group.total == times_in_period(times, kind, group.start) }
}

spec fn times_in_period(times: [DateTime], kind: Kind, start: DateTime) -> Int {
  times.count(time => period_start(time, kind) == start)
}

pub proof fn no_time_is_lost_or_counted_twice(times: [DateTime], kind: Kind) {
  claim count_by_kind(times, kind).sum(group => group.total) == times.size

  spec groups = count_by_kind(times, kind)
  counts_add_up(groups, times, kind)
}

// A tally is a Window with a count in each slot, which is quicker than finding a total through
// Groups. It doesn't repay its slots on a short list, and a count has to fit in an i32.
const min_tally_size = 256
const max_tally_size = (1 << 31) - 1

// This is enough for 50 years of hours.
const max_tally_slots = 1 << 20

// Returns none if the periods are too far apart.
fn tally_by(times: [DateTime], kind: Kind) -> List<Group<Int>>? {
  claim if result is some(groups) { are_counts_of(groups, times, kind) }

  shift = kind.shift()
  max_slots = min(4 * times.size, max_tally_slots)
  bounds = part_bounds(times.size)
  found = parallel.filled_by(
    bounds.size - 1,
    n => tally(times[bounds[n]..bounds[n + 1]], shift, max_slots),
  )

  var first: Size = 1 << 40, end = 0
  for n, part in found {
    invariant every done in found[..n] {
      done is some(tally) and first <= tally.first and tally.first + tally.slots.size <= end
    }

    counts = try part
    (first, end) = (min(first, counts.first), max(end, counts.first + counts.slots.size))
  }

  if end - first > max_parts * max_slots { return none }

  prove every key: Int { total_at(found, key) == times_with_key(times, shift, key) } by {
    parts_add_up(found, times, bounds, shift, key)
  }

  prove every time in times { first <= time.word >> shift < end } by {
    a_time_is_in_a_tally(found, times, shift, time, first, end)
  }

  groups_in(found, first, end, kind, proof_only(times))
}

// The groups for the keys from `first` up to `end`, which the tallies have counted in `times`.
inline fn groups_in(
  tallies: [Window?],
  first: Size,
  end: Int,
  kind: Kind,
  times: ProofOnly<[DateTime]>,
) -> List<Group<Int>>? {
  proved require tallies.size <= max_parts, times.size <= 1 << 56, end <= 1 << 57
  proved require every key: Int {
    total_at(tallies, key) == times_with_key(times, kind.shift(), key)
  }

  proved require every time in times { first <= time.word >> kind.shift() < end }

  claim if result is some(groups) { are_counts_of(groups, times, kind) }

  shift = kind.shift()
  var groups = List<Group<Int>>()
  for key in first..end {
    invariant are_counts_of(groups, times_below(times, shift, key), kind)

    count = count_at(tallies, key)
    if count <= 0 {
      proof an_empty_key_adds_nothing(times, shift, key)
      continue
    }

    // A period's keys, such as a week's days, are counted apart, and come one after another.
    time = try time_of(key, shift)
    start = kind.truncate(time)
    spec before = groups
    if edit groups.last() is some(last) and last.start == start {
      last.total += count
    } else {
      groups.push(Group { start, total: count })
    }

    proof a_key_adds_its_count(groups, before, times, kind, time)
  }

  groups
}

inline fn count_at(tallies: [Window?], key: Size) -> Int {
  proved require tallies.size <= max_parts

  claim result <= max_parts << 31, result == total_at(tallies, key)

  var count = 0
  for found in tallies {
    if found is some(tally) { count += tally.slots.get(key - tally.first) else 0 }
  }

  count
}

fn time_of(key: Int, shift: Shift) -> DateTime? {
  claim if result is some(time) { time.word >> shift == key }

  DateTime.from_word(try key.checked_mul(1 << shift)) catch _ { return none }
}

// In a log, each time adds to the count that the one before did, and has to wait for it. So the
// list is read as four columns, a row at a time, which also keeps more of it on its way from
// memory.
fn tally(times: [DateTime], shift: Shift, max_slots: Size) -> Window? {
  claim if result is some(counts) { is_tally_of(counts, times, shift) }

  if times.size > max_tally_size { return none }

  var counts = Window(0), row: Size = 0
  height = times.size / 4
  while row < height {
    // The tally has counted the rows so far, and no others.
    invariant every key: Int { counts.value(key) == in_columns(times, shift, key, 4 * row) }
    decreases height - row

    for column in 0..4 {
      invariant counts.blank == 0, are_at_most(counts.slots, 4 * row + column)
      invariant every key: Int {
        counts.value(key) == in_columns(times, shift, key, 4 * row + column)
      }

      if not add_one(edit counts, times[column * height + row].word >> shift, max_slots) {
        return none
      }
    }

    row += 1 + add_rows(times, row + 1, shift, counts.first, edit counts.all_slots())
  }

  prove every key: Int {
    counts.value(key) == times_with_key(times[..4 * height], shift, key)
  } by {
    columns_cover_the_list(times, shift, key)
  }

  for at, time in times[4 * height..] {
    invariant every key: Int {
      counts.value(key) == times_with_key(times[..4 * height + at], shift, key)
    }

    if not add_one(edit counts, time.word >> shift, max_slots) { return none }
  }

  counts
}

// Counts rows until one has a time with no slot, and returns how many rows it counted.
fn add_rows(times: [DateTime], from: Size, shift: Shift, first: Key, edit counts: [i32]) -> Size {
  proved require times.size <= max_tally_size, from <= times.size / 4, are_at_most(counts, 4 * from)
  proved require has_counted(counts, first, times, shift, 4 * from)

  claim has_counted(counts, first, times, shift, 4 * (from + result))
  claim from + result <= times.size / 4, are_at_most(counts, 4 * (from + result))

  height = times.size / 4
  for row in from..height {
    var slots = [0; 4]
    for column in 0..4 {
      slots[column] = (times[column * height + row].word >> shift) - first
      if not (0 <= slots[column] < counts.size) { return row - from }
    }

    for column, slot in slots {
      invariant are_at_most(counts, 4 * row + column)
      invariant has_counted(counts, first, times, shift, 4 * row + column)

      counts[slot] += 1
    }
  }

  height - from
}

// Returns false if there's no room for the key.
inline fn add_one(edit counts: Window, key: Key, max_slots: Size) -> Bool {
  proved require counts.blank == 0, are_at_most(counts.slots, max_tally_size - 1)

  claim counts.blank == old counts.blank
  claim if result {
    every other: Int {
      counts.value(other) == (old counts).value(other) + Int(other == key)
    }
  }

  counts.try_to_cover(key, max_slots)
  edit count = counts.slot(key) else return false
  count += 1
  true
}

spec fn are_at_most(counts: [i32], limit: Int) -> Bool {
  every count in counts { count <= limit }
}
