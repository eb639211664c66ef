// Counts and totals for a whole list of times at once. A long list is split among several cores.

part of dateword

// The split doesn't depend on the machine, so that a total of floats doesn't either.
const max_parts = 4
const min_part_size = 1 << 16

fn part_count(size: Size) -> Int { (size / min_part_size).clamp(1, max_parts) }

// A total of your own for each period, earliest first. `add` adds the item at a position in `times`
// to its period's total. The list may be split, and then `join` adds a later part's total to an
// earlier one's. Each part's starts as `empty`, so joining that mustn't change anything.
pub inline fn total_by<Total: Owned + Copy, E>(
  times: [DateTime],
  unit: Unit,
  take empty: Total,
  add: pure fn(edit Total, Size) fails E,
  join: pure fn(edit Total, Total),
) -> List<Group<Total>> fails E {
  groups = parallel.fold(
    times.size,
    part_count(times.size),
    Groups.new(unit, empty),
    (edit part, at) => add(edit part.total(times[at]), at),
    (edit all, take part) => {
      for at, start in part.starts { join(edit all.total(start), part.totals[at]) }
    },
  )

  groups.in_order()
}

// How many of the times are in each period, earliest first. A period that has none is left out.
pub fn count_by(times: [DateTime], unit: Unit) -> List<Group<Int>> {
  if min_tally_size <= times.size <= max_tally_size and tally_by(times, unit) is some(groups) {
    return groups
  }

  var counts = Groups.new(unit, 0)
  for time in times { counts.total(time) += 1 }

  counts.in_order()
}

// A tally is a Window with a count in each slot, which is quicker than finding a total through
// Groups. It doesn't repay its slots on a short list, and a count has to fit in an i32.
const min_tally_size = 256
const max_tally_size = (1 << 31) - 1

// This is enough for 50 years of hours.
const max_tally_slots = 1 << 20

// Returns none if the periods are too far apart.
fn tally_by(times: [DateTime], unit: Unit) -> List<Group<Int>>? {
  shift = shift_of(unit)
  max_slots = min(4 * times.size, max_tally_slots)
  parts = times.chunks(times.size.ceil_div(part_count(times.size))).list()
  var tallies = List<Window>()
  for found in take parallel.map(parts, part => tally(part, shift, max_slots)) {
    tallies.push(try found)
  }

  first = try tallies.map(tally => tally.first).min()
  end = try tallies.map(tally => tally.first + tally.slots.size).max()
  if end - first > max_parts * max_slots { return none }

  var groups = List<Group<Int>>()
  for key in first..end {
    count = tallies.sum(tally => Int(tally.slot(key) else 0))
    if count == 0 { continue }

    // A week's days are counted apart, and come one after another.
    start = (DateTime.from_word(key << shift) catch _ { return none }).truncate(unit)
    if edit groups.last() is some(last) and last.start == start {
      last.total += count
    } else {
      groups.push(Group { start, total: count })
    }
  }

  groups
}

// In a log, each time adds to the count that the one before did, and has to wait for it. So the
// list is read as four columns, a row at a time, which also keeps more of it on its way from
// memory.
fn tally(times: [DateTime], shift: Shift, max_slots: Size) -> Window? {
  var counts = Window(0), row: Size = 0
  height = times.size / 4
  while row < height {
    for column in 0..4 {
      if not add_one(edit counts, times[column * height + row].word >> shift, max_slots) {
        return none
      }
    }

    row = add_rows(times, row + 1, shift, counts.first, edit counts.all_slots())
  }

  for time in times[4 * height..] {
    if not add_one(edit counts, time.word >> shift, max_slots) { return none }
  }

  counts
}

// Counts rows until one has a time with no slot, and returns that row.
fn add_rows(times: [DateTime], from: Size, shift: Shift, first: Key, edit counts: [i32]) -> Size {
  height = times.size / 4
  for row in from..height {
    var slots = [0; 4]
    for column in 0..4 {
      slots[column] = (times[column * height + row].word >> shift) - first
      if not (0 <= slots[column] < counts.size) { return row }
    }

    for slot in slots { counts[slot] += 1 }
  }

  height
}

// Returns false if there's no room for the key.
fn add_one(edit counts: Window, key: Key, max_slots: Size) -> Bool {
  counts.try_to_cover(key, max_slots)
  edit count = counts.slot(key) else return false
  count += 1
  true
}
