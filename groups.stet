// Totals by period, for times that come in any order.

part of dateword

import hint

pub data Group<Total> { start: DateTime, total: Total }

// Keeps one total for each period that it has seen. A total can be a count, a sum or a record.
//
//     var sales = Groups.new(:week, 0)
//     for order in orders { sales.total(order.placed) += order.cents }
//     for week in sales.in_order() { … }
//
// Memory grows with the number of periods, and not with the number of values.
//
// A time's high bits are its key, and the key's low bits pick a slot in `cache`. Nearby periods
// never share a slot, so most values take a shift, a mask and a comparison, with no hashing. A
// week's key is the day, so its Monday is only worked out on a miss. `positions` answers the
// misses.
pub type Groups<Total: Owned + Copy> {
  unit: Unit,
  shift: Shift,
  empty: Total,
  groups: List<Group<Total>>,
  positions: Map<DateTime, Size>,
  cache: List<Slot>,
  misses: Size,  // Since the cache last grew.
} where cache.size.is_power_of_two()
  claim every slot in @cache { slot.key == no_key or slot.position < @groups.size }
  claim every _, position in @positions { position < @groups.size }

data Slot { key: Int, position: Size }

const no_key = -1
const vacant = Slot { key: no_key, position: 0 }

// The largest cache takes 4 MiB, and spans 512 years of days or 16 years of hours. Past that a
// lookup is slower, but still right.
const min_cache_size = 1 << 6
const max_cache_size = 1 << 18

// Each period's total starts as a copy of `empty`.
pub fn Groups.new(unit: Unit, take empty: Total) -> Groups<Total> {
  cache = List.filled(min_cache_size, vacant)
  Groups { unit, shift: shift_of(unit), empty, groups: [], positions: Map(), cache, misses: 0 }
}

// The total for the period that `time` is in, to change in place. A new period is added.
pub fn Groups.total(edit self, time: DateTime) -> edit Total {
  position = @position(time)
  @groups[position].total
}

// The periods that have been seen, earliest first.
pub fn Groups.in_order(self) -> List<Group<Total>> {
  var groups = copy @groups
  groups.sort_by_int(group => group.start.word)
  groups
}

// How many of the times are in each period, earliest first. A period that has none is left out.
pub fn count_by(times: [DateTime], unit: Unit) -> List<Group<Int>> {
  var counts = Groups.new(unit, 0)
  for at, time in times {
    invariant counts.empty == 0, every group in counts.groups { 0 <= group.total <= at }

    counts.total(time) += 1
  }

  counts.in_order()
}

inline fn Groups.position(edit self, time: DateTime) -> Size {
  claim result < @groups.size, @at_most_added_to(old self)

  key = time.word >> @shift
  slot = @cache[key & (@cache.size - 1)]
  position = if slot.key == key { slot.position } else { @look_up(time) }

  // This is proved, and spelled out so that the index in `total` is known to be safe in any caller.
  if position >= @groups.size { never }
  position
}

fn Groups.look_up(edit self, time: DateTime) -> Size {
  claim result < @groups.size, @at_most_added_to(old self)

  hint.no_inline()
  start = time.truncate(@unit)
  position = @positions.get_or_insert(start, @groups.size)
  if position == @groups.size { @groups.push(Group { start, total: @empty }) }

  // Waiting for a miss per slot makes the misses pay for refilling the larger cache.
  if @misses < @cache.size {
    @misses += 1
  } else if @cache.size < max_cache_size {
    @cache = List.filled(2 * @cache.size, vacant)
    @misses = 0
  }

  key = time.word >> @shift
  @cache[key & (@cache.size - 1)] = Slot { key, position }
  position
}

// Whether the totals are as they were, apart from any new ones, which are empty.
spec fn Groups.at_most_added_to(self, before: Groups<Total>) -> Bool {
  identical(@empty, before.empty)
    and @groups.size >= before.groups.size
    and every at, group in @groups {
      identical(group.total, if at < before.groups.size { before.groups[at].total } else { @empty })
    }
}
