// A slot for each key in one unbroken range, which widens as keys arrive. Finding a slot is one
// subtraction and one comparison.

// A word without the bits below some field.
pub type Key = Int where 0 <= it < 1 << 40

pub type Window {
  pub readonly blank: i32,  // What a new slot holds.
  pub readonly first: Key = 0,
  pub readonly slots: List<i32> = [],
}

pub fn Window.new(blank: i32) -> Window { Window { blank } }

pub fn Window.slot(self, key: Key) -> edit i32? { @slots.get(key - @first) }

pub fn Window.all_slots(self) -> edit [i32] { @slots[..] }

// What a key's slot holds, or would hold if the range were widened to it.
pub spec fn Window.value(self, key: Int) -> Int {
  if @covers(key) { @slots[key - @first] } else { @blank }
}

pub spec fn Window.covers(self, key: Int) -> Bool { 0 <= key - @first < @slots.size }

// Widens the range to include a key, unless that takes more than `max_size` slots.
pub fn Window.try_to_cover(edit self, key: Key, max_size: Int) {
  claim @blank == old @blank, every slot in @slots { slot == @blank or (old @slots).has(slot) }
  claim every other: Int { @value(other) == (old self).value(other) }
  claim every other: Int {
    if (old self).covers(other) { @covers(other) }
  }

  if @slots.is_empty() { @first = key }
  if 0 <= key - @first < @slots.size { return }

  // Each widening copies the slots, so it adds at least a quarter.
  spare = @slots.size / 4
  first = if key < @first { max(key - spare, 0) } else { @first }
  end = if key < @first { @first + @slots.size } else { key + 1 + spare }
  if end - first > max_size { return }

  var slots = List.filled(end - first, @blank)
  slots[@first - first..][..@slots.size].copy_from(@slots)
  @slots = slots
  @first = first
}
