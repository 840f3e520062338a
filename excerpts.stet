// Saves some slots of a table, so that it can be put back as it was without a copy of all of it.

import bitset { BitSet }

// `size` is how many slots the table had.
pub type Excerpt<T: Owned> { size: Size, slots: BitSet = BitSet(), entries: List<(Size, T)> = [] }

// It has no slots yet. Each has to be added before it changes.
pub fn Excerpt.new<T: Owned>(table: [T]) -> Excerpt<T> { Excerpt { size: table.size } }

// Says whether it hadn't saved this slot already, and has now.
pub inline fn Excerpt.add<T: Owned + Copy>(edit self, table: [T], slot: Size) -> ignorable Bool {
  if slot >= table.size or not @slots.add(slot) { return false }
  @entries.push((slot, table[slot]))
  true
}

pub fn Excerpt.put_back<T: Owned>(take self, edit table: List<T>) {
  table.truncate(@size)
  for (slot, item) in take @entries { table[slot] = item }
}

// Saves a table whose vacant slots all hold one value. Then any slot may change.
pub fn Excerpt.of_used<T: Owned + Copy>(table: [T], used: [Size]) -> Excerpt<T> {
  var excerpt = Excerpt(table)
  excerpt.entries.reserve(used.size)
  for at, slot in used {
    if used.get(at + 16) is some(later) { table.prefetch(later) }
    excerpt.add(table, slot)
  }

  excerpt
}

// Undoes any changes since `of_used`. `used` has the slots that are in use now, and the others hold
// `blank`.
pub fn Excerpt.put_back_used<T: Owned + Copy>(
  take self,
  edit table: List<T>,
  used: [Size],
  blank: T,
) {
  table.grow_to(@size, blank)
  for slot in used {
    if slot < @size and not @slots.has(slot) { table[slot] = blank }
  }

  @put_back(edit table)
}
