// Saves a table, and puts it back, in a time that only depends on how many of its slots are in use.
// The others all hold one value, `blank`, so they needn't be saved.

pub type Excerpt<T: Owned> { size: Size, slots: List<Size>, items: List<T> }

// `used` may also have slots that are past the table's end.
internal fn Excerpt.new<T: Owned + Copy>(table: [T], used: [Size]) -> Excerpt<T> {
  slots = used.filter(slot => slot < table.size)
  items = List.filled_by(slots.size, at => {
    table.prefetch(slots.get(at + 16) else 0)
    table[slots[at]]
  })

  Excerpt { size: table.size, slots, items }
}

// `used` has the slots that are in use now.
internal fn Excerpt.put_back<T: Owned + Copy>(
  take self,
  edit table: List<T>,
  used: [Size],
  blank: T,
) {
  table.truncate(@size)
  for at, slot in used {
    table.prefetch(used.get(at + 16) else 0)
    if slot < table.size { table[slot] = blank }
  }

  table.grow_to(@size, blank)
  for at, item in take @items {
    table.prefetch(@slots.get(at + 16) else 0)
    table[@slots[at]] = item
  }
}
