// Saves some slots of a table, so that it can be put back as it was without a copy of all of it.

import bitset { BitSet }
import ./prefetch

// `size` is how many slots the table had.
pub type Excerpt<T: Owned> {
  size: Size,
  slots: BitSet = BitSet(),
  entries: List<(Size, T)> = [],
  pub readonly original: ProofOnly<List<T>>,
}
  claim @size == @original.size
  claim every slot: Int {
    if @slots.has(slot) {
      any entry in @entries { entry.0 == slot }
    }
  }

pub spec fn Excerpt.has(self, slot: Int) -> Bool { @slots.has(slot) }

// It has what each of its slots held, since none was added after it had changed.
spec fn Excerpt.is_faithful(self) -> Bool {
  every entry in @entries { entry.0 < @size and identical(entry.1, @original[entry.0]) }
}

// It has each slot of the table that has changed.
pub spec fn Excerpt.undoes(self, table: [T]) -> Bool {
  @is_faithful()
    and table.size == @size
    and every slot, item in table { @has(slot) or identical(item, @original[slot]) }
}

// It has each slot that wasn't blank.
pub spec fn Excerpt.is_complete(self, blank: T) -> Bool {
  @is_faithful() and every slot, item in @original { @has(slot) or identical(item, blank) }
}

// It has no slots yet. Each has to be added before it changes.
pub fn Excerpt.new<T: Owned>(table: [T]) -> Excerpt<T> {
  claim identical(result.original, table), every slot: Int { not result.has(slot) }
  claim result.undoes(table)

  Excerpt { size: table.size, original: proof_only(table) }
}

// Says whether it hadn't saved this slot already, and has now.
internal inline fn Excerpt.add<T: Owned + Copy>(
  edit self,
  table: [T],
  slot: Size,
) -> ignorable Bool {
  claim never panics
  claim if (old self).undoes(table) { @undoes(table) }
  claim identical(@original, old @original),
    result == (slot < table.size and not (old self).has(slot))
  claim every other: Int {
    @has(other) == ((old self).has(other) or (result and other == slot))
  }

  if slot >= table.size or not @slots.add(slot) { return false }
  @entries.push((slot, table[slot]))
  true
}

internal fn Excerpt.put_back<T: Owned>(take self, edit table: List<T>) {
  proved require @undoes(table)
  claim never panics
  claim identical(table, old @original)

  for at, (slot, item) in take @entries {
    invariant every other, now in table {
      identical(now, old @original[other])
        or any later in at..old @entries.size { old @entries[later].0 == other }
    }

    table[slot] = item
  }
}

// Saves a table whose vacant slots all hold one value. Then any slot may change.
pub fn Excerpt.of_used<T: Owned + Copy>(table: [T], used: [Size]) -> Excerpt<T> {
  claim never panics
  claim identical(result.original, table),
    result.undoes(table),
    every slot in used { slot >= table.size or result.has(slot) }

  var excerpt = Excerpt(table)
  excerpt.entries.reserve(used.size)
  for at, slot in used {
    prefetch.slots(table, used[at..])
    excerpt.add(table, slot)
  }

  excerpt
}

// Undoes any changes since `of_used`. `used` has the slots that are in use now, and the others hold
// `blank`.
internal fn Excerpt.put_back_used<T: Owned + Copy>(
  take self,
  edit table: List<T>,
  used: [Size],
  blank: T,
) {
  proved require @is_complete(blank),
    every slot, item in table { used.has(slot) or identical(item, blank) }
  claim never panics
  claim identical(table, old @original)

  table.truncate(@size)
  table.grow_to(@size, blank)
  for at, slot in used {
    invariant every other, item in table {
      @has(other) or identical(item, blank) or used[at..].has(other)
    }

    if slot < @size and not @slots.has(slot) { table[slot] = blank }
  }

  @put_back(edit table)
}
