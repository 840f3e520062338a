// Keeps floors for the sizes that a heap is asked for, and picks which of them a search for a
// stretch with no step uses. The choice only affects speed, since floors for any smaller size lead
// to an equally cheap stretch.

import ./floors { Floors, is_searchable }
import ./spans { Spans }
import ./window { Stretch, is_cheapest_without_steps }

// Each set of floors costs memory, and has to catch up with every change. Past this many, the one
// that was used longest ago is dropped.
const max_entries = 16

// `waste` counts the zones that were swept because the floors were for a smaller size. A copy of
// the finder shares each set of floors until that's used.
data Entry { floors: Frozen<Floors>, waste: Int = 0, last_used: Int }

// The entries are in order of size, and were made for this edition of the heap's zones.
pub type Finder { entries: List<Entry> = [], zone_edition: Int = 0, searches: Int = 0 }

pub fn Finder.new() -> Finder { Finder {} }

// Returns the cheapest stretch of this size in the whole heap, of those that have no live block and
// no step.
internal fn Finder.cheapest_without_steps(edit self, spans: Spans, size: Size) -> Stretch? {
  require size > 0
  proved require is_searchable(spans), @tracks(spans)
  claim @tracks(spans)
  claim if result is some(stretch) { stretch.is_true_of(spans.slots, size) }
  claim is_cheapest_without_steps(result, spans.slots, 0, spans.slots[0].start, size)

  if size > spans.capacity() { return none }
  if @zone_edition != spans.zones.edition {
    @entries.clear()
    @zone_edition = spans.zones.edition
  }

  @searches += 1

  // A size borrows the floors of the nearest smaller one. It never borrows from under half its
  // size, whose zones are too narrow.
  nearest = @entries.partition_point(entry => entry.floors.size <= size) - 1
  can_borrow = @entries.get(nearest) is some(found) and 2 * found.floors.size >= size
  at = if can_borrow { nearest } else { @add_floors(spans, size, too_small: size / 2) }

  edit lender = @entries[at]
  search = lender.floors.edit_value(floors => floors.search(spans, size))
  lender.last_used = @searches
  lender.waste += max(search.zones_swept - 1, 0)

  // Once they've wasted as much work as it takes to make new ones, those are made for the size that
  // just wasted it. The next size to borrow them may be one that they suit well.
  if lender.waste > lender.floors.zone_count() and lender.floors.size < size {
    lender.waste = 0
    _ = @add_floors(spans, size, too_small: lender.floors.size)
  }

  search.best
}

// Makes floors that a size can use, for more than `too_small` bytes, and returns their position.
fn Finder.add_floors(edit self, spans: Spans, size: Size, too_small: Size) -> Size {
  require too_small < size
  proved require is_searchable(spans), every entry in @entries { entry.floors.tracks(spans) }
  claim every entry in @entries { entry.floors.tracks(spans) }

  // Floors are no use to a smaller size. If this one has just missed some, then the next may be
  // smaller still, so the new ones go halfway down.
  has_just_missed = @entries.any(entry => size < entry.floors.size <= size + size / 8)
  new_size = if has_just_missed { (too_small + size + 1) / 2 } else { size }

  if @entries.size == max_entries
      and @entries.find_min_by(entry => entry.last_used) is some(oldest) {
    _ = @entries.remove(oldest)
  }

  at = @entries.partition_point(entry => entry.floors.size < new_size)
  @entries.insert(at, Entry { floors: Frozen.of(Floors(spans, new_size)), last_used: @searches })
  at
}

// All of the floors can catch up with the heap, unless they're about to be dropped.
pub spec fn Finder.tracks(self, spans: Spans) -> Bool {
  @zone_edition < spans.zones.edition
    or (@zone_edition == spans.zones.edition
      and every entry in @entries { entry.floors.tracks(spans) })
}

// So the heap can change without telling its finder.
pub proof fn keeps_tracking(finder: Finder, before: Spans, after: Spans) {
  require finder.tracks(before), before.is_valid(), after.is_valid(), after.follows(before)
  claim finder.tracks(after)

  if finder.zone_edition == after.zones.edition {
    prove every entry in finder.entries { entry.floors.tracks(after) } by {
      floors.keeps_tracking(entry.floors, before, after)
    }
  }
}
