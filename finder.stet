// Keeps floors for the sizes that a heap is asked for, and picks which of them a search uses.
// The choice only affects speed, since floors for any smaller size lead to an equally cheap
// stretch.

import ./floors { Floors, is_searchable }
import ./spans { Spans }
import ./window { Stretch, is_best_of }

// Each set of floors costs memory, and has to catch up with every change. Past this many, the one
// that was used longest ago is dropped.
const max_entries = 16

// `waste` counts the zones that were swept because the floors were for a smaller size.
data Entry { floors: Floors, waste: Int = 0, last_used: Int = 0 }

// The entries are in order of size, and were made when the heap's zones had this limit.
pub type Finder { entries: List<Entry> = [], zone_limit: Size = 0, searches: Int = 0 }

pub fn Finder.new() -> Finder { Finder {} }

// Returns the cheapest stretch of this size in the whole heap, or none if each has a live block.
internal fn Finder.cheapest(edit self, spans: Spans, size: Size) -> Stretch? {
  require size > 0
  proved require is_searchable(spans), @tracks(spans)
  claim @tracks(spans)
  claim if result is some(stretch) { stretch.is_true_of(spans.slots, size) }
  claim is_best_of(result, spans.slots, 0, spans.slots[0].start, size)

  if size > spans.capacity() { return none }
  if @zone_limit != spans.zones.limit {
    @entries.clear()
    @zone_limit = spans.zones.limit
  }

  at = @entry_for(spans, size)
  @searches += 1
  edit entry = @entries[at]
  search = entry.floors.search(spans, size)
  entry.last_used = @searches
  entry.waste += max(search.zones_swept - 1, 0)
  search.best
}

// A size borrows the floors of the nearest smaller one, until they've wasted as much work as it
// takes to make new ones. It never borrows from under half its size, whose zones are too narrow.
fn Finder.entry_for(edit self, spans: Spans, size: Size) -> Size {
  proved require is_searchable(spans), every entry in @entries { entry.floors.tracks(spans) }
  claim every entry in @entries { entry.floors.tracks(spans) }

  var at = @entries.partition_point(entry => entry.floors.size <= size)
  if edit @entries.get(at - 1) is some(nearest) and 2 * nearest.floors.size >= size {
    if nearest.floors.size == size or nearest.waste <= nearest.floors.zone_count() { return at - 1 }
    nearest.waste = 0
  }

  if @entries.size == max_entries
      and @entries.find_min_by(entry => entry.last_used) is some(oldest) {
    _ = @entries.remove(oldest)
    if oldest < at { at -= 1 }
  }

  @entries.insert(at, Entry { floors: Floors(spans, size) })
  at
}

// All of the floors can catch up with the heap, unless they're about to be dropped.
pub spec fn Finder.tracks(self, spans: Spans) -> Bool {
  @zone_limit < spans.zones.limit
    or (@zone_limit == spans.zones.limit and every entry in @entries { entry.floors.tracks(spans) })
}

// So the heap can change without telling its finder.
pub proof fn keeps_tracking(finder: Finder, before: Spans, after: Spans) {
  require finder.tracks(before), before.is_valid(), after.is_valid(), after.follows(before)
  claim finder.tracks(after)

  if finder.zone_limit == after.zones.limit {
    prove every entry in finder.entries { entry.floors.tracks(after) } by {
      floors.keeps_tracking(entry.floors, before, after)
    }
  }
}
