// Lists the open histories side by side, so that a request can visit those and no vacant slot.

part of histories

// `places` has each history's position in `entries`, and 0 for a vacant slot.
data Roster { entries: List<Entry> = [], places: List<u32> = [] }

data Entry { history: HistoryId, bottom: Bottom = Bottom {} }

// A history's bottom is its oldest step that has bytes, if any has. A stretch that touches the
// history loses that step, so it costs at least `loss`, which counts the older steps too.
data Bottom { group: GroupId? = none, loss: Loss = Loss {} }

fn Roster.bottom_of(self, history: HistoryId) -> edit Bottom {
  @entries[@places[Int(history)]].bottom
}

inline fn Roster.add(edit self, history: HistoryId) {
  if Int(history) == @places.size { @places.push(0) }
  @places[Int(history)] = u32(@entries.size)
  @entries.push(Entry { history })
}

inline fn Roster.remove(edit self, history: HistoryId) {
  place = Int(@places[Int(history)])
  @entries.swap_remove(place)
  if @entries.get(place)?.history is some(moved) { @places[Int(moved)] = u32(place) }
  @places[Int(history)] = 0
}
