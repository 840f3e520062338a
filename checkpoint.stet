// Lets `allocate_all` undo its requests. A request never writes a byte, so the records are all that
// has to be put back. That includes the finder, whose floors decide between stretches that tie.

part of undelete

// It has all of the spans that were in use, but only the groups and steps that have been lost
// since. So it never has to visit a vacant slot, however many the heap's past has left.
type Checkpoint {
  spans: SavedSpans,
  groups: SavedGroups,
  histories: SavedHistories,
  finder: Finder,
  requests_made: Int,
}

fn UndoHeap.checkpoint(self) -> Checkpoint {
  Checkpoint {
    spans: @spans.save(),
    groups: @groups.save(),
    histories: @histories.save(),
    finder: @finder,
    requests_made: @requests_made,
  }
}

// Saves what sacrificing a stretch would lose.
fn UndoHeap.save_victims(self, first: SpanId, size: Size, edit checkpoint: Checkpoint) {
  var victims = window.groups_in(@spans, first, size)

  // Their records are scattered, and are much quicker to read in order.
  victims.sort_by_int(group => Int(group))
  for at in 0..victims.size {
    @histories.prefetch_cuts(victims[at..])
    @histories.save_cut(victims[at], edit checkpoint.histories, edit victims)
  }

  for at, group in victims {
    @groups.prefetch_blocks(victims[at..])
    @groups.save_group(group, edit checkpoint.groups)
  }
}

fn UndoHeap.roll_back(edit self, take checkpoint: Checkpoint) {
  @spans.put_back(take checkpoint.spans)
  @groups.put_back(take checkpoint.groups)
  @histories.put_back(take checkpoint.histories)
  @finder = take checkpoint.finder
  @requests_made = checkpoint.requests_made
}
