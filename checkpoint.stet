// Lets `allocate_all` undo its requests. A request never writes a byte, so the records are all that
// has to be put back. That includes the finder, whose floors decide between stretches that tie.

part of undelete

// It has all of the spans that were in use, but only the groups and steps that have been lost
// since. So it never has to visit a vacant slot, however many the heap's past has left.
type Checkpoint {
  spans: SavedSpans,
  groups: SavedGroups,
  histories: SavedHistories,
  finder: Finder,
  requests_made: Int,
  original: ProofOnly<UndoHeap>,
}

fn UndoHeap.checkpoint(self) -> Checkpoint {
  claim never panics
  claim identical(result.original, self), result.undoes(self)

  Checkpoint {
    spans: @spans.save(),
    groups: @groups.save(),
    histories: @histories.save(),
    finder: @finder,
    requests_made: @requests_made,
    original: proof_only(self),
  }
}

// Does just what `allocate` does, but first saves whatever that will lose.
fn UndoHeap.allocate_undoably(edit self, size: Size, edit checkpoint: Checkpoint) -> Block
    fails NoRoom {
  proved require checkpoint.undoes(self)
  claim same as UndoHeap.allocate except [checkpoint]
  claim identical(checkpoint.original, old checkpoint.original), checkpoint.undoes(self)
  claim if succeeds { @has_met_request(old self, size, result) }

  proof unfold UndoHeap.allocate
  block = @request(size, (heap, victims) => heap.save_victims(victims, edit checkpoint))
  proof groups.keeps_undoing(checkpoint.groups, old @groups, @groups)
  proof histories.keeps_undoing(checkpoint.histories, old @histories, @histories)
  block
}

fn UndoHeap.save_victims(self, victims: Victims, edit checkpoint: Checkpoint) {
  claim never panics
  claim terminates
  claim identical(checkpoint.original, old checkpoint.original)
  claim if (old checkpoint).undoes(self) { checkpoint.undoes(self) }
  claim every id: GroupId {
    if victims.has(id) { checkpoint.has(self, id) }
  }

  // The chosen groups' records are scattered, and are much quicker to read in order.
  var ids = copy victims.chosen
  ids.sort_by_int(id => Int(id))
  ids.extend(victims.older)
  @histories.save_steps(ids, edit checkpoint.histories)
  @groups.save_groups(ids, edit checkpoint.groups)
}

fn UndoHeap.roll_back(edit self, take checkpoint: Checkpoint) {
  proved require checkpoint.undoes(self)
  claim never panics
  claim identical(self, old checkpoint.original)

  @spans.put_back(take checkpoint.spans)
  @groups.put_back(take checkpoint.groups)
  @histories.put_back(take checkpoint.histories)
  @finder = take checkpoint.finder
  @requests_made = checkpoint.requests_made
}
