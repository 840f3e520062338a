// Lets `allocate_all` undo its requests. A request never writes a byte, so the records are all that
// has to be put back. That includes the finder, whose floors decide between stretches that tie.

part of undelete

// It has all of the spans that were in use, but only the groups and steps that have been lost
// since. So it never has to visit a vacant slot, however many the heap's past has left.
type Checkpoint {
  spans: SavedSpans,
  groups: SavedGroups,
  histories: SavedHistories,
  finder: Finder,
  requests_made: Int,
}

fn UndoHeap.checkpoint(self) -> Checkpoint {
  claim never panics
  claim result.undoes(self, self)

  Checkpoint {
    spans: @spans.save(),
    groups: @groups.save(),
    histories: @histories.save(),
    finder: @finder,
    requests_made: @requests_made,
  }
}

// Does just what `allocate` does, but first saves whatever that will lose.
fn UndoHeap.allocate_undoably(
  edit self,
  size: Size,
  edit checkpoint: Checkpoint,
  original: ProofOnly<UndoHeap>,
) -> Block fails NoRoom {
  proved require checkpoint.undoes(self, original)
  claim same as UndoHeap.allocate except [checkpoint]
  claim checkpoint.undoes(self, original)
  claim if succeeds { @has_met_request(old self, size, result) }

  proof unfold UndoHeap.allocate
  if @occupy(size) is some(block) { return block }
  stretch = @cheapest_stretch(size) else fail NoRoom { size }
  @save_victims(stretch.first, size, edit checkpoint, original)
  spec intact = self
  @sacrifice(stretch.first, size)
  proof groups.keeps_undoing(checkpoint.groups, intact.groups, @groups)
  proof histories.keeps_undoing(checkpoint.histories, intact.histories, @histories)
  proof losses_add_up(old self, intact, self, [], [])
  spec cleared = self
  block = @occupy(size) else panic("clearing a stretch leaves a hole that fits")
  proof requests_add_up(old self, cleared, self, [size], [], block)
  block
}

// Saves what sacrificing a stretch would lose.
fn UndoHeap.save_victims(
  self,
  first: SpanId,
  size: Size,
  edit checkpoint: Checkpoint,
  original: ProofOnly<UndoHeap>,
) {
  spec slots = @spans.slots
  spec start = @spans.slots[first].start
  proved require size > 0,
    window.starts_stretch(@spans.slots, Int(first), size),
    checkpoint.undoes(self, original)
  claim never panics
  claim terminates
  claim checkpoint.undoes(self, original)
  claim every id: GroupId {
    if dooms(slots, @histories, id, start, start + size) {
      checkpoint.groups.has(id) and (@histories.step(id) is none or checkpoint.histories.has(id))
    }
  }

  var victims = window.groups_in(@spans, first, size)

  // Their records are scattered, and are much quicker to read in order.
  victims.sort_by_int(group => Int(group))
  spec touched = victims
  for at in 0..victims.size {
    invariant identical(checkpoint.histories.original, original.histories),
      checkpoint.histories.undoes(@histories)
    invariant every id in touched[..at] {
      @histories.step(id) is none or checkpoint.histories.has(id)
    }

    invariant every id: GroupId {
      if checkpoint.histories.has(id) { (old checkpoint).histories.has(id) or victims.has(id) }
    }

    prefetch.steps_and_histories(@histories, victims[at..])
    @histories.save_cut(victims[at], edit checkpoint.histories, edit victims)
  }

  proof history_window.dooms_the_older_steps(slots, @histories, start, start + size)
  prove every id: GroupId {
    if touches(slots, Int(id), start, start + size) {
      touched.has(id) and @groups.get(id) is not none
    }
  }

  prove every id: GroupId {
    if dooms(slots, @histories, id, start, start + size) {
      @groups.get(id) is not none and (victims.has(id) or checkpoint.groups.has(id))
    }
  }

  for at, group in victims {
    invariant every id: GroupId {
      if (old checkpoint).groups.has(id)
          or (victims[..at].has(id) and @groups.get(id) is not none) {
        checkpoint.groups.has(id)
      }
    }

    prefetch.groups_and_blocks(@groups, victims[at..])
    @groups.save_group(group, edit checkpoint.groups)
  }
}

fn UndoHeap.roll_back(edit self, take checkpoint: Checkpoint, original: ProofOnly<UndoHeap>) {
  proved require checkpoint.undoes(self, original)
  claim never panics
  claim identical(self, original)

  @spans.put_back(take checkpoint.spans)
  @groups.put_back(take checkpoint.groups)
  @histories.put_back(take checkpoint.histories)
  @finder = take checkpoint.finder
  @requests_made = checkpoint.requests_made
}
