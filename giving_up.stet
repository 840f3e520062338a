// How freed groups become empty space, whether they're discarded or sacrificed.

part of undelete

// The order in which groups become holes decides which of two equal holes a later block gets.
type Order = older_steps_first | older_steps_last

// Destroys each group that a stretch touches, and the older steps that go with them.
fn UndoHeap.sacrifice(edit self, first: SpanId, size: Size) {
  spec slots = old @spans.slots
  spec start = old @spans.slots[first].start
  proved require size > 0, window.starts_stretch(@spans.slots, Int(first), size)
  claim @has_only_lost_groups(old self), @histories.has_only_cut(old @histories)
  claim @groups.slot_count() == (old @groups).slot_count()
  claim every id: GroupId {
    @groups.get(id)
      == if dooms(slots, old @histories, id, start, start + size) {
        none
      } else {
        (old @groups).get(id)
      }
  }

  claim @has_allocated(old self, [], [])
  claim @carries_on_from(old self)

  // So `allocate` always finds a hole afterward.
  claim has_hole(@spans.slots, size)

  @give_up(window.groups_in(@spans, first, size), :older_steps_last)
  proof history_window.dooms_the_older_steps(slots, old @histories, start, start + size)
  prove every span in @spans.slots {
    span.state is :hole or not window.overlaps(span, start, start + size)
  }

  proof empty_space_is_one_hole(self, start, size)
}

// Destroys these groups, and the older steps that go with them.
inline fn UndoHeap.give_up(edit self, chosen: [GroupId], order: Order) {
  claim @has_only_lost_groups(old self), @histories.has_only_cut(old @histories)
  claim every id: GroupId {
    @groups.get(id)
      == if (old @histories).goes_with(id, chosen) { none } else { (old @groups).get(id) }
  }

  older = @histories.cut_all(chosen)
  (first, second) = match order {
    :older_steps_first => (older[..], chosen)
    :older_steps_last => (chosen, older[..])
  }

  destroy_all(edit @spans, edit @groups, first)
  spec between = @spans
  destroy_all(edit @spans, edit @groups, second)
  proof follows_in_turn(old @spans, between, @spans)
  proof finder.keeps_tracking(@finder, old @spans, @spans)

  // The old zones' floors go now, so that no later request has to wait while they're given back.
  if @spans.shrink_zones() { @finder = Finder() }
}

// A group that has gone already is skipped. These take just the records that they change, since the
// heap's own claims don't hold between cutting a step and destroying it.
fn destroy_all(edit spans: Spans, edit groups: Groups, ids: [GroupId]) {
  proved require spans_match_groups(spans, groups)
  claim spans_match_groups(spans, groups), has_only_destroyed(old spans, old groups, spans, groups)
  claim spans.follows(old spans)
  claim every id: GroupId {
    groups.get(id) == if ids.has(id) { none } else { (old groups).get(id) }
  }

  for at, group in ids {
    prefetch.groups_and_spans(groups, spans, ids[at..])
    spec before = spans
    if groups.blocks_in(group) is not none { destroy(edit spans, edit groups, group) }
    proof follows_in_turn(old spans, before, spans)
  }
}

fn destroy(edit spans: Spans, edit groups: Groups, group: GroupId) {
  proved require spans_match_groups(spans, groups), groups.get(group) is not none
  claim spans_match_groups(spans, groups), has_only_destroyed(old spans, old groups, spans, groups)
  claim spans.follows(old spans), groups.get(group) is none
  claim every other: GroupId {
    other == group or groups.get(other) == (old groups).get(other)
  }

  blocks = groups.remove(group)
  for at, block in blocks {
    invariant spans.is_valid(), spans.follows(old spans)
    invariant releases_only(old spans.slots, spans.slots, blocks[..at])

    spans.release(block.span)
  }

  proof window.stay_linked(old spans.slots, spans.slots)
}
