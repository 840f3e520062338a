// How freed groups become empty space, whether they're discarded or sacrificed.

part of undelete

// The groups that a call has chosen to lose, and the older steps that go with them. A group may be
// in both lists.
data Victims { chosen: [GroupId], older: List<GroupId> }

// The order in which groups become holes decides which of two equal holes a later block gets.
type Order = older_steps_first | older_steps_last

inline fn UndoHeap.victims(self, chosen: [GroupId]) -> Victims {
  from chosen
  claim result.chosen == chosen, result.is_complete(@histories)

  Victims { chosen, older: @histories.older_steps(chosen) }
}

// Cuts the victims from their histories, and turns their blocks into holes.
inline fn UndoHeap.give_up(edit self, victims: Victims, order: Order) {
  proved require victims.is_complete(@histories)
  claim terminates
  claim @has_only_lost_groups(old self),
    @has_given_up(old self, victims),
    @carries_on_from(old self)

  @histories.cut_all(victims.chosen)
  (first, second) = match order {
    :older_steps_first => (victims.older[..], victims.chosen)
    :older_steps_last => (victims.chosen, victims.older[..])
  }

  destroy_all(edit @spans, edit @groups, first)
  spec between = @spans
  destroy_all(edit @spans, edit @groups, second)
  proof follows_in_turn(old @spans, between, @spans)
  proof finder.keeps_tracking(@finder, old @spans, @spans)

  // The old zones' floors go now, so that no later request has to wait while they're given back.
  if @spans.shrink_zones() { @finder = Finder() }
}

// A group that has gone already is skipped. These take just the records that they change, since the
// heap's own claims don't hold between cutting a step and destroying it.
inline fn destroy_all(edit spans: Spans, edit groups: Groups, ids: [GroupId]) {
  proved require spans_match_groups(spans, groups)
  claim spans_match_groups(spans, groups), has_only_destroyed(old spans, old groups, spans, groups)
  claim spans.follows(old spans)
  claim every id: GroupId {
    groups.get(id) == if ids.has(id) { none } else { (old groups).get(id) }
  }

  for at, group in ids {
    prefetch.groups_and_spans(groups, spans, ids[at..])
    spec before = spans
    if groups.blocks_in(group) is not none { destroy(edit spans, edit groups, group) }
    proof follows_in_turn(old spans, before, spans)
  }
}

inline fn destroy(edit spans: Spans, edit groups: Groups, group: GroupId) {
  proved require spans_match_groups(spans, groups), groups.get(group) is not none
  claim spans_match_groups(spans, groups), has_only_destroyed(old spans, old groups, spans, groups)
  claim spans.follows(old spans), groups.get(group) is none
  claim every other: GroupId {
    other == group or groups.get(other) == (old groups).get(other)
  }

  blocks = groups.remove(group)
  for at, block in blocks {
    invariant spans.is_valid(), spans.follows(old spans)
    invariant releases_only(old spans.slots, spans.slots, blocks[..at])

    spans.release(block.span)
  }

  proof window.stay_linked(old spans.slots, spans.slots)
}
