// How a heap's spans and groups agree between calls, and the lemmas that follow from it.

part of undelete

spec fn is_in_group(slots: [Span], id: SpanId, group: GroupId) -> Bool {
  slots.get(Int(id)) is some(span) and span.state is :freed(freed) and freed.group == group
}

spec fn lists(blocks: [Block], slot: Int) -> Bool {
  any block in blocks { Int(block.span) == slot }
}

// Each group lists the spans that are marked as its own, once each, and no others.
spec fn are_grouped(slots: [Span], groups: Groups) -> Bool {
  (every id: GroupId {
    if groups.get(id) is some(group) {
      (every block in group.blocks { is_in_group(slots, block.span, id) })
        and every j in 0..group.blocks.size {
          every i in 0..j { group.blocks[i].span != group.blocks[j].span }
        }
    }
  })
    and every slot, span in slots {
      if span.state is :freed(freed) {
        groups.get(freed.group) is some(group)
          and lists(group.blocks, slot)
          and freed.value == group.value
          and freed.serial == group.serial
      }
    }
}

// No serial number is ahead of its count.
spec fn are_numbered(slots: [Span], groups: Groups, requests_made: Int, groups_freed: Int) -> Bool {
  slots.size > 0
    and requests_made >= 0
    and groups_freed >= 0
    and (every span in slots[1..] {
      if span.state is :live(serial) { 0 < serial <= requests_made }
    })
    and every id: GroupId {
      if groups.get(id) is some(group) {
        group.serial <= groups_freed
          and every block in group.blocks { block.serial <= requests_made }
      }
    }
}

// No group lists a block of another heap.
spec fn are_own(groups: Groups, heap_id: Int) -> Bool {
  every id: GroupId {
    if groups.get(id) is some(group) {
      every block in group.blocks { block.heap_id == heap_id }
    }
  }
}

// Each step is a group that's still there.
spec fn are_steps_of(histories: Histories, groups: Groups) -> Bool {
  every id: GroupId {
    if histories.step(id) is some(step) {
      groups.get(id) is some(group) and group.serial == step.serial and group.value == step.value
    }
  }
}

// A freed span says whether it's in a step, and a step says so if it has bytes.
spec fn are_flagged(slots: [Span], histories: Histories) -> Bool {
  every span in slots {
    if span.state is :freed(freed) {
      if histories.step(freed.group) is some(step) {
        freed.is_step and (step.has_bytes or span.size == 0)
      } else {
        not freed.is_step
      }
    }
  }
}

// The user's words and the histories' put steps in the same order.
proof fn steps_agree(heap: UndoHeap) {
  claim every ticket: Ticket {
    every other: Ticket {
      heap.is_older_step(ticket, other)
        == (heap.keeps(ticket)
          and heap.keeps(other)
          and heap.histories.is_older(ticket.group, other.group))
    }
  }

  claim every group: GroupId {
    every other: GroupId {
      if heap.histories.is_older(group, other) {
        heap.is_older_step(heap.latest_ticket(Int(group)), heap.latest_ticket(Int(other)))
      }
    }
  }
}

spec fn changes_only_states(before: [Span], after: [Span], blocks: [Block]) -> Bool {
  after.size == before.size and every slot, span in after {
    span.start == before[slot].start
      and span.size == before[slot].size
      and (span.state == before[slot].state or lists(blocks, slot))
  }
}

spec fn releases_only(before: [Span], after: [Span], blocks: [Block]) -> Bool {
  before.size <= after.size and every slot, now in after {
    if before.get(slot) is some(was) and was.state is not :hole and not lists(blocks, slot) {
      now.start == was.start and now.size == was.size and now.state == was.state
    } else {
      now.state is :hole
    }
  }
}

// The freed spans are just the groups' blocks, and each is linked to its fellows.
spec fn spans_match_groups(spans: Spans, groups: Groups) -> Bool {
  spans.is_valid() and are_grouped(spans.slots, groups) and are_linked(spans.slots)
}

// Some groups have become empty space, and no other group or block has changed.
spec fn has_only_destroyed(
  old_spans: Spans,
  old_groups: Groups,
  spans: Spans,
  groups: Groups,
) -> Bool {
  groups.slot_count() == old_groups.slot_count()
    and (every id: GroupId {
      groups.get(id) is none or groups.get(id) == old_groups.get(id)
    })
    and old_spans.slots.size <= spans.slots.size
    and every slot, now in spans.slots {
      if old_spans.slots.get(slot) is some(was)
          and (was.state is :live(_)
            or (was.state is :freed(freed) and groups.get(freed.group) is not none)) {
        now.start == was.start and now.size == was.size and now.state == was.state
      } else {
        now.state is :hole
      }
    }
}

spec fn Victims.has(self, id: GroupId) -> Bool { @chosen.has(id) or @older.has(id) }

// It has each step that's older than a chosen one, and no other.
spec fn Victims.is_complete(self, histories: Histories) -> Bool {
  every id: GroupId { @older.has(id) == histories.is_under_any(id, @chosen) }
}

// The victims' groups and steps have gone, and no other has changed.
spec fn UndoHeap.has_given_up(self, before: UndoHeap, victims: Victims) -> Bool {
  @groups.slot_count() == before.groups.slot_count()
    and @histories.has_only_cut(before.histories)
    and (every id: GroupId {
      @groups.get(id) == if victims.has(id) { none } else { before.groups.get(id) }
    })
    and every id: GroupId {
      @histories.step(id) == if victims.has(id) { none } else { before.histories.step(id) }
    }
}

// Nor has anything else in the heap.
spec fn UndoHeap.has_only_lost_groups(self, before: UndoHeap) -> Bool {
  @id == before.id
    and @memory == before.memory
    and @requests_made == before.requests_made
    and @groups_freed == before.groups_freed
    and has_only_destroyed(before.spans, before.groups, @spans, @groups)
    and every id: GroupId {
      @groups.get(id) is none or @histories.step(id) == before.histories.step(id)
    }
}

// Returns the handle of the block in a slot.
spec fn UndoHeap.block_in(self, slot: Int) -> Block {
  opaque

  require 0 < slot < @spans.slots.size, @spans.slots[slot].state is not :hole
  claim Int(result.span) == slot, @holds(result)
  claim @is_live(result) == (@spans.slots[slot].state is :live(_))

  match @spans.slots[slot].state {
    :hole => never
    :live(serial) => Block { heap_id: @id, span: SpanId(slot), serial }
    :freed(freed) => {
      group = @groups.get(freed.group) else never
      group.blocks.first_where(block => Int(block.span) == slot) else never
    }
  }
}

// Holes are never neighbors, so an empty run of bytes lies within the hole that it starts in.
proof fn empty_space_is_one_hole(heap: UndoHeap, start: Size, size: Size) {
  require size > 0, heap.is_empty(Extent { start, size })
  claim has_hole(heap.spans.slots, size)

  slots = heap.spans.slots
  first = span_at(slots, start)
  if slots[first].state is not :hole { prove heap.holds(heap.block_in(first)) }
  next = Int(slots[first].next)
  if next != 0 { prove heap.holds(heap.block_in(next)) }
}

spec fn end_of(slots: [Span], block: Block) -> Int {
  if slots.get(Int(block.span)) is some(span) { span.start + span.size } else { 0 }
}

// The blocks are in order of address, and no span is listed twice.
spec fn are_in_order(slots: [Span], members: [Block]) -> Bool {
  every j in 0..members.size {
    every i in 0..j {
      members[i].span != members[j].span and end_of(slots, members[i]) <= end_of(slots, members[j])
    }
  }
}

spec fn end_before(slots: [Span], members: [Block], at: Int) -> Int {
  if members.get(at - 1) is some(previous) { end_of(slots, previous) } else { 0 }
}

spec fn start_after(slots: [Span], members: [Block], at: Int) -> Int {
  slot = if members.get(at + 1) is some(next) { Int(next.span) } else { 0 }
  slots.get(slot)?.start else 0
}

// A member of a group has been marked as freed, with links to the members on each side of it.
spec fn is_marked(
  slots: [Span],
  members: [Block],
  at: Int,
  group: GroupId,
  serial: Int,
  value: Int,
) -> Bool {
  members.get(at) is some(member)
    and slots.get(Int(member.span)) is some(span)
    and span.state is :freed(freed)
    and freed.group == group
    and freed.serial == serial
    and freed.value == value
    and freed.previous_member_end == end_before(slots, members, at)
    and freed.next_member_start == start_after(slots, members, at)
}

// The members are in order of address, so those on each side of one are its nearest.
proof fn members_are_linked(
  before: [Span],
  after: [Span],
  members: [Block],
  group: GroupId,
  serial: Int,
  value: Int,
) {
  require are_linked(before),
    is_ring(after),
    are_apart(after),
    changes_only_states(before, after, members),
    serial > 0
  require every span in before { not window.is_member(span, Int(group)) }
  require every member in members { before.get(Int(member.span))?.state is some(:live(_)) }
  require every at in 0..members.size { is_marked(after, members, at, group, serial, value) }
  require are_in_order(before, members)

  claim are_linked(after)

  prove every member in members {
    span = after[Int(member.span)]
    if span.size > 0 and span.state is :freed(freed) {
      window.is_linked(after, span.start, span.start + span.size, freed)
    }
  }

  window.stay_linked(before, after)
}

proof fn holes_are_not_missed(heap: UndoHeap, size: Size) {
  claim every start: Size {
    if size > 0 and heap.is_empty(Extent { start, size }) { has_hole(heap.spans.slots, size) }
  } by {
    empty_space_is_one_hole(heap, start, size)
  }
}

// The user's words and the window's say the same of any bytes.
proof fn agrees_with_spans(heap: UndoHeap, extent: Extent) {
  spec slots = heap.spans.slots
  spec end = extent.start + extent.size

  require heap.contains(extent)

  claim heap.is_available(extent) == is_clear(slots, extent.start, end)
  claim every ticket: Ticket {
    heap.would_lose(ticket, extent)
      == (heap.keeps(ticket) and dooms(slots, heap.histories, ticket.group, extent.start, end))
  }

  steps_agree(heap)
  history_window.dooms_the_older_steps(slots, heap.histories, extent.start, end)
  prove every ticket: Ticket {
    heap.is_in_the_way(ticket, extent)
      == (heap.keeps(ticket) and touches(slots, Int(ticket.group), extent.start, end))
  }

  prove every slot, span in slots {
    if span.state is :live(_) and window.overlaps(span, extent.start, end) {
      not heap.is_available(extent)
    }
  } by {
    prove heap.is_live(heap.block_in(slot))
  }
}

proof fn loss_is_cost(heap: UndoHeap, extent: Extent) {
  spec slots = heap.spans.slots
  spec end = extent.start + extent.size

  require heap.contains(extent)

  claim heap.loss_at(extent) == full_cost(slots, heap.histories, extent.start, end)

  agrees_with_spans(heap, extent)
  prove every group in all_groups() {
    ticket = heap.latest_ticket(group)
    is_lost = heap.would_lose(ticket, extent)
    full_share(slots, heap.histories, :value, group, extent.start, end)
        == (if is_lost { heap.value_of(ticket) } else { 0 })
      and full_share(slots, heap.histories, :groups, group, extent.start, end)
        == (if is_lost { 1 } else { 0 })
      and full_share(slots, heap.histories, :serials, group, extent.start, end)
        == (if is_lost { ticket.serial } else { 0 })
  }

  lost = all_groups()
    .map(group => heap.latest_ticket(group))
    .filter(ticket => heap.would_lose(ticket, extent))
  prove lost.sum(ticket => heap.value_of(ticket))
    == full_total(slots, heap.histories, :value, extent.start, end)
  prove lost.size == full_total(slots, heap.histories, :groups, extent.start, end)
  prove lost.sum(ticket => ticket.serial)
    == full_total(slots, heap.histories, :serials, extent.start, end)
}

spec fn UndoHeap.is_in_holes(self, extent: Extent) -> Bool {
  @contains(extent) and every span in @spans.slots {
    span.state is :hole or not window.overlaps(span, extent.start, extent.start + extent.size)
  }
}

// A block that's put in a hole loses nothing, which can't be beaten.
proof fn hole_is_free(heap: UndoHeap, hole: Extent) {
  require heap.is_in_holes(hole)

  claim heap.is_available(hole), every ticket: Ticket { not heap.would_lose(ticket, hole) }
  claim every start: Size {
    other = Extent { start, size: hole.size }
    if heap.is_available(other) { heap.loss_at(hole) <= heap.loss_at(other) }
  } by {
    loss_is_cost(heap, hole)
    history_window.no_bytes_cost_nothing(
      heap.spans.slots,
      heap.histories,
      hole.start,
      hole.start + hole.size,
    )
  }

  agrees_with_spans(heap, hole)
}

// The floors know nothing of histories, and needn't for a stretch with no step.
proof fn stretches_without_steps_cost_the_same(heap: UndoHeap, size: Size) {
  spec slots = heap.spans.slots

  claim every span in slots {
    if has_no_step(slots, span.start, span.start + size) {
      full_cost(slots, heap.histories, span.start, span.start + size)
        == cost(slots, span.start, span.start + size)
    }
  } by {
    history_window.no_steps_add_nothing(slots, heap.histories, span.start, span.start + size)
  }
}

proof fn other_stretches_cost_a_step(heap: UndoHeap, size: Size) {
  spec slots = heap.spans.slots

  claim every span in slots {
    has_no_step(slots, span.start, span.start + size) or any group: GroupId {
      heap.histories.step(group) is some(step)
        and step.has_bytes
        and heap.histories.cost_of(group)
          <= full_cost(slots, heap.histories, span.start, span.start + size)
    }
  } by {
    prove every other in slots {
      if other.state is :freed(freed)
          and freed.is_step
          and window.overlaps(other, span.start, span.start + size) {
        heap.histories.cost_of(freed.group)
          <= full_cost(slots, heap.histories, span.start, span.start + size)
      }
    } by {
      if other.state is :freed(freed) {
        history_window.step_is_a_floor(
          slots,
          heap.histories,
          freed.group,
          span.start,
          span.start + size,
        )
      }
    }
  }
}

proof fn block_costs_its_step(heap: UndoHeap, group: GroupId, id: SpanId, size: Size) {
  spec slots = heap.spans.slots

  require heap.histories.step(group) is not none,
    is_in_group(slots, id, group),
    0 < size <= slots[id].size

  spec start = slots[id].start
  claim window.starts_stretch(slots, Int(id), size)
  claim full_cost(slots, heap.histories, start, start + size) == heap.histories.cost_of(group)

  history_window.step_is_a_floor(slots, heap.histories, group, start, start + size)
}

// A search only tries where spans start, but moving a block back to there never costs more.
proof fn beats_every_address(heap: UndoHeap, found: Stretch?, size: Size) {
  spec slots = heap.spans.slots

  require size > 0, is_cheapest_of_all(found, slots, heap.histories, slots[0].start, size)

  claim every start: Size {
    if heap.is_available(Extent { start, size }) {
      found is some(stretch)
        and heap.loss_at(Extent { start: slots[Int(stretch.first)].start, size })
          <= heap.loss_at(Extent { start, size })
    }
  } by {
    agrees_with_spans(heap, Extent { start, size })
    loss_is_cost(heap, Extent { start, size })
    first = span_at(slots, start)

    history_window.covering_costs_no_less(
      slots,
      heap.histories,
      slots[first].start,
      slots[first].start + size,
      start,
      start + size,
    )
  }
}

// Once the cheapest stretch is cleared, the block may go in any hole that this has made. That hole
// would have lost all of the same groups, or else it would have been cheaper.
proof fn loses_the_same(heap: UndoHeap, cheapest: Extent, used: Extent) {
  spec slots = heap.spans.slots

  require heap.contains(cheapest), heap.contains(used), used.size == cheapest.size
  require every start: Size {
    if heap.is_available(Extent { start, size: used.size }) {
      heap.loss_at(cheapest) <= heap.loss_at(Extent { start, size: used.size })
    }
  }

  require every span in slots {
    if window.overlaps(span, used.start, used.start + used.size) {
      span.state is :hole
        or (span.state is :freed(freed)
          and dooms(
            slots,
            heap.histories,
            freed.group,
            cheapest.start,
            cheapest.start + cheapest.size,
          ))
    }
  }

  claim heap.is_available(used), heap.loss_at(used) == heap.loss_at(cheapest)
  claim every ticket: Ticket {
    heap.would_lose(ticket, used)
      == (heap.keeps(ticket)
        and dooms(
          slots,
          heap.histories,
          ticket.group,
          cheapest.start,
          cheapest.start + cheapest.size,
        ))
  }

  agrees_with_spans(heap, used)
  loss_is_cost(heap, used)
  loss_is_cost(heap, cheapest)
  history_window.fewer_groups_cost_less(
    slots,
    heap.histories,
    used.start,
    used.start + used.size,
    cheapest.start,
    cheapest.start + cheapest.size,
  )
}

// A loss has the value of each group that would be lost, and has it only once.
pub proof fn counts_once(heap: UndoHeap, extent: Extent, ticket: Ticket) {
  require heap.contains(extent)
  claim if heap.would_lose(ticket, extent) { heap.value_of(ticket) <= heap.loss_at(extent).0 }
  claim if every other: Ticket { other == ticket or not heap.would_lose(other, extent) } {
    heap.loss_at(extent).0 <= heap.value_of(ticket)
  }

  slots = heap.spans.slots
  end = extent.start + extent.size
  own = Int(ticket.group)
  worth = if heap.would_lose(ticket, extent) { heap.value_of(ticket) } else { 0 }
  loss_is_cost(heap, extent)
  agrees_with_spans(heap, extent)
  sum_differs_at(all_groups(), own, group => if group == own { worth } else { 0 }, _ => 0)
  sum_le(
    all_groups(),
    group => if group == own { worth } else { 0 },
    group => full_share(slots, heap.histories, :value, group, extent.start, end),
  )
  if every other: Ticket { other == ticket or not heap.would_lose(other, extent) } {
    prove every group in all_groups() {
      heap.would_lose(heap.latest_ticket(group), extent)
        == dooms(slots, heap.histories, GroupId(group), extent.start, end)
    }

    sum_le(
      all_groups(),
      group => full_share(slots, heap.histories, :value, group, extent.start, end),
      group => if group == own { worth } else { 0 },
    )
  }
}

pub proof fn has_an_owner(heap: UndoHeap, block: Block) {
  claim if heap.holds(block) {
    heap.is_live(block) or any owner: Ticket { heap.blocks_of(owner).has(block) }
  }

  if heap.holds(block) and heap.spans.slots[block.span].state is :freed(freed) {
    prove heap.blocks_of(heap.latest_ticket(Int(freed.group))).has(block)
  }
}

// Rolling back would turn this heap into the one that the checkpoint was made of.
spec fn Checkpoint.undoes(self, heap: UndoHeap) -> Bool {
  heap.id == @original.id
    and heap.memory == @original.memory
    and heap.groups_freed == @original.groups_freed
    and identical(@spans.original, @original.spans)
    and identical(@groups.original, @original.groups)
    and identical(@histories.original, @original.histories)
    and identical(@finder, @original.finder)
    and @requests_made == @original.requests_made
    and @groups.undoes(heap.groups)
    and @histories.undoes(heap.histories)
}

// It has saved whatever records this group has in the heap.
spec fn Checkpoint.has(self, heap: UndoHeap, id: GroupId) -> Bool {
  (heap.groups.get(id) is none or @groups.has(id))
    and (heap.histories.step(id) is none or @histories.has(id))
}

// What every call keeps true, except that `restore` may take a history's newest step.
spec fn UndoHeap.carries_on_from(self, before: UndoHeap) -> Bool {
  @moves_nothing(before) and @revives_nothing(before) and @leaves_no_gap(before)
}

proof fn carries_on_in_turn(first: UndoHeap, second: UndoHeap, third: UndoHeap) {
  require second.carries_on_from(first), third.carries_on_from(second)
  claim third.carries_on_from(first)
}

spec fn UndoHeap.has_met_request(self, before: UndoHeap, size: Size, block: Block) -> Bool {
  @carries_on_from(before) and @has_allocated(before, [size], [block])
}

// A new block has cost just the tickets that its place does, and no other place would have cost
// less.
spec fn UndoHeap.has_lost_least(self, before: UndoHeap, block: Block) -> Bool {
  place = @extent_of(block)
  before.is_available(place)
    and (every ticket: Ticket {
      @keeps(ticket) == (before.keeps(ticket) and not before.would_lose(ticket, place))
    })
    and every start: Size {
      other = Extent { start, size: place.size }
      if before.is_available(other) { before.loss_at(place) <= before.loss_at(other) }
    }
}

proof fn requests_add_up(
  first: UndoHeap,
  second: UndoHeap,
  third: UndoHeap,
  sizes: [Size],
  blocks: [Block],
  block: Block,
) {
  require sizes.size > 0, second.has_allocated(first, sizes[..sizes.size - 1], blocks)
  require second.carries_on_from(first)
  require third.has_met_request(second, sizes[sizes.size - 1], block)
  claim third.carries_on_from(first)
  claim third.has_allocated(first, sizes, blocks + [block])
}
