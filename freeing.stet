// How live blocks become a group that can be restored.

part of undelete

// Sorts live blocks, which puts one that's listed twice beside itself, and refuses that.
inline fn UndoHeap.in_address_order(self, blocks: [Block]) -> List<Block> fails NotLive {
  proved require every block in blocks { @is_live(block) }
  claim never panics
  claim terminates
  claim succeeds == are_distinct(blocks)
  claim if fails NotLive(refusal) { blocks.count_of(refusal.block) > 1 }
  claim if succeeds {
    is_permutation(result, blocks) and are_in_order(@spans.slots, result)
  }

  members = blocks.sorted_by(block => (@spans.end_of(block.span), block.span))
  prove is_permutation(members, blocks)
  prove every member in members { blocks.has(member) }
  for at in 1..members.size {
    invariant are_distinct(members[..min(at, members.size)])

    if members[at] == members[at - 1] { fail NotLive { block: members[at] } }
  }

  members
}

// `blocks` has the group in its caller's order, and `members` has it in order of address.
inline fn UndoHeap.add_group(
  edit self,
  blocks: [Block],
  members: [Block],
  value: Value,
  history: Int?,
) -> Ticket {
  proved require are_distinct(blocks), every block in blocks { @is_live(block) }
  proved require is_permutation(members, blocks), are_in_order(@spans.slots, members)
  claim terminates
  claim @has_freed(old self, blocks, value, history, result), @carries_on_from(old self)

  prove every member in members { blocks.has(member) }
  prove every block in blocks { members.has(block) }
  @groups_freed += 1
  serial = @groups_freed
  group = @groups.add(Group { serial, blocks, value: proof_only(value) })
  if history is some(name) {
    @histories.add(group, name, serial, value, has_bytes: blocks.any(block => block.span.size > 0))
  }

  mark_freed(edit @spans, members, group, serial, value, is_step: history is not none)
  proof finder.keeps_tracking(@finder, old @spans, @spans)
  prove every slot in 0..@spans.slots.size { lists(members, slot) == lists(blocks, slot) }
  prove every slot, span in @spans.slots {
    if lists(blocks, slot) {
      span.state is :freed(freed)
        and freed.group == group
        and freed.serial == serial
        and freed.value == value
    } else {
      span.state == old @spans.slots[slot].state
    }
  }

  proof members_are_linked(old @spans.slots, @spans.slots, members, group, serial, value)
  Ticket { heap_id: @id, group, serial }
}

// Marks each member's span as freed, and links it to the members on each side of it.
inline fn mark_freed(
  edit spans: Spans,
  members: [Block],
  group: GroupId,
  serial: Int,
  value: Value,
  is_step: Bool,
) {
  proved require spans.is_valid(), are_in_order(spans.slots, members)
  proved require every member in members {
    member.span != edge and is_block(spans.slots, member.span)
  }

  claim spans.is_valid(), spans.follows(old spans)
  claim changes_only_states(old spans.slots, spans.slots, members)
  claim every at in 0..members.size { is_marked(spans.slots, members, at, group, serial, value) }
  claim every member in members {
    spans.slots[member.span].state is :freed(freed) and freed.is_step == is_step
  }

  var previous_member_end: Size = 0
  for at, block in members {
    invariant changes_only_states(old spans.slots, spans.slots, members[..at])
    invariant previous_member_end == end_before(old spans.slots, members, at)
    invariant every i in 0..at { is_marked(spans.slots, members, i, group, serial, value) }

    next_member_start = if members.get(at + 1) is some(next) {
      next.span.start
    } else {
      spans.capacity()
    }

    freed = Freed { group, is_step, serial, value, previous_member_end, next_member_start }
    spec before = spans
    spans.relabel(block.span, :freed(freed))
    proof follows_in_turn(old spans, before, spans)
    previous_member_end = spans.end_of(block.span)
  }
}
