// How a heap's spans and groups agree between calls, and the lemmas that follow from it.

part of undelete

spec fn is_in_group(slots: [Span], id: SpanId, group: GroupId) -> Bool {
  slots.get(Int(id)) is some(span) and span.state is :freed(freed) and freed.group == group
}

spec fn lists(blocks: [Block], slot: Int) -> Bool {
  any block in blocks { Int(block.span) == slot }
}

// Each group lists the spans that are marked as its own, once each, and no others.
spec fn are_grouped(slots: [Span], groups: Groups) -> Bool {
  (every id: GroupId {
    if groups.get(id) is some(group) {
      (every block in group.blocks { is_in_group(slots, block.span, id) })
        and every j in 0..group.blocks.size {
          every i in 0..j { group.blocks[i].span != group.blocks[j].span }
        }
    }
  })
    and every slot, span in slots {
      if span.state is :freed(freed) {
        groups.get(freed.group) is some(group) and lists(group.blocks, slot)
      }
    }
}

// No serial number is ahead of its count.
spec fn are_numbered(slots: [Span], groups: Groups, requests_made: Int, groups_freed: Int) -> Bool {
  requests_made >= 0
    and groups_freed >= 0
    and (every span in slots {
      if span.state is :live(serial) { serial <= requests_made }
    })
    and every id: GroupId {
      if groups.get(id) is some(group) {
        group.serial <= groups_freed
          and every block in group.blocks { block.serial <= requests_made }
      }
    }
}

spec fn changes_only_states(before: [Span], after: [Span], blocks: [Block]) -> Bool {
  after.size == before.size and every slot, span in after {
    span.start == before[slot].start
      and span.size == before[slot].size
      and (span.state == before[slot].state or lists(blocks, slot))
  }
}

spec fn releases_only(before: [Span], after: [Span], blocks: [Block]) -> Bool {
  before.size <= after.size and every slot, now in after {
    if before.get(slot) is some(was) and was.state is not :hole and not lists(blocks, slot) {
      now.start == was.start and now.size == was.size and now.state == was.state
    } else {
      now.state is :hole
    }
  }
}

// Some groups have become empty space, and nothing else has changed.
spec fn UndoHeap.has_only_lost_groups(self, before: UndoHeap) -> Bool {
  @memory == before.memory
    and @requests_made == before.requests_made
    and @groups_freed == before.groups_freed
    and (every id: GroupId {
      @groups.get(id) is none or @groups.get(id) == before.groups.get(id)
    })
    and before.spans.slots.size <= @spans.slots.size
    and every slot, now in @spans.slots {
      if before.spans.slots.get(slot) is some(was)
          and (was.state is :live(_)
            or (was.state is :freed(freed) and @groups.get(freed.group) is not none)) {
        now.start == was.start and now.size == was.size and now.state == was.state
      } else {
        now.state is :hole
      }
    }
}
