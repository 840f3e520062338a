// The words that UndoHeap's claims are written in. None of this is compiled.

part of undelete

// A run of the heap's addresses.
pub spec data Extent { start: Int, size: Int }

// Says whether they have a byte in common.
pub spec fn Extent.overlaps(self, other: Extent) -> Bool {
  max(@start, other.start) < min(@start + @size, other.start + other.size)
}

pub spec fn UndoHeap.id(self) -> Int { @id }

pub spec fn UndoHeap.capacity(self) -> Int { @memory.size }

pub spec fn UndoHeap.contains(self, extent: Extent) -> Bool {
  0 <= extent.start <= extent.start + extent.size <= @capacity()
}

// Says whether a block is live, or is freed and can still be restored.
pub spec fn UndoHeap.holds(self, block: Block) -> Bool {
  @is_live(block)
    or (@spans.slots.get(Int(block.span)) is some(span)
      and span.state is :freed(freed)
      and @groups.get(freed.group) is some(group)
      and group.blocks.has(block))
}

// Where a block is. This only means something while the heap holds it.
pub spec fn UndoHeap.extent_of(self, block: Block) -> Extent {
  span = @spans.slots.get(Int(block.span)) else return Extent { start: 0, size: 0 }
  Extent { start: span.start, size: span.size }
}

pub spec fn UndoHeap.contents_of(self, block: Block) -> [u8] {
  extent = @extent_of(block)
  if @contains(extent) { @memory[extent.start..extent.start + extent.size] } else { [] }
}

// No block has any of these bytes, whether live or freed.
pub spec fn UndoHeap.is_empty(self, extent: Extent) -> Bool {
  @contains(extent) and every block: Block {
    if @holds(block) { not @extent_of(block).overlaps(extent) }
  }
}

// A new block could go here, since no live block has any of these bytes.
pub spec fn UndoHeap.is_available(self, extent: Extent) -> Bool {
  @contains(extent) and every block: Block {
    if @is_live(block) { not @extent_of(block).overlaps(extent) }
  }
}

// Says whether a ticket's group is still there. It may have to wait for newer steps.
pub spec fn UndoHeap.keeps(self, ticket: Ticket) -> Bool { @has_group(ticket) }

// The history that a ticket is a step of, which is none if it's an ordinary group or is gone.
pub spec fn UndoHeap.history_of(self, ticket: Ticket) -> Int? {
  if @keeps(ticket) and @histories.step(ticket.group) is some(step) { step.name } else { none }
}

// They're remaining steps of one history, and the first was freed before the second.
pub spec fn UndoHeap.is_older_step(self, ticket: Ticket, other: Ticket) -> Bool {
  @history_of(ticket) is not none
    and @history_of(ticket) == @history_of(other)
    and ticket.serial < other.serial
}

// The blocks that a ticket would restore, which are none if it's gone.
pub spec fn UndoHeap.blocks_of(self, ticket: Ticket) -> [Block] {
  if @keeps(ticket) and @groups.get(ticket.group) is some(group) { group.blocks } else { [] }
}

// What a ticket is worth, which is 0 if it's gone.
pub spec fn UndoHeap.value_of(self, ticket: Ticket) -> Int {
  if @keeps(ticket) and @groups.get(ticket.group) is some(group) { group.value } else { 0 }
}

pub spec fn UndoHeap.is_in_the_way(self, ticket: Ticket, extent: Extent) -> Bool {
  any block in @blocks_of(ticket) { @extent_of(block).overlaps(extent) }
}

// A new block here would cost this ticket, since it or a newer step of its history is in the way.
pub spec fn UndoHeap.would_lose(self, ticket: Ticket, extent: Extent) -> Bool {
  opaque

  @is_in_the_way(ticket, extent) or any newer: Ticket {
    @is_older_step(ticket, newer) and @is_in_the_way(newer, extent)
  }
}

// What a new block here would cost: the total value of the groups that it would lose, each counted
// once. Then come the tie-breakers, which are their number and how recently they were freed.
pub spec fn UndoHeap.loss_at(self, extent: Extent) -> (Int, Int, Int) {
  opaque

  lost =
    all_groups().map(group => @latest_ticket(group)).filter(ticket => @would_lose(ticket, extent))
  (lost.sum(ticket => @value_of(ticket)), lost.size, lost.sum(ticket => ticket.serial))
}

// The one ticket that can restore the group with this number, if any can.
spec fn UndoHeap.latest_ticket(self, group: Int) -> Ticket {
  require 0 <= group < 1 << 32

  Ticket { heap_id: @id, group: GroupId(group), serial: @groups.get(GroupId(group))?.serial else 0 }
}

// These are true of every handle or ticket that the heap has returned so far.
pub spec fn UndoHeap.has_given(self, block: Block) -> Bool {
  block.heap_id == @id and block.serial <= @requests_made
}

pub spec fn UndoHeap.has_issued(self, ticket: Ticket) -> Bool {
  ticket.heap_id == @id and ticket.serial <= @groups_freed
}

pub spec fn are_distinct(blocks: [Block]) -> Bool {
  every j in 0..blocks.size {
    every i in 0..j { blocks[i] != blocks[j] }
  }
}

pub spec fn UndoHeap.moves_nothing(self, before: UndoHeap) -> Bool {
  (every block: Block {
    if before.holds(block) and @holds(block) { @extent_of(block) == before.extent_of(block) }
  })
    and every ticket: Ticket {
      if before.keeps(ticket) and @keeps(ticket) {
        @blocks_of(ticket) == before.blocks_of(ticket)
          and @value_of(ticket) == before.value_of(ticket)
          and @history_of(ticket) == before.history_of(ticket)
      }
    }
}

pub spec fn UndoHeap.revives_nothing(self, before: UndoHeap) -> Bool {
  (every block: Block {
    if before.has_given(block) {
      @has_given(block) and (before.holds(block) or not @holds(block))
    }
  })
    and every ticket: Ticket {
      if before.has_issued(ticket) {
        @has_issued(ticket) and (before.keeps(ticket) or not @keeps(ticket))
      }
    }
}

// Each step that's still kept has all of the newer ones that it had.
pub spec fn UndoHeap.leaves_no_gap(self, before: UndoHeap) -> Bool {
  every older: Ticket {
    every newer: Ticket {
      if before.is_older_step(older, newer) and @keeps(older) { @keeps(newer) }
    }
  }
}

// There's a new block of each size, and no other has become live or stopped being so. Tickets may
// have been lost, but there's no new one.
pub spec fn UndoHeap.has_allocated(self, before: UndoHeap, sizes: [Size], blocks: [Block]) -> Bool {
  blocks.size == sizes.size
    and are_distinct(blocks)
    and (every at, block in blocks {
      @extent_of(block).size == sizes[at] and not before.has_given(block)
    })
    and (every block: Block {
      @is_live(block) == (before.is_live(block) or blocks.has(block))
    })
    and every ticket: Ticket { before.keeps(ticket) or not @keeps(ticket) }
}

// The next ticket in turn stands for just these blocks, and no other block or ticket has come or
// gone.
pub spec fn UndoHeap.has_freed(
  self,
  before: UndoHeap,
  blocks: [Block],
  value: Int,
  history: Int?,
  ticket: Ticket,
) -> Bool {
  ticket.serial == before.groups_freed + 1
    and @groups_freed == ticket.serial
    and @blocks_of(ticket) == blocks
    and @value_of(ticket) == value
    and @history_of(ticket) == history
    and (every block: Block {
      @is_live(block) == (before.is_live(block) and not blocks.has(block))
    })
    and every other: Ticket { @keeps(other) == (other == ticket or before.keeps(other)) }
}

// Nothing has changed but this block's bytes.
pub spec fn UndoHeap.has_only_written(self, before: UndoHeap, block: Block) -> Bool {
  @id == before.id
    and identical(@spans, before.spans)
    and identical(@groups, before.groups)
    and identical(@histories, before.histories)
    and @requests_made == before.requests_made
    and @groups_freed == before.groups_freed
    and every other: Block {
      if @holds(other) and other != block { @contents_of(other) == before.contents_of(other) }
    }
}
