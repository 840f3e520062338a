// A heap that keeps freed blocks recoverable until their bytes are really needed.
//
//     var heap = UndoHeap(1 << 20, id: 1)
//     tile = heap.allocate(4096)
//     heap.bytes(tile).fill(200)
//     ticket = heap.free(tile, value: 5)
//     heap.restore(ticket)  // This fails with Gone if the tile's bytes were needed meanwhile.
//
// Give each heap its own id, so that it refuses the Blocks and Tickets of all the others.

pub module

part checkpoint, freeing, giving_up, requests, terms, proofs/undelete

import ./finder { Finder }
import ./groups { Group, GroupId, Groups, SavedGroups }
import ./histories { Histories, SavedHistories }
import ./history_window { dooms, full_cost, full_share, full_total, is_cheapest_of_all }
import ./prefetch
import ./spans {
  Freed, SavedSpans, Span, SpanId, Spans, are_apart, edge, follows_in_turn, has_hole, is_block,
  is_ring, span_at,
}
import ./window {
  Stretch, all_groups, are_linked, cost, has_no_step, is_cheapest_without_steps, is_clear, share,
  total, touches,
}

// What it would cost to lose a group, in any unit that you like.
pub type Value = Int where it >= 0

// Refers to a block. It's refused while the block is freed, and works again once it's restored.
pub type Block { heap_id: Int, internal readonly span: SpanId, serial: Int }
  claim @serial > 0

// Refers to a group of freed blocks. It can restore them once.
pub type Ticket { heap_id: Int, group: GroupId, serial: Int }

Block is Equal
Ticket is Equal

// The live blocks leave no stretch of this many bytes.
pub data NoRoom { size: Size }

// A block has already been freed, is from another heap, or is given twice in one call.
pub data NotLive { block: Block }

// A ticket's blocks were overwritten, it has already been restored or discarded, or it's from
// another heap.
pub data Gone {}

// A ticket's step is still kept, but its history has a newer one, which has to be restored first.
pub data NotNewest {}

NoRoom is Shown {
  fn text(self) -> Text {
    "the live blocks leave no room for {@size.with_noun("byte")}"
  }
}

NotLive is Shown {
  fn text(self) -> Text {
    "the block has already been freed, is from another heap, or is given twice"
  }
}

Gone is Shown {
  fn text(self) -> Text { "the ticket's blocks are gone, or it's from another heap" }
}

NotNewest is Shown {
  fn text(self) -> Text {
    "a newer step of the ticket's history has to be restored first"
  }
}

// The two counts give out serial numbers. Groups have their own, since theirs also breaks ties.
pub type UndoHeap {
  id: Int,
  memory: List<u8>,
  spans: Spans,
  groups: Groups,
  histories: Histories = Histories(),
  finder: Finder = Finder(),
  requests_made: Int = 0,
  groups_freed: Int = 0,
}
  // Its records agree with each other. proved.stet has what that means for a user.
  claim @spans.is_valid(), @spans.slots[0].start == @memory.size
  claim are_grouped(@spans.slots, @groups), are_linked(@spans.slots)
  claim @finder.tracks(@spans), @spans.zones.edition > 0
  claim are_numbered(@spans.slots, @groups, @requests_made, @groups_freed)
  claim are_own(@groups, @id),
    are_steps_of(@histories, @groups),
    are_flagged(@spans.slots, @histories)
  // Its id never changes.
  claim every pub method except [bytes] { @id == old @id }
  // The heap never writes a byte itself, so a freed block is intact until it's given away.
  claim every pub method except [bytes, edit_from] { @memory == old @memory }
  // No block moves or changes its size, and no ticket changes its blocks, value or history.
  claim every pub method except [bytes] { @moves_nothing(old self) }
  // A handle or a ticket that has stopped working for good is never given out again.
  claim every pub method except [bytes] { @revives_nothing(old self) }
  // No step outlasts a newer one, unless that's restored.
  claim every pub method except [bytes, restore] { @leaves_no_gap(old self) }
  // Only freeing moves the count of groups, so tickets are numbered in turn.
  claim every pub method except [bytes, free, free_group] { @groups_freed == old @groups_freed }

// All of the capacity is there for blocks, since the heap keeps its own records elsewhere.
// No other heap should have this id, or have had it, since they couldn't tell each other's handles
// and tickets apart. A copy of a heap keeps its id.
pub fn UndoHeap.new(capacity: Size, id: Int) -> UndoHeap {
  claim terminates
  claim result.capacity() == capacity, result.id() == id
  claim every block: Block { not result.holds(block) }
  claim every ticket: Ticket { not result.keeps(ticket) }

  UndoHeap { id, memory: List.filled(capacity, u8(0)), spans: Spans(capacity), groups: Groups() }
}

// Returns a block of exactly this size. Its bytes are whatever was there before. If no hole fits,
// it sacrifices the groups in the stretch that loses the least value, counting the older
// steps that go with them.
pub fn UndoHeap.allocate(edit self, size: Size) -> Block fails NoRoom {
  spec before = old self
  claim terminates

  // It's refused only if live blocks leave no room, and then no block or ticket changes.
  claim succeeds == any start: Size { before.is_available(Extent { start, size }) }
  claim if fails NoRoom(refusal) {
    refusal.size == size
      and identical(@spans, old @spans)
      and identical(@groups, old @groups)
      and identical(@histories, old @histories)
  }

  // The block is new and has this size, and the other live blocks are the same as before.
  claim if succeeds {
    @extent_of(result).size == size and not before.has_given(result)
  }

  claim every block: Block {
    @is_live(block) == (before.is_live(block) or (succeeds and block == result))
  }

  // A ticket is lost exactly if the new block has taken one of its bytes, or one of a newer step's.
  claim if succeeds {
    every ticket: Ticket {
      @keeps(ticket) == (before.keeps(ticket) and not before.would_lose(ticket, @extent_of(result)))
    }
  }

  // Nothing is sacrificed while an empty hole fits.
  claim every start: Size {
    if before.is_empty(Extent { start, size }) { succeeds and identical(@groups, old @groups) }
  }

  // No other address would have lost less.
  claim if succeeds {
    every start: Size {
      if before.is_available(Extent { start, size }) {
        before.loss_at(@extent_of(result)) <= before.loss_at(Extent { start, size })
      }
    }
  }

  proof holes_are_not_missed(before, size)
  @request(size, (_, _) => {})
}

// Returns a block for each size, just as calling `allocate` with each in turn would. If one of them
// is refused, the heap is left as it was, and keeps what the earlier ones would have sacrificed.
pub fn UndoHeap.allocate_all(edit self, sizes: [Size]) -> List<Block> fails NoRoom {
  spec before = old self
  claim terminates

  // It returns the same blocks as the single requests, at the same cost, or fails as they do.
  claim same as UndoHeap.allocate_singly

  // It gives a new block of each size, or else nothing changes.
  claim if succeeds { @has_allocated(before, sizes, result) } else { identical(self, before) }
  claim if sizes.is_empty() { succeeds and identical(self, before) }

  if sizes.is_empty() { return [] }

  var checkpoint = @checkpoint(), blocks = List<Block>()
  for at, size in sizes {
    invariant identical(self, UndoHeap.allocate_singly.after(at).trial)
    invariant blocks == UndoHeap.allocate_singly.after(at).blocks
    invariant @carries_on_from(before)
    invariant @has_allocated(before, sizes[..at], blocks)
    invariant identical(checkpoint.original, before), checkpoint.undoes(self)

    spec last = self
    block = @allocate_undoably(size, edit checkpoint) catch refusal {
      @roll_back(checkpoint)
      fail refusal
    }

    proof requests_add_up(before, last, self, sizes[..at + 1], blocks, block)
    blocks.push(block)
  }

  blocks
}

// What `allocate_all` has to do. Only its claim uses this, since copying a heap copies its bytes.
fn UndoHeap.allocate_singly(edit self, sizes: [Size]) -> List<Block> fails NoRoom {
  var trial = copy self, blocks = List<Block>()
  for size in sizes { blocks.push(trial.allocate(size)) }
  self = trial
  blocks
}

pub fn UndoHeap.is_live(self, block: Block) -> Bool {
  block.heap_id == @id and @spans.is_live(block.span, block.serial)
}

// Returns where a live block starts in the heap. That never changes.
pub fn UndoHeap.offset(self, block: Block) -> Size fails NotLive {
  claim fails == not @is_live(block)
  claim if succeeds { result == @extent_of(block).start }

  if not @is_live(block) { fail NotLive { block } }
  block.span.start
}

// Returns a live block's bytes, to read or to change in place.
pub fn UndoHeap.bytes(self, block: Block) -> edit [u8] fails NotLive {
  start = @offset(block)
  @memory[start..start + block.span.size]
}

// Lends one block's bytes to change and another's to read, as a copy or a filter needs. They have
// to be two different blocks.
pub fn UndoHeap.edit_from<E>(
  edit self,
  target: Block,
  source: Block,
  change: fn(edit [u8], [u8]) fails E,
) fails NotLive | E {
  claim @has_only_written(old self, target)
  claim if target == source or not (@is_live(target) and @is_live(source)) {
    fails NotLive and identical(self, old self)
  }

  if target == source { fail NotLive { block: target } }
  to = @offset(target)
  from = @offset(source)
  to_end = @spans.end_of(target.span)
  from_end = @spans.end_of(source.span)
  if to_end <= from {
    change(edit @memory[..from][to..to_end], @memory[from..from_end])
  } else {
    change(edit @memory[to..to_end], @memory[..to][from..from_end])
  }
}

// Frees a block as a group of its own.
pub fn UndoHeap.free(edit self, block: Block, value: Value, history: Int? = none) -> Ticket
    fails NotLive {
  claim terminates
  claim fails == not (old self).is_live(block)
  claim if succeeds {
    @has_freed(old self, [block], value, history, result)
  } else {
    identical(self, old self)
  }

  @free_group([block], value, history)
}

// Frees blocks that are only useful together. The value is that of the whole group. If a history is
// named, the group becomes its newest step.
pub fn UndoHeap.free_group(edit self, blocks: [Block], value: Value, history: Int? = none) -> Ticket
    fails NotLive {
  claim terminates
  claim succeeds == (are_distinct(blocks) and every block in blocks { (old self).is_live(block) })
  claim if fails NotLive(refusal) {
    blocks.has(refusal.block)
      and (blocks.count_of(refusal.block) > 1 or not (old self).is_live(refusal.block))
  }

  claim if succeeds {
    @has_freed(old self, blocks, value, history, result)
  } else {
    identical(self, old self)
  }

  if blocks.first_where(block => not @is_live(block)) is some(block) { fail NotLive { block } }

  // A lone block is in order already, and copying it would take a tenth of the call's time.
  if blocks.size <= 1 { return @add_group(blocks, members: blocks, value, history) }
  members = @in_address_order(blocks)
  @add_group(blocks, members, value, history)
}

// Returns the tickets of a history's remaining steps, oldest first.
pub fn UndoHeap.steps(self, history: Int) -> List<Ticket> {
  claim every ticket: Ticket { result.has(ticket) == (@history_of(ticket) == history) }
  claim every j in 0..result.size {
    every i in 0..j { @is_older_step(result[i], result[j]) }
  }

  @histories.groups_of(history).map(group => {
    serial = @histories.step(group)?.serial else panic("a history only lists steps")
    Ticket { heap_id: @id, group, serial }
  })
}

// Says whether `restore` would succeed now. Of a history's steps, only the newest can be restored.
pub fn UndoHeap.can_restore(self, ticket: Ticket) -> Bool {
  claim result == (@keeps(ticket) and every other: Ticket { not @is_older_step(ticket, other) })

  proof steps_agree(self)
  @has_group(ticket) and not @histories.has_newer(ticket.group)
}

fn UndoHeap.has_group(self, ticket: Ticket) -> Bool {
  ticket.heap_id == @id and @groups.has(ticket.group, ticket.serial)
}

// Makes a ticket's blocks live again, and returns them in the order that they were given.
pub fn UndoHeap.restore(edit self, ticket: Ticket) -> ignorable List<Block> fails Gone | NotNewest {
  claim terminates
  claim fails == not (old self).can_restore(ticket)
  claim (fails Gone) == not (old self).keeps(ticket)
  claim if fails { identical(self, old self) }
  claim if succeeds { result == (old self).blocks_of(ticket) }
  claim every block: Block {
    @is_live(block)
      == ((old self).is_live(block) or (succeeds and (old self).blocks_of(ticket).has(block)))
  }

  claim if succeeds { not @keeps(ticket) }
  claim every other: Ticket { other == ticket or @keeps(other) == (old self).keeps(other) }

  if not @has_group(ticket) { fail Gone {} }
  if @histories.has_newer(ticket.group) { fail NotNewest {} }
  @histories.remove_newest(ticket.group)
  blocks = @groups.remove(ticket.group)
  for at, block in blocks {
    invariant changes_only_states(old @spans.slots, @spans.slots, blocks[..at])
    invariant every member in blocks[..at] { @spans.is_live(member.span, member.serial) }

    spec before = @spans
    @spans.relabel(block.span, :live(block.serial))
    proof finder.keeps_tracking(@finder, before, @spans)
  }

  proof window.stay_linked(old @spans.slots, @spans.slots)
  blocks
}

// Gives up a ticket and any older steps of its history, so that their blocks become empty space. It
// does nothing if the ticket is gone.
pub fn UndoHeap.discard(edit self, ticket: Ticket) {
  claim terminates
  claim every block: Block { @is_live(block) == (old self).is_live(block) }
  claim every other: Ticket {
    if other == ticket or (old self).is_older_step(other, ticket) {
      not @keeps(other)
        and every block in (old self).blocks_of(other) { @is_empty((old self).extent_of(block)) }
    } else {
      @keeps(other) == (old self).keeps(other)
    }
  }

  proof steps_agree(self)
  if not @has_group(ticket) { return }
  @give_up(@victims([ticket.group]), :older_steps_first)
}
