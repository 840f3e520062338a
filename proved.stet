// Laws about a whole heap, or about several calls. This file is only here for its proofs, and the
// package's users can't import it.

import ./undelete { Block, Extent, Gone, NoRoom, NotLive, NotNewest, Ticket, UndoHeap, Value }

// Each block that's live or can be restored has bytes of its own, inside the heap.
pub proof fn blocks_never_overlap(heap: UndoHeap, block: Block, other: Block) {
  require heap.holds(block), heap.holds(other)

  claim heap.contains(heap.extent_of(block))
  claim block == other or not heap.extent_of(block).overlaps(heap.extent_of(other))
}

// The heap holds the live blocks and those that a ticket would restore, and no block is both.
pub proof fn each_block_has_one_owner(heap: UndoHeap, block: Block, ticket: Ticket, other: Ticket) {
  claim if heap.blocks_of(ticket).has(block) { heap.holds(block) and not heap.is_live(block) }
  claim if heap.blocks_of(ticket).has(block) and heap.blocks_of(other).has(block) {
    ticket == other
  }

  claim if heap.holds(block) {
    heap.is_live(block) or any owner: Ticket { heap.blocks_of(owner).has(block) }
  }

  claim if heap.holds(block) { heap.has_given(block) }
  claim if heap.keeps(ticket) { heap.has_issued(ticket) }

  undelete.has_an_owner(heap, block)
}

// No handle or ticket belongs to two heaps with different ids, so theirs are never equal, and one's
// mean nothing to the other. That covers those that the other heap has since lost or spent.
pub proof fn heaps_share_nothing(mine: UndoHeap, theirs: UndoHeap, block: Block, ticket: Ticket) {
  require mine.id() != theirs.id()

  claim if theirs.has_given(block) { not mine.has_given(block) and not mine.holds(block) }
  claim if theirs.has_issued(ticket) {
    not mine.has_issued(ticket) and not mine.keeps(ticket) and not mine.can_restore(ticket)
  }
}

// Histories make no difference to an ordinary group. It can be restored as long as it's kept, is
// only lost if it's in the way itself, and takes no other with it.
pub proof fn ordinary_groups_stand_alone(
  heap: UndoHeap,
  ticket: Ticket,
  other: Ticket,
  extent: Extent,
) {
  require heap.history_of(ticket) is none

  claim heap.can_restore(ticket) == heap.keeps(ticket)
  claim heap.would_lose(ticket, extent) == heap.is_in_the_way(ticket, extent)
  claim not heap.is_older_step(ticket, other) and not heap.is_older_step(other, ticket)
}

// `bytes` lends all of a live block's bytes, and no others.
pub proof fn bytes_reads_its_block(heap: UndoHeap, block: Block) {
  claim if heap.is_live(block) {
    heap.bytes(block) == heap.contents_of(block)
  } else {
    heap.bytes(block) fails NotLive
  }
}

// Whatever is written through `bytes` lands in that block, and in no other.
pub fn write(edit heap: UndoHeap, block: Block, contents: [u8]) fails NotLive {
  claim succeeds == heap.is_live(block), heap.has_only_written(old heap, block)
  claim heap.contents_of(block) == if succeeds { contents } else { (old heap).contents_of(block) }

  heap.bytes(block).copy_from(contents)
}

// `edit_from` lends just the two blocks' bytes, and what's written lands in the target.
pub fn write_from(
  edit heap: UndoHeap,
  target: Block,
  source: Block,
  contents: [u8],
) -> (List<u8>, List<u8>) fails NotLive {
  claim succeeds == (target != source and heap.is_live(target) and heap.is_live(source))
  claim if succeeds {
    result.0 == (old heap).contents_of(target)
      and result.1 == (old heap).contents_of(source)
      and heap.contents_of(target) == contents
  }

  var lent = (List<u8>(), List<u8>())
  heap.edit_from(target, source, (edit to, from) => {
    lent = (copy to, copy from)
    to.copy_from(contents)
  })

  lent
}

pub data GaveUp {}

// A change that fails partway has still only written its target.
pub fn write_and_fail(edit heap: UndoHeap, target: Block, source: Block, contents: [u8])
    fails NotLive | GaveUp {
  claim fails, heap.has_only_written(old heap, target)

  heap.edit_from(target, source, (edit to, _) => {
    to.copy_from(contents)
    fail GaveUp {}
  })
}

// A wrong handle never causes a panic, and changes nothing. It may be freed, lost or another
// heap's.
pub fn use_wrong_block(edit heap: UndoHeap, block: Block, value: Value, history: Int?) {
  proved require not heap.is_live(block)
  claim never panics
  claim identical(heap, old heap)

  _ = heap.offset(block) catch NotLive { .. } {}
  _ = heap.bytes(block) catch NotLive { .. } {}
  _ = heap.free(block, value, history) catch NotLive { .. } {}
}

// Nor does a pair with a wrong handle, or with one block twice. `change` isn't called.
pub fn edit_wrong_pair(edit heap: UndoHeap, target: Block, source: Block) fails NotLive {
  proved require target == source or not heap.is_live(target) or not heap.is_live(source)
  claim never panics
  claim fails, identical(heap, old heap)

  heap.edit_from(target, source, (edit _, _) => panic("a refused call lent bytes"))
}

// Nor does a group with a wrong handle, or with one block twice.
pub fn free_wrong_group(edit heap: UndoHeap, blocks: [Block], value: Value, history: Int?)
    fails NotLive {
  proved require not undelete.are_distinct(blocks)
    or any block in blocks { not heap.is_live(block) }
  claim never panics
  claim fails, identical(heap, old heap)

  _ = heap.free_group(blocks, value, history)
}

// Nor does a wrong ticket, which may be spent, lost or another heap's.
pub fn use_wrong_ticket(edit heap: UndoHeap, ticket: Ticket) fails NotNewest {
  proved require not heap.keeps(ticket)
  claim never panics
  claim succeeds, identical(heap, old heap)

  _ = heap.can_restore(ticket)
  _ = heap.restore(ticket) catch Gone {} {}
  heap.discard(ticket)
}

// Nor does presenting a step that has a newer one, which is refused, and not as gone.
pub fn restore_too_soon(edit heap: UndoHeap, ticket: Ticket, newer: Ticket) fails Gone | NotNewest {
  proved require heap.is_older_step(ticket, newer)
  claim never panics
  claim fails NotNewest, identical(heap, old heap)

  heap.restore(ticket)
}

// If giving up one group would have made room, however many of its blocks are in the way, then no
// group that's worth more is lost. This doesn't rest on how `loss_at` adds values up.
pub fn allocate_over_one_group(edit heap: UndoHeap, start: Size, size: Size, cheap: Ticket)
    fails NoRoom {
  spec before = old heap
  spec extent = Extent { start, size }
  proved require before.is_available(extent)
  proved require every ticket: Ticket { ticket == cheap or not before.would_lose(ticket, extent) }

  claim succeeds
  claim every ticket: Ticket {
    if before.value_of(ticket) > before.value_of(cheap) { heap.keeps(ticket) }
  }

  _block = heap.allocate(size)
  proof undelete.counts_once(before, extent, cheap)
  prove every ticket: Ticket {
    if before.would_lose(ticket, heap.extent_of(_block)) {
      before.value_of(ticket) <= before.loss_at(heap.extent_of(_block)).0
    }
  } by {
    undelete.counts_once(before, heap.extent_of(_block), ticket)
  }
}

// Everything that can change a heap. The handles and tickets may be any at all.
pub type Call =
  | allocate(Size)
  | allocate_all(List<Size>)
  | write(Block, List<u8>)
  | write_from(Block, Block, List<u8>)
  | free(Block, Value, Int?)
  | free_group(List<Block>, Value, Int?)
  | restore(Ticket)
  | discard(Ticket)

// Makes a call, and carries on if it's refused.
fn make(edit heap: UndoHeap, call: Call) {
  claim heap.moves_nothing(old heap), heap.revives_nothing(old heap)
  claim every block: Block {
    if heap.holds(block)
        and (old heap).holds(block)
        and not ((old heap).is_live(block) and writes(call, block)) {
      heap.contents_of(block) == (old heap).contents_of(block)
    }
  }

  claim every block: Block {
    if (old heap).is_live(block) { heap.is_live(block) or frees(call, block) }
  }

  claim every ticket: Ticket {
    heap.history_of(ticket) is none or (old heap).keeps(ticket) or names_history(call)
  }

  claim every older: Ticket {
    every newer: Ticket {
      if (old heap).is_older_step(older, newer) and call != :restore(newer) {
        (heap.keeps(newer) or not heap.keeps(older))
          and every block in (old heap).blocks_of(older) { not heap.is_live(block) }
      }
    }
  }

  claim every ticket: Ticket {
    if not heap.keeps(ticket) and call != :restore(ticket) {
      every block in (old heap).blocks_of(ticket) { not heap.holds(block) }
    }
  }

  {
    match call {
      :allocate(size) => _ = heap.allocate(size)
      :allocate_all(sizes) => _ = heap.allocate_all(sizes)
      :write(block, contents) => write(edit heap, block, contents)
      :write_from(to, from, contents) => _ = write_from(edit heap, to, from, contents)
      :free(block, value, history) => _ = heap.free(block, value, history)
      :free_group(blocks, value, history) => _ = heap.free_group(blocks, value, history)
      :restore(ticket) => heap.restore(ticket)
      :discard(ticket) => heap.discard(ticket)
    }
  } catch _ {}

  // A lost ticket's blocks could only be held if they were live, or had another ticket.
  prove every block: Block {
    if heap.holds(block) {
      heap.is_live(block) or any owner: Ticket { heap.blocks_of(owner).has(block) }
    }
  } by {
    undelete.has_an_owner(heap, block)
  }

  // A block that has a ticket now had the same one before, unless it was live.
  prove every owner: Ticket {
    every block in heap.blocks_of(owner) {
      (old heap).is_live(block) or (old heap).blocks_of(owner).has(block)
    }
  }

  // Only `restore` makes a freed block live.
  prove every ticket: Ticket {
    call == :restore(ticket)
      or every block in (old heap).blocks_of(ticket) { not heap.is_live(block) }
  }
}

spec fn writes(call: Call, block: Block) -> Bool {
  (call is :write(target, _) and target == block)
    or (call is :write_from(target, _, _) and target == block)
}

spec fn frees(call: Call, block: Block) -> Bool {
  (call is :free(freed, _, _) and freed == block)
    or (call is :free_group(blocks, _, _) and blocks.has(block))
}

spec fn names_history(call: Call) -> Bool {
  call is :free(_, _, some(_)) | :free_group(_, _, some(_))
}

spec fn is_intact(heap: UndoHeap, before: UndoHeap, block: Block) -> Bool {
  heap.extent_of(block) == before.extent_of(block)
    and heap.contents_of(block) == before.contents_of(block)
}

// Whatever happens between freeing a group and presenting its ticket, all of its blocks come back
// in place and byte for byte, or none of them does. Returns whether they did. A step may instead
// have to wait, and then its blocks are all still kept for it.
pub fn undo_later(
  edit heap: UndoHeap,
  blocks: [Block],
  value: Value,
  history: Int?,
  calls: [Call],
) -> Bool fails NotLive | NotNewest {
  claim if fails NotNewest(_) {
    history is not none and every block in blocks {
      heap.holds(block) and not heap.is_live(block) and is_intact(heap, old heap, block)
    }
  }

  claim if succeeds {
    every block in blocks {
      if result {
        heap.is_live(block) and is_intact(heap, old heap, block)
      } else {
        not heap.holds(block)
      }
    }
  }

  ticket = heap.free_group(blocks, value, history)
  for call in calls {
    invariant heap.has_issued(ticket), every block in blocks { heap.has_given(block) }
    invariant if heap.keeps(ticket) {
      heap.blocks_of(ticket) == blocks
        and heap.history_of(ticket) == history
        and every block in blocks { is_intact(heap, old heap, block) }
    }

    invariant heap.keeps(ticket) or every block in blocks { not heap.holds(block) }

    if call != :restore(ticket) { make(edit heap, call) }
  }

  _ = heap.restore(ticket) catch Gone {} { return false }
  true
}

// A block stays live, in place and unchanged, until it's written or freed by its own handle.
pub fn use_others(edit heap: UndoHeap, block: Block, calls: [Call]) {
  proved require heap.is_live(block)
  proved require every call in calls { not writes(call, block) and not frees(call, block) }
  claim heap.is_live(block), is_intact(heap, old heap, block)

  for call in calls { make(edit heap, call) }
}

// Once a block is lost or a ticket is spent, it never works again.
pub fn keep_stale(edit heap: UndoHeap, block: Block, ticket: Ticket, calls: [Call]) {
  spec is_lost = (old heap).has_given(block) and not (old heap).holds(block)
  spec is_spent = (old heap).has_issued(ticket) and not (old heap).keeps(ticket)
  claim if is_lost { not heap.is_live(block) }
  claim if is_spent { not heap.keeps(ticket) and not heap.can_restore(ticket) }

  for call in calls {
    invariant heap.revives_nothing(old heap)

    make(edit heap, call)
  }
}

// A new step goes on top of its history, and can be restored at once.
pub fn add_step(edit heap: UndoHeap, blocks: [Block], value: Value, history: Int) -> Ticket
    fails NotLive {
  claim if succeeds {
    heap.can_restore(result) and every other: Ticket {
      heap.is_older_step(other, result) == ((old heap).history_of(other) == history)
    }
  }

  heap.free_group(blocks, value, history)
}

// Until a newer step is restored, an older one never outlasts it, and none of its blocks comes
// back.
pub fn wait_for_newer(edit heap: UndoHeap, older: Ticket, newer: Ticket, calls: [Call]) {
  spec blocks = (old heap).blocks_of(older)
  proved require heap.is_older_step(older, newer), not calls.has(:restore(newer))
  claim heap.keeps(newer) or not heap.keeps(older)
  claim not heap.can_restore(older), every block in blocks { not heap.is_live(block) }

  for call in calls {
    invariant heap.has_issued(older),
      heap.has_issued(newer),
      every block in blocks { heap.has_given(block) }
    invariant if heap.keeps(older) {
      heap.is_older_step(older, newer) and heap.blocks_of(older) == blocks
    } else {
      every block in blocks { not heap.holds(block) }
    }

    make(edit heap, call)
  }
}

// A heap only has ordinary groups until a call names a history.
pub fn name_no_history(capacity: Size, id: Int, calls: [Call]) -> UndoHeap {
  proved require every call in calls { not names_history(call) }
  claim every ticket: Ticket { result.history_of(ticket) is none }

  var heap = UndoHeap(capacity, id)
  for call in calls { make(edit heap, call) }

  heap
}
