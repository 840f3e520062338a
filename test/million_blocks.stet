// Runs each call on a heap of a million blocks, where work that's quadratic would never finish.

import undelete { Block, NoRoom, UndoHeap }
import ./limits/checks { check }

const count = 1_000_000
const block_size = 16

// Fills an empty heap with blocks that each hold their own number.
fn fill(edit heap: UndoHeap) -> List<Block> {
  blocks = List.filled_by(count, _ => heap.allocate(block_size))
  for number, block in blocks { heap.bytes(block).store_le32(0, u32(number)) }
  blocks
}

fn one_huge_group() {
  var heap = UndoHeap(count * block_size, id: 1)
  blocks = fill(edit heap)
  check(heap.restore(heap.free_group(blocks.reversed(), value: 1)).size == count, "all come back")
  for number, block in blocks {
    check(heap.bytes(block).load_le32(0) == number, "each comes back byte for byte")
  }

  ticket = heap.free_group(blocks, value: 1)
  _ = heap.allocate(1)
  check(not heap.can_restore(ticket), "losing one byte loses the group")
  _ = heap.allocate(count * block_size - 1)
}

// Later blocks are worth less, so the cheapest stretch is always the last one that's free.
// Smoothly changing values, and more sizes than the heap keeps floors for, make this a slow case.
fn a_group_for_each_block() {
  var heap = UndoHeap(count * block_size, id: 1), tickets = List<undelete.Ticket>()
  for number, block in fill(edit heap) { tickets.push(heap.free(block, value: count - number)) }

  var end = count * block_size
  for blocks in List.filled_by(4000, n => n % 40 + 1) + [500_000] {
    end -= blocks * block_size
    check(heap.offset(heap.allocate(blocks * block_size)) == end, "the cheapest stretch is chosen")
  }

  is_refused = {
    _ = heap.allocate(end + 1)
    false
  } catch NoRoom { .. } {
    true
  }

  check(is_refused, "live blocks are never overwritten")
  check(tickets.count(ticket => heap.can_restore(ticket)) == end / block_size, "the rest survive")
}

// Later blocks are older steps, so the first block costs the whole history.
fn one_long_history() {
  var heap = UndoHeap(count * block_size, id: 1)
  blocks = fill(edit heap)
  tickets = blocks.reversed().map(block => heap.free(block, value: 1, history: 1))
  check(heap.steps(1) == tickets, "all are listed, oldest first")
  check(not heap.can_restore(tickets[0]), "the oldest waits for the others")
  for number, ticket in tickets.reversed() {
    check(heap.bytes(heap.restore(ticket)[0]).load_le32(0) == number, "each comes back in turn")
  }

  for block in reverse blocks { _ = heap.free(block, value: 1, history: 1) }
  check(heap.offset(heap.allocate(block_size)) == (count - 1) * block_size, "the oldest goes first")
  heap.discard(heap.free_group([], value: 1, history: 1))
  check(heap.steps(1).is_empty(), "one call discards them all")
  _ = heap.allocate((count - 1) * block_size)
}

fn a_million_steps_under_one_block() {
  var heap = UndoHeap(1, id: 1)
  for _ in 0..count { _ = heap.free_group([], Int.max_value(), history: 1) }
  _ = heap.free(heap.allocate(1), value: 0, history: 1)
  _ = heap.allocate(1)
  check(heap.steps(1).is_empty(), "one request drops them all")
}

fn a_history_for_each_block() {
  var heap = UndoHeap(count * block_size, id: 1)
  for number, block in fill(edit heap) { _ = heap.free(block, count - number, history: number) }
  half = count / 2
  check(heap.offset(heap.allocate(half * block_size)) == half * block_size, "the cheaper half goes")
  check(heap.steps(half - 1).size == 1 and heap.steps(half).is_empty(), "the other half stays")
}

// Later blocks are worth less, so each size takes the last one that's left.
fn a_million_sizes_in_one_call() {
  var heap = UndoHeap(count * block_size, id: 1), tickets = List<undelete.Ticket>()
  for number, block in fill(edit heap) { tickets.push(heap.free(block, value: count - number)) }

  _ = heap.allocate_all(List.filled(count + 1, block_size)) catch NoRoom { .. } {}
  check(tickets.all(ticket => heap.can_restore(ticket)), "one size too many costs nothing")

  blocks = heap.allocate_all(List.filled(count, block_size))
  check(blocks.size == count, "each size gets a block")
  for number, block in blocks {
    check(heap.offset(block) == (count - 1 - number) * block_size, "the cheapest goes first")
  }
}

// Losing the group leaves so few blocks that the zones are cut coarser, and the floors are dropped.
fn a_million_blocks_lost_and_put_back() {
  var heap = UndoHeap(count * block_size, id: 1)
  blocks = fill(edit heap)
  group = heap.free_group(blocks[2..], value: 1, history: 1)
  cheaper = heap.free(blocks[1], value: 2)
  dearer = heap.free(blocks[0], value: 3)
  sizes: List<Size> = [(count - 2) * block_size, block_size]

  _ = heap.allocate_all(sizes + sizes) catch NoRoom { .. } {}
  check([group, cheaper, dearer].all(ticket => heap.can_restore(ticket)), "a refusal costs nothing")
  offsets = heap.allocate_all(sizes).map(block => heap.offset(block))
  check(offsets == [2 * block_size, block_size], "the cheapest goes, before and after the cut")
}

fn main() {
  one_huge_group()
  a_group_for_each_block()
  one_long_history()
  a_million_steps_under_one_block()
  a_history_for_each_block()
  a_million_sizes_in_one_call()
  a_million_blocks_lost_and_put_back()
}
