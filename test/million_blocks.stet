// Runs each call on a heap of a million blocks, where work that's quadratic would never finish.

import undelete { Block, NoRoom, UndoHeap }

const count = 1_000_000
const block_size = 16

fn check(is_true: Bool, rule: Str) {
  if not is_true { panic("broken: {rule}") }
}

// Fills an empty heap with blocks that each hold their own number.
fn fill(edit heap: UndoHeap) -> List<Block> {
  blocks = List.filled_by(count, _ => heap.allocate(block_size))
  for number, block in blocks { heap.bytes(block).store_le32(0, u32(number)) }
  blocks
}

fn one_huge_group() {
  var heap = UndoHeap(count * block_size, id: 1)
  blocks = fill(edit heap)
  check(heap.restore(heap.free_group(blocks.reversed(), value: 1)).size == count, "all come back")
  for number, block in blocks {
    check(heap.bytes(block).load_le32(0) == number, "each comes back byte for byte")
  }

  ticket = heap.free_group(blocks, value: 1)
  _ = heap.allocate(1)
  check(not heap.can_restore(ticket), "losing one byte loses the group")
  _ = heap.allocate(count * block_size - 1)
}

// Later blocks are worth less, so the cheapest stretch is always the last one that's free.
// Smoothly changing values, and more sizes than the heap keeps floors for, make this a slow case.
fn a_group_for_each_block() {
  var heap = UndoHeap(count * block_size, id: 1), tickets = List<undelete.Ticket>()
  for number, block in fill(edit heap) { tickets.push(heap.free(block, value: count - number)) }

  var end = count * block_size
  for blocks in List.filled_by(4000, n => n % 40 + 1) + [500_000] {
    end -= blocks * block_size
    check(heap.offset(heap.allocate(blocks * block_size)) == end, "the cheapest stretch is chosen")
  }

  is_refused = {
    _ = heap.allocate(end + 1)
    false
  } catch NoRoom { .. } {
    true
  }

  check(is_refused, "live blocks are never overwritten")
  check(tickets.count(ticket => heap.can_restore(ticket)) == end / block_size, "the rest survive")
}

fn main() {
  one_huge_group()
  a_group_for_each_block()
}
