// What undelete.tests and the tests in this folder share.

import undelete { Block, Ticket, UndoHeap }

// Returns a new block that holds this text.
pub fn put(edit heap: UndoHeap, contents: Str) -> Block {
  block = heap.allocate(contents.size)
  heap.bytes(block).copy_from(contents)
  block
}

pub fn text(heap: UndoHeap, block: Block) -> Text { heap.bytes(block).utf8_lossy() }

// Makes a heap that these blocks fill, in order. Each holds its own name.
pub fn full_heap(names: [Str]) -> (UndoHeap, List<Block>) {
  var heap = UndoHeap(names.sum(name => name.size), id: 1)
  blocks = names.map(name => put(edit heap, name))
  (heap, blocks)
}

// Allocates, and returns where the block went.
pub fn place(edit heap: UndoHeap, size: Size) -> Size { heap.offset(heap.allocate(size)) }

// Restores a ticket, and returns its blocks' bytes.
pub fn restored(edit heap: UndoHeap, ticket: Ticket) -> Text {
  heap.restore(ticket).map(block => text(heap, block)).join("")
}
