// What the examples in this folder share.

import undelete { Block, Ticket, UndoHeap }

// Makes a heap that these blocks fill, in order. Each holds its own name.
pub fn full_heap(names: [Str]) -> (UndoHeap, List<Block>) {
  var heap = UndoHeap(names.sum(name => name.size), id: 1)
  blocks = names.map(name => heap.allocate(name.size))
  for at, block in blocks { heap.bytes(block).copy_from(names[at]) }
  (heap, blocks)
}

// Allocates, and returns where the block went.
pub fn place(edit heap: UndoHeap, size: Size) -> Size { heap.offset(heap.allocate(size)) }

// Restores a ticket, and returns its blocks' bytes.
pub fn restored(edit heap: UndoHeap, ticket: Ticket) -> Text {
  heap.restore(ticket).map(block => heap.bytes(block).utf8_lossy()).join("")
}
