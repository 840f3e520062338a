// Examples of undo histories, through the public calls.

import undelete { Block, Gone, NoRoom, NotLive, NotNewest, Ticket, UndoHeap }

// Makes a heap that these blocks fill, in order. Each holds its own name.
fn full_heap(names: [Str]) -> (UndoHeap, List<Block>) {
  var heap = UndoHeap(names.sum(name => name.size), id: 1)
  blocks = names.map(name => heap.allocate(name.size))
  for at, block in blocks { heap.bytes(block).copy_from(names[at]) }
  (heap, blocks)
}

// Allocates, and returns where the block went.
fn place(edit heap: UndoHeap, size: Size) -> Size { heap.offset(heap.allocate(size)) }

// Restores a ticket, and returns its blocks' bytes.
fn restored(edit heap: UndoHeap, ticket: Ticket) -> Text {
  heap.restore(ticket).map(block => heap.bytes(block).utf8_lossy()).join("")
}

test "a sacrificed step takes the older ones with it, even one with no bytes" {
  var (heap, blocks) = full_heap(["aaaa", "xxxx", "bbbbbbbb", "yyyy", "cccc"])
  a = heap.free(blocks[0], value: 7, history: 1)
  empty = heap.free_group([], value: 3, history: 1)
  b = heap.free(blocks[2], value: 1, history: 1)
  c = heap.free(blocks[4], value: 1, history: 1)
  expect heap.allocate(9) fails NoRoom { size: 9 }
  expect heap.steps(1) == [a, empty, b, c]

  expect place(edit heap, 8) == 8
  for ticket in [a, empty, b] { expect heap.restore(ticket) fails Gone {} }
  expect heap.steps(1) == [c]
  expect place(edit heap, 4) == 0
  expect restored(edit heap, c) == "cccc"
}

test "steps come back newest first, and a new one goes on top of those that remain" {
  var (heap, blocks) = full_heap(["aaaa", "bbbb", "cccc", "dddd"])
  a = heap.free(blocks[0], value: 1, history: 1)
  b = heap.free(blocks[1], value: 1, history: 1)
  c = heap.free(blocks[2], value: 1, history: 1)
  expect [a, b, c].map(ticket => heap.can_restore(ticket)) == [false, false, true]
  for ticket in [a, b] { expect heap.restore(ticket) fails NotNewest {} }
  expect heap.steps(1) == [a, b, c]

  expect restored(edit heap, c) == "cccc"
  heap.discard(c)
  expect heap.free_group([blocks[3], blocks[3]], value: 1, history: 1) fails NotLive { .. }
  expect heap.steps(1) == [a, b]

  d = heap.free(blocks[3], value: 1, history: 1)
  expect heap.steps(1) == [a, b, d]
  expect [d, b, a].map(ticket => restored(edit heap, ticket)) == ["dddd", "bbbb", "aaaa"]
  expect heap.steps(1).is_empty()
}

test "a discarded step takes only the older steps of its own history, in its own heap" {
  var (heap, blocks) = full_heap(["aaaa", "bbbb", "cccc", "dddd"])
  a = heap.free(blocks[0], value: 9, history: 1)
  b = heap.free(blocks[1], value: 9, history: 1)
  c = heap.free(blocks[2], value: 9, history: 1)
  d = heap.free(blocks[3], value: 0, history: 2)
  var other = UndoHeap(16, id: 2)
  expect other.steps(1).is_empty()
  expect other.restore(a) fails Gone {}

  heap.discard(b)
  for ticket in [a, b] { expect heap.restore(ticket) fails Gone {} }
  expect heap.steps(1) == [c]
  expect place(edit heap, 8) == 0
  expect restored(edit heap, c) == "cccc" and restored(edit heap, d) == "dddd"
}

test "discarding the newest step clears a history of any name, which can then be used again" {
  name = each(0, -1, Int.min_value(), Int.max_value())
  var (heap, blocks) = full_heap(["aaaa", "bbbb", "cccc"])
  _ = heap.free(blocks[0], value: 1, history: name)
  heap.discard(heap.free(blocks[1], value: 1, history: name))
  expect heap.steps(name).is_empty()

  c = heap.free(blocks[2], value: 0, history: name)
  expect place(edit heap, 8) == 0
  expect heap.steps(name) == [c] and restored(edit heap, c) == "cccc"
}
