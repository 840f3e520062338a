fn UndoHeap.add(edit self, contents: Str) -> Block {
  block = @allocate(contents.size)
  @bytes(block).copy_from(contents)
  block
}

fn UndoHeap.text(self, block: Block) -> Text { @bytes(block).utf8_lossy() }

test "a ticket brings its whole group back in place, once" {
  var heap = UndoHeap(16)
  red = heap.add("red")
  _ = heap.add("-")
  green = heap.add("green")
  ticket = heap.free_group([green, red], value: 1)
  expect heap.text(red) fails NotLive { .. }

  _ = heap.add("blue")
  expect heap.restore(ticket) == [green, red]
  expect heap.text(red) == "red" and heap.offset(red) == 0
  expect heap.text(green) == "green" and heap.offset(green) == 4
  expect heap.restore(ticket) fails Gone {}
}

test "an old handle or ticket never reaches a newer block" {
  var heap = UndoHeap(3)
  first = heap.add("old")
  first_ticket = heap.free(first, value: 1)
  heap.discard(first_ticket)

  second = heap.add("new")
  expect heap.text(first) fails NotLive { .. }
  expect heap.free(first, value: 1) fails NotLive { .. }

  second_ticket = heap.free(second, value: 1)
  expect heap.restore(first_ticket) fails Gone {}
  heap.discard(first_ticket)
  expect heap.restore(second_ticket) == [second]
}

test "a group with a freed or repeated block is refused whole" {
  var heap = UndoHeap(8)
  kept = heap.add("kept")
  freed = heap.add("free")
  ticket = heap.free(freed, value: 1)
  culprit = each(kept, freed)
  expect heap.free_group([kept, culprit], value: 1) fails NotLive { .. }
  expect heap.text(kept) == "kept" and heap.can_restore(ticket)
}

test "a block of no bytes fits in a full heap, and is freed and restored like any other" {
  capacity = each(0, 4)
  var heap = UndoHeap(capacity)
  _ = heap.allocate(capacity)
  empty = heap.allocate(0)
  expect heap.restore(heap.free(empty, value: 1)) == [empty]
  expect heap.text(empty) == ""
  expect heap.allocate(1) fails NoRoom { size: 1 }
}
