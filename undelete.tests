import ./tests/helpers { full_heap, place, put, restored, text }

test "a ticket brings its whole group back in place, once" {
  var heap = UndoHeap(16, id: 1)
  red = put(edit heap, "red")
  _ = put(edit heap, "-")
  green = put(edit heap, "green")
  ticket = heap.free_group([green, red], value: 1)
  expect text(heap, red) fails NotLive { .. }

  _ = put(edit heap, "blue")
  expect heap.restore(ticket) == [green, red]
  expect text(heap, red) == "red" and heap.offset(red) == 0
  expect text(heap, green) == "green" and heap.offset(green) == 4
  expect heap.restore(ticket) fails Gone {}
}

test "an old handle or ticket never reaches a newer block" {
  var heap = UndoHeap(3, id: 1)
  first = put(edit heap, "old")
  first_ticket = heap.free(first, value: 1)
  heap.discard(first_ticket)

  second = put(edit heap, "new")
  expect text(heap, first) fails NotLive { .. }
  expect heap.free(first, value: 1) fails NotLive { .. }

  second_ticket = heap.free(second, value: 1)
  expect heap.restore(first_ticket) fails Gone {}
  heap.discard(first_ticket)
  expect heap.restore(second_ticket) == [second]
}

// Makes a heap of 8 bytes that has one block.
fn heap_with(contents: Str, id: Int) -> (UndoHeap, Block) {
  var heap = UndoHeap(8, id)
  block = put(edit heap, contents)
  (heap, block)
}

test "another heap's handle is refused" {
  (heap_a, a) = heap_with("AAAA", id: 1)
  var (heap_b, b) = heap_with("BBBB", id: 2)
  expect text(heap_b, a) fails NotLive { block: a }
  expect a != b and not heap_b.is_live(a)
  expect heap_b.offset(a) fails NotLive { block: a }
  expect heap_b.free(a, value: 5) fails NotLive { block: a }
  expect heap_b.free_group([b, a], value: 5) fails NotLive { block: a }
  for (target, source) in [(a, b), (b, a)] {
    expect heap_b.edit_from(target, source, (edit _, _) => panic("lent")) fails NotLive { block: a }
  }

  expect text(heap_a, a) == "AAAA" and text(heap_b, b) == "BBBB"
}

test "another heap's ticket is refused" {
  var (heap_a, a) = heap_with("AAAA", id: 1)
  var (heap_b, b) = heap_with("BBBB", id: 2)
  ticket_a = heap_a.free(a, value: 5)
  ticket_b = heap_b.free(b, value: 5)
  heap_b.discard(ticket_a)
  expect heap_b.can_restore(ticket_b)
  expect ticket_a != ticket_b and not heap_b.can_restore(ticket_a)
  expect heap_b.restore(ticket_a) fails Gone {}

  expect heap_a.restore(ticket_a) == [a] and text(heap_a, a) == "AAAA"
  expect heap_b.restore(ticket_b) == [b] and text(heap_b, b) == "BBBB"
}

test "another heap's block of no bytes, and its group of no blocks, are refused too" {
  var (heap_a, _) = heap_with("AAAA", id: 1)
  var (heap_b, _) = heap_with("BBBB", id: 2)
  empty_a = heap_a.allocate(0)
  empty_b = heap_b.allocate(0)
  ticket_a = heap_a.free_group([], value: 5)
  ticket_b = heap_b.free_group([], value: 5)
  expect heap_b.free(empty_a, value: 5) fails NotLive { block: empty_a }
  expect heap_b.restore(ticket_a) fails Gone {}
  expect heap_b.is_live(empty_b) and heap_b.restore(ticket_b).is_empty()
}

test "a larger heap's handle and ticket are refused, with ids at the ends of the range" {
  var large = UndoHeap(100, id: Int.max_value()), empty = UndoHeap(0, id: Int.min_value())
  blocks = List.filled_by(100, _ => large.allocate(1))
  tickets = blocks[..99].map(block => large.free(block, value: 1))
  last = blocks[99]
  expect text(empty, last) fails NotLive { block: last }
  expect empty.free(last, value: 1) fails NotLive { block: last }
  expect empty.restore(tickets[98]) fails Gone {}
}

test "a copy of a heap keeps its id, so a ticket works once in each" {
  var (original, block) = heap_with("abcd", id: 1)
  ticket = original.free(block, value: 1)
  var duplicate = copy original
  expect original.restore(ticket) == [block] and text(original, block) == "abcd"
  expect duplicate.restore(ticket) == [block] and text(duplicate, block) == "abcd"
  expect original.restore(ticket) fails Gone {}
  expect duplicate.restore(ticket) fails Gone {}
}

test "a heap and its copy each go their own way, though it had searched before it was copied" {
  var (original, blocks) = full_heap(["aaaa", "bbbb", "cccc"])
  tickets = List.filled_by(3, at => original.free(blocks[at], value: at + 1))
  expect place(edit original, 4) == 0
  var duplicate = copy original

  expect restored(edit original, tickets[1]) == "bbbb"
  expect place(edit original, 4) == 8
  expect original.restore(tickets[2]) fails Gone {}

  expect place(edit duplicate, 4) == 4
  expect restored(edit duplicate, tickets[2]) == "cccc"
}

test "a group with a freed or repeated block is refused whole" {
  var heap = UndoHeap(8, id: 1)
  kept = put(edit heap, "kept")
  freed = put(edit heap, "free")
  ticket = heap.free(freed, value: 1)
  culprit = each(kept, freed)
  expect heap.free_group([kept, culprit], value: 1) fails NotLive { .. }
  expect text(heap, kept) == "kept" and heap.can_restore(ticket)
}

test "a block of no bytes fits in a full heap, and is freed and restored like any other" {
  capacity = each(0, 4)
  var heap = UndoHeap(capacity, id: 1)
  _ = heap.allocate(capacity)
  empty = heap.allocate(0)
  expect heap.restore(heap.free(empty, value: 1)) == [empty]
  expect text(heap, empty) == ""
  expect heap.allocate(1) fails NoRoom { size: 1 }
}

test "a group with no bytes outlasts a request for the whole heap" {
  var (heap, blocks) = full_heap(["", "bbbb"])
  empty = heap.free(blocks[0], value: 0)
  b = heap.free(blocks[1], value: 9)
  expect place(edit heap, 4) == 0
  expect heap.restore(b) fails Gone {}
  expect heap.restore(empty) == [blocks[0]]
}

// Builds a full heap from a picture with one letter for each block of one byte. "#" is live, "." is
// empty, and "a", "b" and so on are groups, which are freed in that order with the given values.
// Then it allocates, and returns the letters of the groups that were lost.
fn sacrificed(picture: Str, values: [Value], size: Size) -> Text {
  var heap = UndoHeap(picture.size, id: 1)
  cells = List.filled_by(picture.size, at => (picture[at], heap.allocate(1)))
  for (letter, block) in cells {
    if letter == '.' { heap.discard(heap.free(block, value: 0)) }
  }

  var tickets = List<Ticket>()
  for at, value in values {
    members = cells.filter(((letter, _)) => letter == 'a' + at).map(((_, block)) => block)
    tickets.push(heap.free_group(members, value))
  }

  _ = heap.allocate(size)
  var lost = ""
  for at, ticket in tickets {
    if not heap.can_restore(ticket) { lost.add("{Char(u8('a' + at))}") }
  }

  lost
}

const most = Int.max_value()

test sacrificed {
  // A hole that fits is used, even if a group is worth nothing.
  "aa#..", [0], 2                              => ""
  // Holes and freed neighbors make up a stretch together.
  "#.a.#bbb", [1, 2], 3                        => "a"
  // The total decides, and not the cheapest member of a stretch.
  "ab#cc", [1, 9, 7], 2                        => "c"
  "ab#cc", [3, 3, 7], 2                        => "ab"
  // A group counts once, however its blocks are interleaved.
  "aba#ccc", [4, 1, 6], 3                      => "ab"
  // A group still counts after one of its blocks has left the window.
  "abac#ddd", [9, 1, 1, 5], 3                  => "d"
  // A tie loses the fewest groups, and then the oldest.
  "ab#cc", [0, 0, 0], 2                        => "c"
  "cab", [5, 5, 5], 1                          => "a"
  // Totals can be larger than any Int.
  "abc#dee", [most, most, most, most, most], 3 => "de"
}

test "losing one block loses its group, whose other blocks become empty space" {
  var heap = UndoHeap(7, id: 1)
  left = put(edit heap, "abc")
  other = put(edit heap, "-")
  right = put(edit heap, "def")
  ticket = heap.free_group([left, right], value: 1)
  other_ticket = heap.free(other, value: 2)

  _ = put(edit heap, "xyz")
  expect heap.restore(ticket) fails Gone {}
  expect not heap.is_live(left) and not heap.is_live(right)
  _ = put(edit heap, "uvw")
  expect heap.restore(other_ticket) == [other] and text(heap, other) == "-"
}

test "a request that can't be met sacrifices nothing" {
  var heap = UndoHeap(5, id: 1)
  left = put(edit heap, "ab")
  _ = put(edit heap, "#")
  ticket = heap.free_group([left, put(edit heap, "cd")], value: 0)
  expect heap.allocate(each(3, 6, 1 << 56)) fails NoRoom { .. }
  expect heap.can_restore(ticket)
}

test "a request is judged on the heap as it stands, though keeping an undo has spread it out" {
  var heap = UndoHeap(10, id: 1)
  ticket = heap.free(heap.allocate(4), value: 1)
  var without_undo = copy heap
  _ = heap.allocate(4)
  expect heap.allocate(6) fails NoRoom { size: 6 }
  var restored = copy heap
  expect restored.restore(ticket) succeeds

  // By now it's too late for discarding to help.
  heap.discard(ticket)
  expect heap.allocate(6) fails NoRoom { size: 6 }

  without_undo.discard(ticket)
  _ = without_undo.allocate(4)
  expect without_undo.allocate(6) succeeds
}

test "a block can be written from another, whichever comes first" {
  var heap = UndoHeap(8, id: 1)
  blocks = [put(edit heap, "left"), put(edit heap, ""), put(edit heap, "ri")]
  target = blocks[each(0..3)]
  source = blocks[each(0..3)]
  if target == source {
    expect heap.edit_from(target, source, (edit _, _) => panic("lent")) fails NotLive {
      block: target,
    }

    return
  }

  original = text(heap, source)
  heap.edit_from(target, source, (edit to, from) => {
    expect from == original.bytes
    to.fill('!')
  })

  expect text(heap, target) == "!".repeat(heap.bytes(target).size)
    and text(heap, source) == original

  _ = heap.free(each(target, source), value: 1)
  expect heap.edit_from(target, source, (edit _, _) => {}) fails NotLive { .. }
}

test "a block that's both target and source is refused, whether or not it's live" {
  var (heap, block) = heap_with("abcd", id: 1)
  expect heap.edit_from(block, block, (edit _, _) => panic("lent")) fails NotLive { block }
  expect text(heap, block) == "abcd"

  ticket = heap.free(block, value: 1)
  expect heap.edit_from(block, block, (edit _, _) => panic("lent")) fails NotLive { block }
  expect heap.restore(ticket) == [block] and text(heap, block) == "abcd"
}

data GaveUp {}

test "a change that fails passes its failure on, and keeps what it had written" {
  var heap = UndoHeap(4, id: 1)
  target = put(edit heap, "ab")
  source = put(edit heap, "cd")
  expect heap.edit_from(target, source, (edit to, from) => {
    to[0] = from[0]
    fail GaveUp {}
  }) fails GaveUp {}

  expect text(heap, target) == "cb" and text(heap, source) == "cd"
}

test "each failure says what went wrong" {
  expect NoRoom { size: 1 }.text() == "the live blocks leave no room for 1 byte"
  expect Gone {}.text() == "the ticket's blocks are gone, or it's from another heap"
  expect NotNewest {}.text() == "a newer step of the ticket's history has to be restored first"
}

// free_group's claim says that it's only refused for a block that isn't live, or is repeated.
test "a refused group's message is true of a freed, a foreign and a repeated block" {
  (_, foreign) = heap_with("a", id: 2)
  var heap = UndoHeap(2, id: 1)
  kept = put(edit heap, "a")
  freed = put(edit heap, "b")
  _ = heap.free(freed, value: 1)
  message = {
    _ = heap.free_group([kept, each(freed, foreign, kept)], value: 1)
    ""
  } catch refusal {
    "{refusal}"
  }

  expect message == "the block has already been freed, is from another heap, or is given twice"
}
