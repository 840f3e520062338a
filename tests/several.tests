// Examples of asking for several blocks in one call.

import random
import undelete { Block, Gone, NoRoom, NotLive, Ticket, UndoHeap }
import ./helpers { full_heap, place, restored }

fn offsets(heap: UndoHeap, blocks: [Block]) -> List<Size> {
  blocks.map(block => heap.offset(block))
}

// Allocates in one call, and returns where the blocks went.
fn place_all(edit heap: UndoHeap, sizes: [Size]) -> List<Size> {
  blocks = heap.allocate_all(sizes)
  offsets(heap, blocks)
}

test "the blocks come in order, and are ordinary ones that can be freed alone" {
  var heap = UndoHeap(20, id: 1)
  blocks = heap.allocate_all([4, 8, 0, 8])
  expect Set.of(blocks).size == 4
  expect blocks.map(block => heap.bytes(block).size) == [4, 8, 0, 8]
  expect offsets(heap, [blocks[0], blocks[1], blocks[3]]) == [0, 4, 12]

  texts = ["aaaa", "bbbbbbbb", "", "dddddddd"]
  for at, block in blocks { heap.bytes(block).copy_from(texts[at]) }
  ticket = heap.free(blocks[1], value: 1)
  for at in [0, 2, 3] { expect heap.bytes(blocks[at]) == texts[at].bytes }
  expect restored(edit heap, ticket) == "bbbbbbbb"
}

test "an empty list gives no blocks, and costs nothing" {
  var (heap, blocks) = full_heap(["aaaa", "xxxx"])
  a = heap.free(blocks[0], value: 1)
  expect heap.allocate_all([]).is_empty()
  expect restored(edit heap, a) == "aaaa"

  var no_room = UndoHeap(0, id: 2)
  expect no_room.allocate_all([]).is_empty()
}

test "each size takes a hole that fits it" {
  var (heap, blocks) = full_heap(["aaaa", "xxxx", "bbbbbbbb", "yyyy", "cccc"])
  for at in [0, 2] { heap.discard(heap.free(blocks[at], value: 1)) }
  c = heap.free(blocks[4], value: 0)
  expect place_all(edit heap, [8, 4]) == [8, 0]
  expect restored(edit heap, c) == "cccc"
}

test "each size sacrifices the cheapest group that's left" {
  var (heap, blocks) = full_heap(["aaaa", "bbbb", "cccc"])
  a = heap.free(blocks[0], value: 30)
  b = heap.free(blocks[1], value: 10)
  c = heap.free(blocks[2], value: 20)
  expect place_all(edit heap, [4, 4]) == [4, 8]
  for ticket in [b, c] { expect heap.restore(ticket) fails Gone {} }
  for block in blocks[1..] { expect heap.bytes(block) fails NotLive { block } }
  expect restored(edit heap, a) == "aaaa"
}

test "a later size uses the rest of a group that an earlier one sacrificed" {
  var (heap, blocks) = full_heap(["aaaa", "bbbb", "cccccccc"])
  group = heap.free_group([blocks[0], blocks[2]], value: 5)
  b = heap.free(blocks[1], value: 9)
  expect place_all(edit heap, [8, 4]) == [8, 0]
  expect heap.restore(group) fails Gone {}
  expect restored(edit heap, b) == "bbbb"
}

test "each size counts the older steps that would go" {
  var (heap, blocks) = full_heap(["aaaa", "bbbb", "cccc"])
  _ = heap.free(blocks[0], value: 90, history: 1)
  b = heap.free(blocks[1], value: 5, history: 1)
  _ = heap.free(blocks[2], value: 20)
  expect place_all(edit heap, [4, 4]) == [8, 0]
  expect heap.steps(1) == [b] and restored(edit heap, b) == "bbbb"
}

test "sizes aren't reordered to make them fit, and a refused call leaves none taken" {
  var (heap, blocks) = full_heap(["aaaaaa", "xxxx", "bbbb"])
  for at in [0, 2] { heap.discard(heap.free(blocks[at], value: 1)) }
  expect heap.allocate_all([3, 3, 4]) fails NoRoom { size: 4 }
  expect heap.bytes(blocks[1]) == "xxxx".bytes
  expect place_all(edit heap, [4, 3, 3]) == [10, 0, 3]
}

test "a refused call keeps the groups and steps that its earlier sizes would have sacrificed" {
  var (heap, blocks) = full_heap(["aaaa", "bbbb", "xxxx", "cccc"])
  a = heap.free(blocks[0], value: 1, history: 1)
  empty = heap.free_group([], value: 1, history: 1)
  b = heap.free(blocks[1], value: 1, history: 1)
  c = heap.free(blocks[3], value: 1)
  last = each(1, 1 << 56)
  expect heap.allocate_all([8, 0, 4, last, 2]) fails NoRoom { size: last }
  expect heap.steps(1) == [a, empty, b]
  expect [c, b, empty, a].map(ticket => restored(edit heap, ticket)) == ["cccc", "bbbb", "", "aaaa"]
}

// The first size would take the middle of the only stretch that's long enough for the second.
test "a call is refused for nothing, though there's room for its sizes in another order" {
  var (heap, blocks) = full_heap(["aaaa", "bbbb", "cccc"])
  tickets = List.filled_by(3, at => heap.free(blocks[at], value: [9, 1, 9][at]))
  expect heap.allocate_all([4, 8]) fails NoRoom { size: 8 }
  expect tickets.all(ticket => heap.can_restore(ticket))
  expect place_all(edit heap, [8, 4]) == [0, 8]
}

test "discarding can help a refused call, since its first size then goes elsewhere" {
  var (heap, blocks) = full_heap(["aa", "bbbb", "cc"])
  tickets = List.filled_by(3, at => heap.free(blocks[at], value: [9, 1, 9][at]))
  expect heap.allocate_all([4, 4]) fails NoRoom { size: 4 }
  var undone = copy heap
  expect tickets.map(ticket => restored(edit undone, ticket)) == ["aa", "bbbb", "cc"]

  for ticket in tickets { heap.discard(ticket) }
  expect place_all(edit heap, [4, 4]) == [0, 4]
}

test "a step that has been discarded no longer counts" {
  var (heap, blocks) = full_heap(["aaaa", "bbbb", "cccc"])
  a = heap.free(blocks[0], value: 90, history: 1)
  _ = heap.free(blocks[1], value: 5, history: 1)
  c = heap.free(blocks[2], value: 20)
  heap.discard(a)
  expect place_all(edit heap, [4, 4]) == [0, 4]
  expect heap.steps(1).is_empty() and restored(edit heap, c) == "cccc"
}

test "histories that a refused call had emptied work as before" {
  var (heap, blocks) = full_heap(["aaaa", "bbbb", "cccc"])
  steps = List.filled_by(3, at => heap.free(blocks[at], value: [1, 2, 9][at], history: at + 1))
  expect heap.allocate_all([4, 4, 8]) fails NoRoom { size: 8 }
  for at, step in steps { expect heap.steps(at + 1) == [step] }

  expect restored(edit heap, steps[0]) == "aaaa"
  expect place(edit heap, 4) == 4
  expect heap.steps(1).is_empty() and heap.steps(2).is_empty() and heap.steps(3) == [steps[2]]
}

test "a photo's edits go in the same places, whether their tiles are asked for at once or singly" {
  set_time_limit(120s)
  (lowest, highest) = each((0, 0), (0, 1000), (1, Int.max_value()))
  var rng = random.new(each(1, 2))
  var at_once = UndoHeap(1024 * 4096, id: 1), singly = UndoHeap(1024 * 4096, id: 2)
  var photo = at_once.allocate_all(List.filled(192, 4096))
  var twin = List.filled_by(192, _ => singly.allocate(4096))
  var tickets = List<Ticket>(), twin_tickets = List<Ticket>()

  for _ in 0..400 {
    count = rng.between(1, [8, 192][rng.below(2)])
    tiles = at_once.allocate_all(List.filled(count, 4096))
    twin_tiles = List.filled_by(count, _ => singly.allocate(4096))
    expect offsets(at_once, tiles) == offsets(singly, twin_tiles)

    first = rng.between(0, 192 - count)
    value = rng.between(lowest, highest)
    history = rng.below(3)
    tickets.push(at_once.free_group(photo[first..first + count], value, history))
    twin_tickets.push(singly.free_group(twin[first..first + count], value, history))
    photo[first..first + count].copy_from(tiles)
    twin[first..first + count].copy_from(twin_tiles)
    for name in 0..3 {
      expect at_once.steps(name).map(step => tickets.find(step))
        == singly.steps(name).map(step => twin_tickets.find(step))
    }
  }
}
