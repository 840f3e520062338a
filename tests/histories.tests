// Examples of undo histories, through the public calls.

import random
import undelete { Block, Gone, NoRoom, NotLive, NotNewest, Ticket, UndoHeap }
import ./helpers { full_heap, place, restored }

test "a sacrificed step takes the older ones with it, even one with no bytes" {
  var (heap, blocks) = full_heap(["aaaa", "xxxx", "bbbbbbbb", "yyyy", "cccc"])
  a = heap.free(blocks[0], value: 7, history: 1)
  empty = heap.free_group([], value: 3, history: 1)
  b = heap.free(blocks[2], value: 1, history: 1)
  c = heap.free(blocks[4], value: 1, history: 1)
  expect heap.allocate(9) fails NoRoom { size: 9 }
  expect heap.steps(1) == [a, empty, b, c]

  expect place(edit heap, 8) == 8
  for ticket in [a, empty, b] { expect heap.restore(ticket) fails Gone {} }
  expect heap.steps(1) == [c]
  expect place(edit heap, 4) == 0
  expect restored(edit heap, c) == "cccc"
}

test "steps come back newest first, and a new one goes on top of those that remain" {
  var (heap, blocks) = full_heap(["aaaa", "bbbb", "cccc", "dddd"])
  a = heap.free(blocks[0], value: 1, history: 1)
  b = heap.free(blocks[1], value: 1, history: 1)
  c = heap.free(blocks[2], value: 1, history: 1)
  expect [a, b, c].map(ticket => heap.can_restore(ticket)) == [false, false, true]
  for ticket in [a, b] { expect heap.restore(ticket) fails NotNewest {} }
  expect heap.steps(1) == [a, b, c]

  expect restored(edit heap, c) == "cccc"
  heap.discard(c)
  expect heap.free_group([blocks[3], blocks[3]], value: 1, history: 1) fails NotLive { .. }
  expect heap.steps(1) == [a, b]

  d = heap.free(blocks[3], value: 1, history: 1)
  expect heap.steps(1) == [a, b, d]
  expect [d, b, a].map(ticket => restored(edit heap, ticket)) == ["dddd", "bbbb", "aaaa"]
  expect heap.steps(1).is_empty()
}

test "a discarded step takes only the older steps of its own history, in its own heap" {
  var (heap, blocks) = full_heap(["aaaa", "bbbb", "cccc", "dddd"])
  a = heap.free(blocks[0], value: 9, history: 1)
  b = heap.free(blocks[1], value: 9, history: 1)
  c = heap.free(blocks[2], value: 9, history: 1)
  d = heap.free(blocks[3], value: 0, history: 2)
  var other = UndoHeap(16, id: 2)
  expect other.steps(1).is_empty()
  expect other.restore(a) fails Gone {}

  heap.discard(b)
  for ticket in [a, b] { expect heap.restore(ticket) fails Gone {} }
  expect heap.steps(1) == [c]
  expect place(edit heap, 8) == 0
  expect restored(edit heap, c) == "cccc" and restored(edit heap, d) == "dddd"
}

test "discarding the newest step clears a history of any name, which can then be used again" {
  name = each(0, -1, Int.min_value(), Int.max_value())
  var (heap, blocks) = full_heap(["aaaa", "bbbb", "cccc"])
  _ = heap.free(blocks[0], value: 1, history: name)
  heap.discard(heap.free(blocks[1], value: 1, history: name))
  expect heap.steps(name).is_empty()

  c = heap.free(blocks[2], value: 0, history: name)
  expect place(edit heap, 8) == 0
  expect heap.steps(name) == [c] and restored(edit heap, c) == "cccc"
}

test "a cheap step costs the dear one below it too" {
  var (heap, blocks) = full_heap(["aaaa", "bbbb", "cccc"])
  a = heap.free(blocks[0], value: 90, history: 1)
  b = heap.free(blocks[1], value: 5, history: 1)
  c = heap.free(blocks[2], value: 20)
  expect place(edit heap, 4) == 8
  expect heap.steps(1) == [a, b] and not heap.can_restore(c)
  expect place(edit heap, 4) == 0
  expect heap.steps(1) == [b] and restored(edit heap, b) == "bbbb"
}

test "a step that's in the way, and below another that is, counts once" {
  rival_value = each(25, 19)
  var (heap, blocks) = full_heap(["aaaa", "bbbb", "xxxx", "cccccccc"])
  a = heap.free(blocks[0], value: 10, history: 1)
  b = heap.free(blocks[1], value: 10, history: 1)
  c = heap.free(blocks[3], value: rival_value)
  if rival_value == 25 {
    expect place(edit heap, 8) == 0
    expect heap.steps(1).is_empty() and restored(edit heap, c) == "cccccccc"
  } else {
    expect place(edit heap, 8) == 12
    expect heap.steps(1) == [a, b]
  }
}

test "a request that fits in a step's later block takes it, unless an ordinary group is cheaper" {
  rival_value = each(4, 5, 6)
  var (heap, blocks) = full_heap(["aa", "xx", "bbbbbb", "cccc"])
  step = heap.free_group([blocks[0], blocks[2]], value: 5, history: 1)
  rival = heap.free(blocks[3], value: rival_value)
  if rival_value == 4 {
    expect place(edit heap, 4) == 10
    expect not heap.can_restore(rival) and restored(edit heap, step) == "aabbbbbb"
  } else {
    expect place(edit heap, 4) == 4
    expect not heap.can_restore(step) and restored(edit heap, rival) == "cccc"
  }
}

test "a step costs the one below it too, though that has no blocks" {
  var (heap, blocks) = full_heap(["aaaa", "bbbb"])
  empty = heap.free_group([], value: 7, history: 1)
  a = heap.free(blocks[0], value: 1, history: 1)
  _ = heap.free(blocks[1], value: 5)
  expect place(edit heap, 4) == 4
  expect heap.steps(1) == [empty, a]
  expect place(edit heap, 4) == 0
  expect heap.steps(1).is_empty()
}

// The three stretches cost 46, 45 and 43.
test "a stretch costs something of each history that it touches" {
  var (heap, blocks) = full_heap(["cccc", "dddd", "aaaa", "bbbb"])
  _ = heap.free(blocks[2], value: 40, history: 1)
  _ = heap.free(blocks[3], value: 3, history: -1)
  c = heap.free(blocks[0], value: 1, history: 1)
  d = heap.free(blocks[1], value: 2, history: -1)
  expect place(edit heap, 8) == 8
  expect heap.steps(1) == [c] and heap.steps(-1) == [d]
}

const most = Int.max_value()

test "older steps count in a tie, and in a total that's larger than any Int" {
  (values, expected) = each(([0, 5, 5], 20), ([0, 5, 6], 8), ([most, most, most], 20))
  var (heap, blocks) = full_heap(["aaaa", "xxxx", "bbbbbbbb", "yyyy", "cccccccc"])
  _ = heap.free(blocks[0], values[0], history: 1)
  _ = heap.free(blocks[2], values[1], history: 1)
  _ = heap.free(blocks[4], values[2])
  expect place(edit heap, 8) == expected
}

// An edit, and the number that each of the photo's tiles held before it.
data Edit { ticket: Ticket, first: Size, count: Size, before: List<u32> }

fn numbers_in(heap: UndoHeap, tiles: [Block]) -> List<u32> {
  tiles.map(tile => heap.bytes(tile).load_le32(0))
}

test "a photo keeps as many of its latest edits as fit, whatever they're worth" {
  set_time_limit(120s)
  var rng = random.new(each(1, 2)), heap = UndoHeap(1024 * 4096, id: 1), edits = List<Edit>()
  (lowest, highest) = each((0, 0), (0, 1000), (1, most))
  var tiles = List.filled_by(192, _ => heap.allocate(4096))
  for at, tile in tiles { heap.bytes(tile).store_le32(0, u32(at)) }

  for number in 1..=400 {
    count = rng.between(1, [8, 192][rng.below(2)])
    first = rng.between(0, 192 - count)
    before = numbers_in(heap, tiles)
    new_tiles = List.filled_by(count, _ => heap.allocate(4096))
    for at, tile in new_tiles { heap.bytes(tile).store_le32(0, u32(192 * number + at)) }
    ticket = heap.free_group(tiles[first..first + count], rng.between(lowest, highest), history: 1)
    tiles[first..first + count].copy_from(new_tiles)

    edits.push(Edit { ticket, first, count, before })
    while edits.sum(kept => kept.count) > 832 { _ = edits.remove(0) }
    expect heap.steps(1) == edits.map(kept => kept.ticket)
  }

  for last in reverse edits {
    tiles[last.first..last.first + last.count].copy_from(heap.restore(last.ticket))
    expect numbers_in(heap, tiles) == last.before
  }

  expect heap.steps(1).is_empty()
}
