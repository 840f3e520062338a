// Asks for thousands of tiles in a heap that's full of undos, some of which are steps.

import random
import undelete { Ticket, UndoHeap }
import ./checks { check, check_time, time_used }
import ./tiles { capacity, fill, tile_size }

// A freed tile.
data Undo { ticket: Ticket, offset: Size, value: Int, age: Int }

// Gets an edit's tiles, and returns where they went.
fn timed_edit(edit heap: UndoHeap, count: Size, size: Size, is_one_call: Bool) -> List<Size> {
  start = time_used()
  tiles = if is_one_call {
    heap.allocate_all(List.filled(count, size))
  } else {
    fill(edit heap, count, size)
  }

  check_time(start, 1s, "an edit of {count} tiles")
  tiles.map(tile => heap.offset(tile))
}

fn whole_photo(histories: Int, is_one_call: Bool) {
  var rng = random.new(1), heap = UndoHeap(capacity, id: 1)
  var photo = fill(edit heap, 16_384, tile_size)
  var steps = List.filled(histories, Deque<Undo>())
  for age in 0..49_152 {
    replaced = replace(edit photo[rng.below(16_384)], heap.allocate(tile_size))
    offset = heap.offset(replaced)
    value = rng.between(1, 100)
    at = rng.below(histories)
    ticket = heap.free(replaced, value, history: at + 1)
    steps[at].push_back(Undo { ticket, offset, value, age })
  }

  for offset in timed_edit(edit heap, 16_384, tile_size, is_one_call) {
    oldest =
      steps.map(left => if left.first() is some(undo) { (undo.value, undo.age) } else { (101, 0) })
    cheapest = oldest.find_min_by(price => price) else panic("there's a history")
    check(steps[cheapest].pop_front()?.offset == offset, "the cheapest oldest step goes")
  }

  for at, left in steps {
    check(heap.steps(at + 1) == left.map(undo => undo.ticket), "the other steps remain")
  }
}

fn one_dear_step() {
  size = 4 << 10
  var rng = random.new(1), heap = UndoHeap(capacity, id: 1), undos = List<Undo>()
  tiles = fill(edit heap, 262_144, size)
  step = heap.free(tiles[0], value: 1_000_000, history: 1)
  for age, tile in tiles[1..] {
    offset = heap.offset(tile)
    value = rng.between(1, 100)
    undos.push(Undo { ticket: heap.free(tile, value), offset, value, age })
  }

  cheapest = undos.sorted_by(undo => (undo.value, undo.age))[..12_000].map(undo => undo.offset)
  check(timed_edit(edit heap, 12_000, size, is_one_call: true) == cheapest, "the cheapest tiles go")
  check(heap.restore(step) == tiles[..1], "the step still restores")
}

// Draws the tiles' size, and how the undos are grouped, valued and shared among histories. Some
// have no bytes. Then a long edit is made in parts, each of which frees its old tiles as an undo.
fn any_edit(seed: Int) {
  var rng = random.new(seed)
  size = rng.between(8000, 20_000)
  histories = [1, 2, 100][rng.below(3)]
  percent_of_steps = [1, 50, 100][rng.below(3)]
  most_tiles = [1, 4, 200][rng.below(3)]
  (lowest, highest) = [(0, 0), (1, 100), (Int.max_value() - 1, Int.max_value())][rng.below(3)]
  part = [1, 2000, 16_000][rng.below(3)]

  var heap = UndoHeap(capacity, id: 1)
  var tiles = fill(edit heap, capacity / size, size)
  rng.shuffle(edit tiles)
  while tiles.size > 16_200 {
    var group = tiles.split_off(tiles.size - rng.between(0, most_tiles))
    if rng.below(10) == 0 { group.insert(0, heap.allocate(0)) }
    history = if rng.below(100) < percent_of_steps { rng.below(histories) } else { none }
    _ = heap.free_group(group, rng.between(lowest, highest), history)
  }

  _ = heap.free_group([], value: 0, history: -1)
  start = time_used()
  for old_tiles in tiles[..16_000].chunks(part) {
    if part == 1 { _ = heap.allocate(size) } else { _ = heap.allocate_all(List.filled(part, size)) }
    _ = heap.free_group(old_tiles, rng.between(lowest, highest), history: rng.below(histories))
  }

  check_time(start, 1s, "the edit with seed {seed}")
}

fn main() {
  for seed in 0..40 { any_edit(seed) }
  for histories in [1, 100] {
    for is_one_call in [true, false] { whole_photo(histories, is_one_call) }
  }

  one_dear_step()
}
