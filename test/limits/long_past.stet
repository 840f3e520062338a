// Times calls in a heap that once held far more blocks and histories than it does now.

import random
import undelete { Block, NoRoom, UndoHeap }
import ./checks { check, check_brief_time, time_used }

const capacity = 1 << 30
const tile_size = 16 << 10

// How tiles are freed.
type Freeing = ordinary | one_history | history_each

fn Freeing.history(self, tile: Int) -> Int? {
  match self {
    :ordinary => none
    :one_history => 1
    :history_each => tile
  }
}

fn fill(edit heap: UndoHeap, count: Size, size: Size) -> List<Block> {
  List.filled_by(count, _ => heap.allocate(size))
}

// Returns an empty heap that was once full of freed tiles.
fn emptied(count: Size, freeing: Freeing) -> UndoHeap {
  var rng = random.new(1), heap = UndoHeap(capacity, id: 1)
  var tiles = fill(edit heap, count, capacity / count)
  rng.shuffle(edit tiles)
  for at, tile in tiles { _ = heap.free(tile, value: 0, freeing.history(at)) }
  heap.discard(heap.free(heap.allocate(capacity), value: 0))
  heap
}

// Returns the time of the slowest call. The single requests would take next to none.
fn ask_for_pairs(freeing: Freeing) -> Duration {
  var heap = emptied(1 << 20, freeing), slowest = 0ms
  _ = fill(edit heap, 65_000, tile_size)
  for _ in 0..9 {
    start = time_used()
    _ = heap.allocate_all([tile_size, tile_size])
    slowest = max(slowest, time_used() - start)
  }

  slowest
}

fn ask_for_too_many(freeing: Freeing) {
  var heap = emptied(1 << 20, freeing)
  tiles = fill(edit heap, 65_536, tile_size)
  for at in 0..2 { heap.bytes(tiles[at]).fill(u8(at + 1)) }
  steps = tiles[..2].map(tile => heap.free(tile, value: 1, history: 1))

  refused_size = {
    _ = heap.allocate_all(List.filled(3, tile_size))
    0
  } catch NoRoom { size } {
    size
  }

  check(refused_size == tile_size, "a third tile is refused")
  check(heap.steps(1) == steps, "both steps are still listed")
  for at in reverse 0..2 {
    check(heap.bytes(heap.restore(steps[at])[0]).all(byte => byte == at + 1), "each step restores")
  }
}

fn main() {
  for freeing in Freeing.all {
    check_brief_time(20ms, "asking for two tiles, after {freeing}", () => ask_for_pairs(freeing))
    ask_for_too_many(freeing)
  }
}
