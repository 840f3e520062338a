// Times a heap of 65,536 tiles whose freed groups are steps of histories. It doesn't touch their
// bytes, so this is the cost of the bookkeeping alone.

import random
import undelete { UndoHeap }

const tile_size = 16 << 10
const tile_count = 1 << 16

// Returns a full heap, in which each tile is a step of one of the histories, in no order.
fn all_steps(histories: Int) -> UndoHeap {
  var rng = random.new(1), heap = UndoHeap(tile_count * tile_size, id: 1)

  // This shuffles the heap's records, as long use does.
  var tiles = List.filled_by(tile_count, _ => heap.allocate(tile_size))
  rng.shuffle(edit tiles)
  heap.discard(heap.free_group(tiles, value: 0))

  tiles = List.filled_by(tile_count, _ => heap.allocate(tile_size))
  rng.shuffle(edit tiles)
  for at, tile in tiles {
    _ = heap.free(tile, rng.below(1000), history: at % histories)
  }

  heap
}

// Times the first request on each of a few such heaps, since later ones may find its leftovers.
fn time_sacrifice(histories: Int, tiles: Int, edit pixels: [u8]) {
  var times = List<Int>()
  for _ in 0..5 {
    var heap = all_steps(histories)

    // This pushes the heap's records out of the cache, as work on a photo would.
    for edit pixel in pixels { pixel +%= 1 }
    start = Clock.monotonic()
    _ = heap.allocate(tiles * tile_size)
    times.push((Clock.monotonic() - start).micros())
  }

  times.sort()
  name = "{tiles.with_noun("tile")} from {histories.with_noun("history", "histories")}"
  Console.print("{name.pad_end(45)}{times[2].with_commas().pad_start(7)} µs")
}

// Times a request that fits a hole, adding it as a step, restoring it and discarding it.
fn time_step(steps: Int) {
  var heap = UndoHeap(steps + 1, id: 1)
  for _ in 0..steps { _ = heap.free(heap.allocate(1), value: 1, history: 1) }

  rounds = 1_000_000
  start = Clock.monotonic()
  for _ in 0..rounds {
    block = heap.allocate(1)
    heap.restore(heap.free(block, value: 1, history: 1))
    heap.discard(heap.free(block, value: 0))
  }

  nanoseconds = (Clock.monotonic() - start).micros() * 1000 / rounds
  name = "add and restore a step, on top of {steps.with_commas()}"
  Console.print("{name.pad_end(45)}{nanoseconds.with_commas().pad_start(7)} ns")
}

fn main() {
  var pixels = List.filled(64 << 20, u8(0))
  for histories in [1, 100, 5000, 20_000, tile_count] {
    for tiles in [1, 16, 1000, 30_000] { time_sacrifice(histories, tiles, edit pixels) }
  }

  for steps in [0, 10, 1_000_000] { time_step(steps) }
}
