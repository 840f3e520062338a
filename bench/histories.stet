// Times a heap of 65,536 tiles whose freed groups are steps of histories. It doesn't touch their
// bytes, so this is the cost of the bookkeeping alone.

import undelete { UndoHeap }
import ./cold { Past, photo, tile_count, tile_size, time_call }

fn time_sacrifice(histories: Int, tiles: Int, edit pixels: [u8]) {
  time = time_call(Past { histories }, edit pixels, (edit heap) => {
    _ = heap.allocate(tiles * tile_size)
  })

  name = "{tiles.with_noun("tile")} from {histories.with_noun("history", "histories")}"
  Console.print("{name.pad_end(45)}{time.with_commas().pad_start(7)} µs")
}

// Times a request that fits a hole, adding it as a step, restoring it and discarding it.
fn time_step(steps: Int) {
  var heap = UndoHeap(steps + 1, id: 1)
  for _ in 0..steps { _ = heap.free(heap.allocate(1), value: 1, history: 1) }

  rounds = 1_000_000
  start = Clock.monotonic()
  for _ in 0..rounds {
    block = heap.allocate(1)
    heap.restore(heap.free(block, value: 1, history: 1))
    heap.discard(heap.free(block, value: 0))
  }

  nanoseconds = (Clock.monotonic() - start).micros() * 1000 / rounds
  name = "add and restore a step, on top of {steps.with_commas()}"
  Console.print("{name.pad_end(45)}{nanoseconds.with_commas().pad_start(7)} ns")
}

fn main() {
  var pixels = photo()
  for histories in [1, 100, 5000, 20_000, tile_count] {
    for tiles in [1, 16, 1000, 30_000] { time_sacrifice(histories, tiles, edit pixels) }
  }

  for steps in [0, 10, 1_000_000] { time_step(steps) }
}
