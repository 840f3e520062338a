// Times how much longer `allocate_all` takes than its single requests, in a 1 GiB heap of 65,536
// tiles. It doesn't touch their bytes, so this is the cost of the bookkeeping alone.

import random
import undelete { NoRoom, UndoHeap }

const tile_size = 16 << 10
const tile_count = 1 << 16

// Each tile is freed on its own, as a step of one of the histories if there are any. Beforehand,
// the heap has searched for room for this many different sizes, and has kept floors for each.
data Load { name: Text, histories: Int = 0, earlier_sizes: Int = 0 }

const loads: List<Load> = [
  Load { name: "ordinary groups" },
  Load { name: "ordinary groups, 16 sizes", earlier_sizes: 16 },
  Load { name: "3 histories", histories: 3 },
  Load { name: "65,536 histories", histories: tile_count },
  Load { name: "65,536 histories, 16 sizes", histories: tile_count, earlier_sizes: 16 },
]

fn full_heap(load: Load) -> UndoHeap {
  var rng = random.new(1), heap = UndoHeap(tile_count * tile_size, id: 1)

  // This shuffles the heap's records, as long use does.
  var tiles = List.filled_by(tile_count, _ => heap.allocate(tile_size))
  rng.shuffle(edit tiles)
  heap.discard(heap.free_group(tiles, value: 0))

  tiles = List.filled_by(tile_count, _ => heap.allocate(tile_size))

  // These are refused, but the floors that were made for them stay.
  for shift in reverse 0..load.earlier_sizes {
    _ = heap.allocate(1 << shift) catch NoRoom { .. } {}
  }

  rng.shuffle(edit tiles)
  for at, tile in tiles {
    history = if load.histories > 0 { at % load.histories } else { none }
    _ = heap.free(tile, rng.below(1000), history)
  }

  heap
}

// Returns the median time of a call on a few fresh heaps, in microseconds.
fn time_call(load: Load, edit pixels: [u8], call: fn(edit UndoHeap) fails NoRoom) -> Int {
  var times = List<Int>()
  for _ in 0..7 {
    var heap = full_heap(load)

    // This pushes the heap's records out of the cache, as work on a photo would.
    for edit pixel in pixels { pixel +%= 1 }
    start = Clock.monotonic()
    call(edit heap) catch NoRoom { .. } {}
    times.push((Clock.monotonic() - start).micros())
  }

  times.sort()
  times[3]
}

fn measure(load: Load, outcome: Str, sizes: [Size], edit pixels: [u8]) {
  singly = time_call(load, edit pixels, (edit heap) => {
    for size in sizes { _ = heap.allocate(size) }
  })

  at_once = time_call(load, edit pixels, (edit heap) => { _ = heap.allocate_all(sizes) })
  name = "{load.name}, {outcome}"
  extra = (at_once - singly).with_commas()
  Console.print("{name.pad_end(40)}{singly.with_commas().pad_start(7)} µs singly, and {extra} more")
}

fn main() {
  var pixels = List.filled(64 << 20, u8(0))
  for load in loads {
    measure(load, "granted", [tile_size, tile_size], edit pixels)
    measure(load, "refused", [tile_size, tile_count * tile_size], edit pixels)
  }
}
