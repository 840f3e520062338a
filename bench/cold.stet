// Times a heap's first call with a cold cache, in a 1 GiB heap that's full of freed tiles.

import random
import undelete { NoRoom, UndoHeap }

pub const tile_size = 16 << 10
pub const tile_count = 1 << 16

// Each tile is freed on its own, in no order, as a step of one of the histories if there are any.
// Beforehand, the heap has searched for this many different sizes, and has kept floors for each.
pub data Past { histories: Int = 0, earlier_sizes: Int = 0 }

fn full_heap(past: Past) -> UndoHeap {
  var rng = random.new(1), heap = UndoHeap(tile_count * tile_size, id: 1)

  // This shuffles the heap's records, as long use does.
  var tiles = List.filled_by(tile_count, _ => heap.allocate(tile_size))
  rng.shuffle(edit tiles)
  heap.discard(heap.free_group(tiles, value: 0))

  tiles = List.filled_by(tile_count, _ => heap.allocate(tile_size))

  // These are refused, but the floors that were made for them stay.
  for shift in reverse 0..past.earlier_sizes {
    _ = heap.allocate(1 << shift) catch NoRoom { .. } {}
  }

  rng.shuffle(edit tiles)
  for at, tile in tiles {
    history = if past.histories > 0 { at % past.histories } else { none }
    _ = heap.free(tile, rng.below(1000), history)
  }

  heap
}

// Returns the median time of a call, in microseconds. Each try has a fresh heap, since a later call
// may find an earlier one's leftovers.
pub fn time_call(past: Past, edit pixels: [u8], call: fn(edit UndoHeap) fails NoRoom) -> Int {
  var times = List<Int>()
  for _ in 0..7 {
    var heap = full_heap(past)

    // This pushes the heap's records out of the cache, as work on a photo would.
    for edit pixel in pixels { pixel +%= 1 }
    start = Clock.monotonic()
    call(edit heap) catch NoRoom { .. } {}
    times.push((Clock.monotonic() - start).micros())
  }

  times.sorted()[times.size / 2]
}

// Returns pixels for `time_call`, which are more than a cache holds.
pub fn photo() -> List<u8> { List.filled(64 << 20, u8(0)) }
