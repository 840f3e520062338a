// Times calls in a heap that once held far more blocks and histories than it does now.

import random
import undelete { Block, NoRoom, Ticket, UndoHeap }
import ./checks { check_brief_time, time_used }
import ./tiles { Freeing, capacity, fill, tile_size }

// Returns a heap of 65,536 freed tiles, which once had a crowd of 7 to 31 other blocks for each.
// The crowd has no bytes, so the tiles can stay through it all, with their records scattered among
// its own. Or else they come after it has gone. The heap may have searched for many sizes by then.
fn any_past(seed: Int, do_tiles_stay: Bool) -> UndoHeap {
  var rng = random.new(seed), heap = UndoHeap(capacity, id: 1)
  crowd_freeing = Freeing.all[seed % 3]
  tile_histories = [0, 1, 100, 20_000][seed % 4]
  crowd = rng.between(7, 31)
  earlier_sizes = [0, 16][rng.below(2)]

  var blocks = List.filled_by(65_536 * (crowd + 1), at => {
    heap.allocate(if do_tiles_stay and at % (crowd + 1) == 0 { tile_size } else { 0 })
  })

  if not do_tiles_stay { blocks.push(heap.allocate(capacity)) }
  for shift in reverse 0..earlier_sizes {
    _ = heap.allocate(1 << shift) catch NoRoom { .. } {}
  }

  var leaving = List<Ticket>()
  rng.shuffle(edit blocks)
  for at, block in blocks {
    if heap.bytes(block).size == tile_size {
      free_tile(edit heap, block, tile_histories, edit rng)
    } else {
      leaving.push(heap.free(block, value: 0, crowd_freeing.history(at + 1)))
    }
  }

  rng.shuffle(edit leaving)
  for ticket in leaving { heap.discard(ticket) }
  if not do_tiles_stay {
    var tiles = fill(edit heap, 65_536, tile_size)
    rng.shuffle(edit tiles)
    for tile in tiles { free_tile(edit heap, tile, tile_histories, edit rng) }
  }

  heap
}

fn free_tile(edit heap: UndoHeap, tile: Block, histories: Int, edit rng: random.Rng) {
  history = if histories > 0 { -rng.below(histories) } else { none }
  _ = heap.free(tile, rng.between(1, 100), history)
}

// Returns how much longer a call takes than its single requests. It's refused after a sacrifice, so
// it has to put everything back, and then the single requests find the same heap.
fn extra_for_one_call(edit heap: UndoHeap) -> Duration {
  sizes: List<Size> = [tile_size, tile_size, capacity]
  start = time_used()
  _ = heap.allocate_all(sizes) catch NoRoom { .. } {}
  between = time_used()
  for size in sizes {
    _ = heap.allocate(size) catch NoRoom { .. } {}
  }

  (between - start) - (time_used() - between)
}

// Returns the time of the slowest of some requests. None drops more than a few thousand steps.
fn slowest_request(edit heap: UndoHeap, sizes: [Size]) -> Duration {
  var slowest = 0ms
  for size in sizes {
    start = time_used()
    _ = heap.allocate(size) catch NoRoom { .. } {}
    slowest = max(slowest, time_used() - start)
  }

  slowest
}

fn check_past(seed: Int, do_tiles_stay: Bool) {
  check_brief_time(10ms, "a request that fits in a tile, with seed {seed}", () => {
    var heap = any_past(seed, do_tiles_stay)
    slowest_request(edit heap, [1, tile_size])
  })

  // This has little to spare where the tiles stay, and can fail on a busy machine. Rule 14 in
  // NOTES.md says why, in its first exception.
  check_brief_time(10ms, "a wider request, with seed {seed}", () => {
    var heap = any_past(seed, do_tiles_stay)
    slowest_request(edit heap, [2 * tile_size, tile_size + 1, capacity + 1])
  })

  check_brief_time(20ms, "the extra for one call, with seed {seed}", () => {
    var heap = any_past(seed, do_tiles_stay)
    extra_for_one_call(edit heap)
  })
}

fn main() {
  for seed in 0..16 { check_past(seed, do_tiles_stay: seed < 8) }
}
