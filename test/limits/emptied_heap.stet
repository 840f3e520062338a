// Times calls in a heap that held millions of small tiles, and was then emptied.

import random
import undelete { NoRoom, Ticket, UndoHeap }
import ./checks { check, check_brief_time, time_used }
import ./tiles { Freeing, capacity, fill, tile_size }

// Returns an empty heap that was once full of freed tiles.
fn emptied(count: Size, freeing: Freeing) -> UndoHeap {
  var rng = random.new(1), heap = UndoHeap(capacity, id: 1)
  var tiles = fill(edit heap, count, capacity / count)
  rng.shuffle(edit tiles)
  for at, tile in tiles { _ = heap.free(tile, value: 0, freeing.history(at)) }
  heap.discard(heap.free(heap.allocate(capacity), value: 0))
  heap
}

// Returns the time of the slowest call. The single requests would take next to none.
fn ask_for_pairs(freeing: Freeing) -> Duration {
  var heap = emptied(1 << 20, freeing), slowest = 0ms
  _ = fill(edit heap, 65_000, tile_size)
  for _ in 0..9 {
    start = time_used()
    _ = heap.allocate_all([tile_size, tile_size])
    slowest = max(slowest, time_used() - start)
  }

  slowest
}

fn ask_for_too_many(freeing: Freeing) {
  var heap = emptied(1 << 20, freeing)
  tiles = fill(edit heap, 65_536, tile_size)
  for at in 0..2 { heap.bytes(tiles[at]).fill(u8(at + 1)) }
  steps = tiles[..2].map(tile => heap.free(tile, value: 1, history: 1))

  refused_size = {
    _ = heap.allocate_all(List.filled(3, tile_size))
    0
  } catch NoRoom { size } {
    size
  }

  check(refused_size == tile_size, "a third tile is refused")
  check(heap.steps(1) == steps, "both steps are still listed")
  for at in reverse 0..2 {
    check(heap.bytes(heap.restore(steps[at])[0]).all(byte => byte == at + 1), "each step restores")
  }
}

// Fills an empty heap with steps of one history, in no order.
fn fill_with_steps(edit heap: UndoHeap, size: Size, edit rng: random.Rng) -> List<Ticket> {
  var tiles = fill(edit heap, capacity / size, size)
  rng.shuffle(edit tiles)
  tiles.map(tile => heap.free(tile, rng.between(1, 100), history: 1))
}

// Makes 21 requests for a tile, and returns their times, least first.
fn ask_among_steps(size: Size) -> List<Duration> {
  var rng = random.new(1), heap = emptied(1 << 21, :history_each)
  var steps = fill_with_steps(edit heap, size, edit rng), times = List<Duration>()
  for at in 0..21 {
    start = time_used()
    tile = heap.allocate(size)
    times.push(time_used() - start)
    check(heap.steps(1) == steps[at + 1..], "a request loses just the oldest step")
    steps.push(heap.free(tile, rng.between(1, 100), history: 1))
  }

  times.sorted()
}

// This request fits in no step, so the window has to slide over the whole heap.
fn ask_across_steps(size: Size) -> Duration {
  var rng = random.new(1), heap = emptied(1 << 21, :history_each)
  _ = fill_with_steps(edit heap, size, edit rng)
  start = time_used()
  block = heap.allocate(2 * size)
  taken = time_used() - start
  check(heap.is_live(block), "the request is granted")
  taken
}

fn main() {
  check_brief_time(10ms, "the slowest request among 65,536", () => ask_among_steps(tile_size)[20])
  check_brief_time(100us, "a typical request among 64", () => ask_among_steps(16 << 20)[10])
  check_brief_time(10ms, "a request for two tiles' width", () => ask_across_steps(tile_size))

  for freeing in Freeing.all {
    check_brief_time(20ms, "asking for two tiles, after {freeing}", () => ask_for_pairs(freeing))
    ask_for_too_many(freeing)
  }
}
