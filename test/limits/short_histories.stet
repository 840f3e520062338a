// Makes a thousand histories long in turn, and cuts each back. It writes no tile's bytes, so its
// memory is that of the heap's records.

import random
import undelete { UndoHeap }
import ./checks { check, check_peak_memory }

const tile_size = 16 << 10

type Cut = discarded | restored

fn cut_back(edit heap: UndoHeap, history: Int, cut: Cut) {
  steps = heap.steps(history)
  match cut {
    :discarded => heap.discard(steps[steps.size - 2])
    :restored => for step in reverse steps[1..] {
      heap.discard(heap.free_group(heap.restore(step), value: 0))
    }
  }
}

fn grow_and_cut(cut: Cut) {
  var heap = UndoHeap(1 << 30, id: 1)
  for history in 0..1000 {
    for _ in 0..64_000 { _ = heap.free(heap.allocate(tile_size), value: 1, history) }
    cut_back(edit heap, history, cut)
  }

  for history in 0..1000 {
    check(heap.steps(history).size == 1, "each history has one step")
  }

  check_peak_memory(40 << 20, "a heap whose steps were {cut}")
}

type Loss = discarded_at_once | discarded_in_turn | sacrificed

// Each history keeps a few steps, which are dear. It loses the older ones in the given way, and has
// the newer ones restored. Each has a length of its own.
fn any_cuts(loss: Loss) {
  var rng = random.new(Int(loss)), heap = UndoHeap(1 << 30, id: 1), all_kept = 0
  for history in 0..300 {
    older = [1, rng.between(33_000, 50_000)][rng.below(2)]
    kept = rng.between(1, 20)
    newer = if older == 1 { rng.between(33_000, 50_000) } else { rng.below(10_000) }
    steps = List.filled_by(older + kept + newer, at => {
      heap.free(heap.allocate(tile_size), value: if at < older { 0 } else { 1 }, history)
    })

    for step in reverse steps[older + kept..] {
      heap.discard(heap.free_group(heap.restore(step), value: 0))
    }

    all_kept += kept
    match loss {
      :discarded_at_once => heap.discard(steps[older - 1])
      :discarded_in_turn => for step in steps[..older] { heap.discard(step) }
      :sacrificed => {
        tiles = List.filled_by(65_536 - all_kept, _ => heap.allocate(tile_size))
        heap.discard(heap.free_group(tiles, value: 0))
      }
    }

    check(heap.steps(history) == steps[older..older + kept], "the steps between are kept")
  }

  check_peak_memory(40 << 20, "a heap whose older steps were {loss}")
}

fn main() {
  for loss in Loss.all { any_cuts(loss) }
  for cut in Cut.all { grow_and_cut(cut) }
}
