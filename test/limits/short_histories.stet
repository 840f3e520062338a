// Makes a thousand histories long in turn, and cuts each back. It writes no tile's bytes, so its
// memory is that of the heap's records.

import random
import undelete { Ticket, UndoHeap }
import ./checks { check, check_peak_memory }
import ./tiles { capacity, fill, tile_size }

// The ways to shorten a history. Restoring takes its newest steps, and the others its oldest.
type Shortening = discarded_at_once | discarded_in_turn | sacrificed | restored

// Gets rid of these steps. `staying` counts the heap's other tiles, which have to be dearer.
fn shorten(edit heap: UndoHeap, leaving: [Ticket], way: Shortening, staying: Size) {
  match way {
    :discarded_at_once => heap.discard(leaving[leaving.size - 1])
    :discarded_in_turn => for step in leaving { heap.discard(step) }
    :sacrificed => {
      rest = fill(edit heap, capacity / tile_size - staying, tile_size)
      heap.discard(heap.free_group(rest, value: 0))
    }
    :restored => for step in reverse leaving {
      heap.discard(heap.free_group(heap.restore(step), value: 0))
    }
  }
}

fn grow_and_cut(way: Shortening) {
  var heap = UndoHeap(capacity, id: 1)
  for history in 0..1000 {
    for _ in 0..64_000 { _ = heap.free(heap.allocate(tile_size), value: 1, history) }
    steps = heap.steps(history)
    leaving = if way is :restored { steps[1..] } else { steps[..steps.size - 1] }
    shorten(edit heap, leaving, way, staying: history + 1)
  }

  for history in 0..1000 {
    check(heap.steps(history).size == 1, "each history has one step")
  }

  check_peak_memory(40 << 20, "a heap whose steps were {way}")
}

// Each history keeps a few steps, which are dear. It loses the older ones in the given way, and has
// the newer ones restored. Each has a length of its own.
fn any_cuts(way: Shortening) {
  var rng = random.new(Int(way)), heap = UndoHeap(capacity, id: 1), all_kept = 0
  for history in 0..300 {
    older = [1, rng.between(33_000, 50_000)][rng.below(2)]
    kept = rng.between(1, 20)
    newer = if older == 1 { rng.between(33_000, 50_000) } else { rng.below(10_000) }
    steps = List.filled_by(older + kept + newer, at => {
      heap.free(heap.allocate(tile_size), value: if at < older { 0 } else { 1 }, history)
    })

    all_kept += kept
    shorten(edit heap, steps[older + kept..], :restored, staying: all_kept + older)
    shorten(edit heap, steps[..older], way, staying: all_kept)
    check(heap.steps(history) == steps[older..older + kept], "the steps between are kept")
  }

  check_peak_memory(40 << 20, "a heap whose older steps were {way}")
}

fn main() {
  for way in Shortening.all {
    if way is not :restored { any_cuts(way) }
  }

  grow_and_cut(:discarded_at_once)
  grow_and_cut(:restored)
}
