// Makes a thousand histories long in turn, and cuts each back. It writes no tile's bytes, so its
// memory is that of the heap's records.

import undelete { UndoHeap }
import ./checks { check, check_peak_memory }

const tile_size = 16 << 10

type Cut = discarded | restored

fn cut_back(edit heap: UndoHeap, history: Int, cut: Cut) {
  steps = heap.steps(history)
  match cut {
    :discarded => heap.discard(steps[steps.size - 2])
    :restored => for step in reverse steps[1..] {
      heap.discard(heap.free_group(heap.restore(step), value: 0))
    }
  }
}

fn grow_and_cut(cut: Cut) {
  var heap = UndoHeap(1 << 30, id: 1)
  for history in 0..1000 {
    for _ in 0..64_000 { _ = heap.free(heap.allocate(tile_size), value: 1, history) }
    cut_back(edit heap, history, cut)
  }

  for history in 0..1000 {
    check(heap.steps(history).size == 1, "each history has one step")
  }

  check_peak_memory(40 << 20, "a heap whose steps were {cut}")
}

fn main() {
  for cut in Cut.all { grow_and_cut(cut) }
}
