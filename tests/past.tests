// What a call asks of the memory allocator shows what it copies or sets up, and doesn't vary as its
// time does.

import sim
import undelete { NoRoom, UndoHeap }

const tile_count = 64

// Returns a heap whose tiles are steps. Beside each, it once had this many other steps, which each
// had a history of their own.
fn heap_after(crowd: Size) -> UndoHeap {
  var heap = UndoHeap(4 * tile_count, id: 1)
  tickets = List.filled_by(tile_count * (crowd + 1), at => {
    is_tile = at % (crowd + 1) == 0
    heap.free(heap.allocate(if is_tile { 4 } else { 0 }), value: 1, if is_tile { -1 } else { at })
  })

  for at, ticket in tickets {
    if at % (crowd + 1) != 0 { heap.discard(ticket) }
  }

  heap
}

fn bytes_for_calls(crowd: Size) -> Int {
  var heap = heap_after(crowd)
  sim.bytes_allocated(() => {
    _ = heap.allocate(8)
    _ = heap.allocate_all([8, 8, 4 * tile_count]) catch NoRoom { .. } {}
  })
}

// Each of those may still cost a few bits.
test "a call doesn't copy or set up a record for each block or history that has gone" {
  set_time_limit(120s)
  expect bytes_for_calls(crowd: 500) - bytes_for_calls(crowd: 0) < 4 * 500 * tile_count
}
