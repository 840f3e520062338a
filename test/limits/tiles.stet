// The heap that the limits are set for, and how the programs in this folder fill it.

import undelete { Block, UndoHeap }

pub const capacity = 1 << 30
pub const tile_size = 16 << 10

// How tiles are freed.
pub type Freeing = ordinary | one_history | history_each

pub fn Freeing.history(self, tile: Int) -> Int? {
  match self {
    :ordinary => none
    :one_history => 1
    :history_each => tile
  }
}

pub fn fill(edit heap: UndoHeap, count: Size, size: Size) -> List<Block> {
  List.filled_by(count, _ => heap.allocate(size))
}
