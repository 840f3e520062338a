// A tiny photo editor with undo, and no memory set aside for it. An edit writes new tiles, and
// frees the old ones as a step of a history. So once an edit can't be undone, nor can any before
// it.

import undelete { Block, Gone, Ticket, UndoHeap, Value }

const tile_size = 64 * 64
const tiles_in_photo = 4
const undo_history = 1

// The edit replaced `count` tiles, starting at `first`.
data Edit { name: Text, first: Size, count: Size, ticket: Ticket }

type Editor { heap: UndoHeap, tiles: List<Block>, edits: List<Edit> = [] }

// Opens a gray photo, in a heap that has room for twelve tiles. Each photo that's opened needs an
// id that no other has had.
fn Editor.new(id: Int) -> Editor {
  var heap = UndoHeap(12 * tile_size, id)
  tiles = heap.allocate_all(List.filled(tiles_in_photo, tile_size))
  for tile in tiles { heap.bytes(tile).fill(100) }
  Editor { heap, tiles }
}

// `value` says how much the user would mind not being able to undo this.
fn Editor.apply(
  edit self,
  name: Str,
  first: Size,
  count: Size,
  value: Value,
  filter: fn(u8) -> u8,
) {
  // If there's no room for all of the new tiles, this fails, and costs no undo.
  new_tiles = @heap.allocate_all(List.filled(count, tile_size))
  for at, tile in new_tiles {
    @heap.edit_from(tile, @tiles[first + at], (edit pixels, original) => {
      for i, pixel in original { pixels[i] = filter(pixel) }
    })
  }

  ticket = @heap.free_group(@tiles[first..first + count], value, history: undo_history)
  @tiles[first..first + count].copy_from(new_tiles)
  @edits.push(Edit { name, first, count, ticket })
  @show("{name} (worth {value})")
}

// Puts back the tiles that the latest edit replaced.
fn Editor.undo(edit self) {
  last = @edits.pop() else return
  old_tiles = @heap.restore(last.ticket) catch Gone {} {
    @show("undo {last.name}: gone")
    return
  }

  edit replaced = @tiles[last.first..last.first + last.count]
  @heap.discard(@heap.free_group(replaced, value: 0))
  replaced.copy_from(old_tiles)
  @show("undo {last.name}")
}

fn Editor.show(self, action: Str) {
  shades = @tiles.map(tile => "{@heap.bytes(tile)[0]}".pad_start(3)).join(" ")
  undoable = @edits.last_items(@heap.steps(undo_history).size).map(each => each.name)
  names = if undoable.is_empty() { "nothing" } else { undoable.join(", ") }
  Console.print("{action.pad_end(22)}{shades}   can undo: {names}")
}

fn main() {
  var editor = Editor(id: 1)
  editor.show("open")
  editor.apply("retouch", first: 0, count: 2, value: 90, filter: pixel => pixel / 2)
  editor.apply("invert", first: 2, count: 2, value: 5, filter: pixel => 255 - pixel)
  editor.apply("brighten", first: 0, count: 4, value: 20, filter: pixel => pixel.saturating_add(30))

  // The heap is full now. The invert is worth least, but losing it would lose the retouch too, so
  // just the retouch goes.
  editor.apply("burn", first: 1, count: 1, value: 40, filter: pixel => pixel / 4)
  for _ in 0..4 { editor.undo() }
}
