// A tiny photo editor with undo, and no memory set aside for it. An edit writes new tiles, and
// frees the old ones as a group. Its ticket is all that the undo history has to keep.

import undelete { Block, Gone, Ticket, UndoHeap, Value }

const tile_size = 64 * 64
const tiles_in_photo = 4

// The edit replaced `count` tiles, starting at `first`.
data Edit { name: Text, first: Size, count: Size, ticket: Ticket }

type Editor { heap: UndoHeap, tiles: List<Block>, history: List<Edit> = [] }

// Opens a gray photo, in a heap that has room for twelve tiles. Each photo that's opened needs an
// id that no other has had.
fn Editor.new(id: Int) -> Editor {
  var heap = UndoHeap(12 * tile_size, id)
  tiles = List.filled_by(tiles_in_photo, _ => heap.allocate(tile_size))
  for tile in tiles { heap.bytes(tile).fill(100) }
  Editor { heap, tiles }
}

// `value` says how much the user would mind not being able to undo this.
fn Editor.apply(
  edit self,
  name: Str,
  first: Size,
  count: Size,
  value: Value,
  filter: fn(u8) -> u8,
) {
  // If there's no room for all of the new tiles, this fails before the photo has changed.
  var new_tiles = List<Block>()
  for _ in 0..count {
    new_tiles.push(@heap.allocate(tile_size) catch e {
      @heap.discard(@heap.free_group(new_tiles, value: 0))
      @discard_stranded()
      fail e
    })
  }

  @discard_stranded()
  for at, tile in new_tiles {
    @heap.edit_from(tile, @tiles[first + at], (edit pixels, original) => {
      for i, pixel in original { pixels[i] = filter(pixel) }
    })
  }

  ticket = @heap.free_group(@tiles[first..first + count], value)
  @tiles[first..first + count].copy_from(new_tiles)
  @history.push(Edit { name, first, count, ticket })
  @show("{name} (worth {value})")
}

// An edit that's gone is in the photo for good. Undoing an earlier edit to any of its tiles would
// wipe it off them, so those tickets are given up too.
fn Editor.discard_stranded(edit self) {
  var is_final = [false; tiles_in_photo]
  for past in reverse @history {
    edit touched = is_final[past.first..past.first + past.count]
    if touched.has(true) { @heap.discard(past.ticket) }
    if not @heap.can_restore(past.ticket) { touched.fill(true) }
  }
}

// Puts back the tiles that the latest edit in the history replaced.
fn Editor.undo(edit self) {
  last = @history.pop() else return
  old_tiles = @heap.restore(last.ticket) catch Gone {} {
    @show("undo {last.name}: gone")
    return
  }

  edit replaced = @tiles[last.first..last.first + last.count]
  @heap.discard(@heap.free_group(replaced, value: 0))
  replaced.copy_from(old_tiles)
  @show("undo {last.name}")
}

fn Editor.show(self, action: Str) {
  shades = @tiles.map(tile => "{@heap.bytes(tile)[0]}".pad_start(3)).join(" ")
  undoable = @history.filter(each => @heap.can_restore(each.ticket)).map(each => each.name)
  names = if undoable.is_empty() { "nothing" } else { undoable.join(", ") }
  Console.print("{action.pad_end(22)}{shades}   can undo: {names}")
}

fn main() {
  var editor = Editor(id: 1)
  editor.show("open")
  editor.apply("retouch", first: 0, count: 2, value: 90, filter: pixel => pixel / 2)
  editor.apply("invert", first: 2, count: 2, value: 5, filter: pixel => 255 - pixel)
  editor.apply("brighten", first: 0, count: 4, value: 20, filter: pixel => pixel.saturating_add(30))

  // The heap is full now. The retouch is the oldest edit, but the invert is worth least.
  editor.apply("burn", first: 1, count: 1, value: 40, filter: pixel => pixel / 4)
  for _ in 0..4 { editor.undo() }
}
