import system { FakeLog, FakeStdout }
import undelete { NoRoom }

test "only the edit that's worth least can't be undone" {
  var stdout = FakeStdout.new()
  code = with Console = edit stdout, Log = FakeLog.new() { main() }
  expect code == 0
  expect stdout.out.utf8_lossy().lines()[4..] == [
    "burn (worth 40)        80  20 185 185   can undo: retouch, brighten, burn",
    "undo burn              80  80 185 185   can undo: retouch, brighten",
    "undo brighten          50  50 155 155   can undo: retouch",
    "undo invert: gone      50  50 155 155   can undo: retouch",
    "undo retouch          100 100 155 155   can undo: nothing",
  ]
}

test "an edit that doesn't fit leaves the photo, and the room, as they were" {
  var editor = Editor()
  _ = editor.heap.allocate(6 * tile_size)
  expect editor.apply("clear", first: 0, count: 4, value: 1, filter: _ => 0) fails NoRoom { .. }
  expect editor.tiles.all(tile => editor.heap.bytes(tile)[0] == 100)
  expect editor.heap.allocate(2 * tile_size) succeeds
}

test "an edit isn't undone from under a later one that's gone" {
  var editor = Editor()
  with Console = FakeStdout.new() {
    editor.apply("retouch", first: 0, count: 2, value: 90, filter: pixel => pixel / 2)
    editor.apply("brighten", first: 0, count: 4, value: 5, filter: pixel => pixel + 30)
    editor.apply("burn", first: 0, count: 4, value: 40, filter: pixel => pixel / 4)
    for _ in 0..3 { editor.undo() }
  }

  expect editor.tiles.map(tile => editor.heap.bytes(tile)[0]) == [80, 80, 130, 130]
}
