import random
import system { FakeLog, FakeStdout }
import undelete { NoRoom }

test "the oldest edit is lost first, though a later one is worth less" {
  var stdout = FakeStdout.new()
  code = with Console = edit stdout, Log = FakeLog.new() { main() }
  expect code == 0
  expect stdout.out.utf8_lossy().lines()[4..] == [
    "burn (worth 40)        80  20 185 185   can undo: invert, brighten, burn",
    "undo burn              80  80 185 185   can undo: invert, brighten",
    "undo brighten          50  50 155 155   can undo: invert",
    "undo invert            50  50 100 100   can undo: nothing",
    "undo retouch: gone     50  50 100 100   can undo: nothing",
  ]
}

test "an edit that doesn't fit leaves the photo, and the room, as they were" {
  var editor = Editor(id: 1)
  _ = editor.heap.allocate(6 * tile_size)
  expect editor.apply("clear", first: 0, count: 4, value: 1, filter: _ => 0) fails NoRoom { .. }
  expect editor.tiles.all(tile => editor.heap.bytes(tile)[0] == 100)
  expect editor.heap.allocate(2 * tile_size) succeeds
}

test "an edit that doesn't fit costs no undo" {
  var editor = Editor(id: 1)
  _ = editor.heap.allocate(6 * tile_size)
  with Console = FakeStdout.new() {
    editor.apply("retouch", first: 0, count: 2, value: 90, filter: pixel => pixel / 2)
    expect editor.apply("clear", first: 0, count: 4, value: 1, filter: _ => 0) fails NoRoom { .. }
    editor.undo()
  }

  expect editor.tiles.all(tile => editor.heap.bytes(tile)[0] == 100)
}

test "a cheap edit is kept while a dear one under it can make the room" {
  var editor = Editor(id: 1)
  with Console = FakeStdout.new() {
    editor.apply("retouch", first: 0, count: 2, value: 90, filter: pixel => pixel / 2)
    editor.apply("brighten", first: 0, count: 4, value: 5, filter: pixel => pixel + 30)
    editor.apply("burn", first: 0, count: 4, value: 40, filter: pixel => pixel / 4)
    for _ in 0..3 { editor.undo() }
  }

  expect editor.tiles.map(tile => editor.heap.bytes(tile)[0]) == [50, 50, 100, 100]
}

test "an edit isn't undone from under a later one that's gone" {
  var editor = Editor(id: 1)
  with Console = FakeStdout.new() {
    editor.apply("retouch", first: 0, count: 2, value: 90, filter: pixel => pixel / 2)
    editor.apply("brighten", first: 0, count: 4, value: 5, filter: pixel => pixel + 30)
    editor.heap.discard(editor.edits[1].ticket)
    for _ in 0..2 { editor.undo() }
  }

  expect editor.tiles.map(tile => editor.heap.bytes(tile)[0]) == [80, 80, 130, 130]
}

// An edit that hasn't been undone. It adds `amount` to each pixel of its tiles.
data Shift { first: Size, count: Size, amount: u8, ticket: Ticket }

fn Editor.check_shows(self, shifts: [Shift]) {
  var shades = [u8(100); tiles_in_photo]
  for shift in shifts {
    for edit shade in shades[shift.first..shift.first + shift.count] { shade +%= shift.amount }
  }

  expect @tiles.map(tile => @heap.bytes(tile)[0]) == shades
}

// Undoes the last `count` edits. Those that the editor offers beforehand have to come off, and no
// others.
fn Editor.check_undo(edit self, count: Size, edit shifts: List<Shift>) {
  offered = copy @heap.steps(undo_history).last_items(count)
  for _ in 0..count { @undo() }
  shifts.retain(shift => not offered.has(shift.ticket))
  @check_shows(shifts)
}

test "the photo always shows just the edits that haven't been undone" (seed: u32) {
  var rng = random.new(seed), editor = Editor(id: 1), shifts = List<Shift>()

  // With less room, some edits are refused, though their first tiles would have fitted.
  _ = editor.heap.allocate(rng.between(0, 6) * tile_size)
  with Console = FakeStdout.new() {
    for _ in 0..30 {
      if rng.below(4) == 0 { editor.check_undo(rng.between(1, 4), edit shifts) }
      first = rng.below(tiles_in_photo)
      count = rng.between(1, tiles_in_photo - first)
      amount = u8(rng.between(1, 255))
      editor.apply(
        "shift",
        first,
        count,
        rng.below(100),
        pixel => pixel +% amount,
      ) catch NoRoom { .. } {
        continue
      }

      ticket = editor.edits.last()?.ticket else panic("an edit goes in the history")
      expect editor.heap.can_restore(ticket)
      shifts.push(Shift { first, count, amount, ticket })
      editor.check_shows(shifts)
    }
  }
}
