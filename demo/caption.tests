import undelete { NoRoom }

const readme: [u8] = embed "../README.md"
const source: [u8] = embed "caption.stet"

test "README.md shows this program, from its import on" {
  (_, code) = source.cut_bytes("import undelete")
  expect code is some(shown) and readme.contains(shown)
}

fn written(capacity: Size, texts: [Str]) -> Caption {
  var heap = UndoHeap(capacity, id: 1)
  block = heap.allocate(0)
  var caption = Caption { heap, block }
  for text in texts { caption.rewrite(text) }
  caption
}

fn Caption.text(self) -> Text { @heap.bytes(@block).utf8_lossy() }

// Goes one way several times, and returns the caption after each.
fn Caption.travel(edit self, times: Size, from: Int, to: Int) -> List<Text> {
  List.filled_by(times, _ => {
    @go(from, to)
    @text()
  })
}

test "a refused edit keeps the redos" {
  var caption = written(64, ["dawn", "noon", "dusk"])
  expect caption.travel(2, from: undo, to: redo) == ["noon", "dawn"]
  expect caption.rewrite("x".repeat(65)) fails NoRoom { size: 65 }
  expect caption.text() == "dawn"
  expect caption.travel(2, from: redo, to: undo) == ["noon", "dusk"]
}

test "an edit ends the redos, and takes their space before an undo's" {
  var caption = written(12, ["dawn", "noon", "a", "b", "c", "d"])
  expect caption.travel(4, from: undo, to: redo) == ["c", "b", "a", "noon"]
  caption.rewrite("dusk")
  expect caption.heap.steps(redo).is_empty()
  expect caption.travel(2, from: undo, to: redo) == ["noon", "dawn"]
}

type Length = Int where 0 <= it <= 14
type Action = write(Length) | undo | redo

// The caption, and all that undoing or redoing would show, nearest first.
fn Caption.versions(self) -> (List<Text>, Text, List<Text>) {
  var back = copy self, forward = copy self
  undos = back.travel(@heap.steps(undo).size, from: undo, to: redo)
  (undos, @text(), forward.travel(@heap.steps(redo).size, from: redo, to: undo))
}

// Writes, and expects just the undos that would be left if the redos had been empty space.
fn Caption.check_rewrite(edit self, text: Str) {
  (undos, current, redos) = @versions()
  var without_redos = copy @heap
  if without_redos.steps(redo).last() is some(newest) { without_redos.discard(newest) }
  _ = without_redos.allocate(text.size) catch NoRoom { size } {
    expect @rewrite(text) fails NoRoom { size }
    expect @versions() == (undos, current, redos)
    return
  }

  @rewrite(text)
  expect @versions() == ([current] + undos[..without_redos.steps(undo).size], text, [])
}

test "any edit either costs nothing, or ends the redos and loses as few undos as it can" (
  spare: Length,
  actions: List<Action>,
) {
  var caption = written(10 + spare, ["a", "bb", "ccc"])
  for at, action in actions {
    match action {
      :write(length) => caption.check_rewrite("{at % 10}".repeat(length))
      :undo => caption.go(from: undo, to: redo)
      :redo => caption.go(from: redo, to: undo)
    }
  }
}
