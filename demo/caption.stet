// README.md's example of undo and redo. A test checks that the two are the same.

import undelete { Block, UndoHeap }

const undo = 1
const redo = 2

type Caption { heap: UndoHeap, block: Block }

fn Caption.rewrite(edit self, text: Str) {
  // This comes first, so that a refused edit costs nothing. One that's granted ends the redos.
  block = @heap.allocate(text.size)
  if @heap.steps(redo).last() is some(newest) { @heap.discard(newest) }
  @heap.bytes(block).copy_from(text)
  _ = @heap.free(@block, value: 10, history: undo)
  @block = block
}

// Brings back one history's newest step, and keeps what it replaces as a step of the other.
fn Caption.go(edit self, from: Int, to: Int) {
  newest = @heap.steps(from).last() else return
  restored = @heap.restore(newest)[0]

  // The next edit ends the redos anyway. They're worth 0, so it takes their space before an undo's.
  _ = @heap.free(@block, value: if to == redo { 0 } else { 10 }, history: to)
  @block = restored
}

fn main() {
  var heap = UndoHeap(64, id: 1)
  block = heap.allocate(0)
  var caption = Caption { heap, block }
  for text in ["dawn", "noon", "dusk"] { caption.rewrite(text) }

  for _ in 0..2 { caption.go(from: undo, to: redo) }
  caption.go(from: redo, to: undo)
  Console.print(caption.heap.bytes(caption.block).utf8_lossy())  // noon

  caption.rewrite("night")
  Console.print("{caption.heap.steps(redo).size}")  // 0
}
