// README.md's first example. A test checks that the two are the same.

import undelete { UndoHeap }

fn main() {
  var heap = UndoHeap(12, id: 1)
  sketch = heap.allocate(6)
  heap.bytes(sketch).copy_from("sketch")
  shadow = heap.allocate(6)

  sketch_ticket = heap.free(sketch, value: 90)
  shadow_ticket = heap.free(shadow, value: 5)

  _ = heap.allocate(4)  // No space is empty, so this overwrites the shadow, which is worth less.
  Console.print("{heap.can_restore(shadow_ticket)}")  // false

  heap.restore(sketch_ticket)                     // The old handle works again.
  Console.print(heap.bytes(sketch).utf8_lossy())  // sketch
}
