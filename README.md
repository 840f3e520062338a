# undelete
This package is a heap that keeps freed blocks recoverable until their bytes are really needed. It lets a program, such as a photo editor, offer undo without setting memory aside for it.

When you free a block, or a group of blocks that's only useful whole, you say what it's worth and get a ticket. A new block goes in empty space if any fits, and otherwise in the stretch that loses the least total value. A ticket restores its whole group in place, or tells you that it's gone.

## Using it
Add the package to your project with `stet add DIR local/undelete`, where DIR is this folder.

```stet
import local/undelete { UndoHeap }

fn main() {
  var heap = UndoHeap(12, id: 1)
  sketch = heap.allocate(6)
  heap.bytes(sketch).copy_from("sketch")
  shadow = heap.allocate(6)

  sketch_ticket = heap.free(sketch, value: 90)
  shadow_ticket = heap.free(shadow, value: 5)

  _ = heap.allocate(4)  // No space is empty, so this overwrites the shadow, which is worth less.
  Console.print("{heap.can_restore(shadow_ticket)}")  // false

  heap.restore(sketch_ticket)                     // The old handle works again.
  Console.print(heap.bytes(sketch).utf8_lossy())  // sketch
}
```

| Call | What it does |
|-|-|
| `UndoHeap(capacity, id)` | It makes a heap, all of whose bytes are for blocks. The id is any `Int`. |
| `allocate(size)` | It returns a block, whose bytes aren't cleared, or fails with `NoRoom`. |
| `allocate_all(sizes)` | It returns a block for each size, or fails with `NoRoom` and changes nothing. Use it for an edit that needs all of its tiles before it can start. |
| `bytes(block)` | It lends a block's bytes, to read or change. |
| `edit_from(target, source, change)` | It lends two different blocks at once, one to change and one to read. |
| `offset(block)`, `is_live(block)` | They say where a block is, and whether it can be used now. |
| `free(block, value)`, `free_group(blocks, value)` | They free blocks, and return a ticket. The value is 0 or more, and is for the whole group. |
| `restore(ticket)` | It makes the group live again and returns its blocks, or fails with `Gone`. A ticket works once. |
| `can_restore(ticket)` | It says whether `restore` would succeed. |
| `discard(ticket)` | It gives a group up, so that it becomes empty space. |
| `steps(history)` | It lists the tickets of a history's remaining steps, oldest first. Keep them yourself if the history is very long. |

A block that's freed, is from another heap or is given twice in one call is refused with `NotLive`. Another heap's ticket counts as gone.

### Undo and redo
Undo goes back a step at a time, so once a step is lost, the older ones are useless. If you pass `history: name` when you free a group, it becomes that history's newest step. The name is any `Int`, needs no setting up, and belongs to its heap alone. Ordinary groups and any number of histories can share a heap.

Only the newest step can be restored. An older one fails with `NotNewest`, which a function that lists its failures has to list or catch even if it uses no history. When a step is sacrificed or discarded, the older ones go with it, and the heap counts that in its cost.

This program keeps its undos and its redos as two histories. If other blocks shared its heap, their requests would also take the redos first.

```stet
import local/undelete { Block, UndoHeap }

const undo = 1
const redo = 2

type Caption { heap: UndoHeap, block: Block }

fn Caption.rewrite(edit self, text: Str) {
  // This comes first, so that a refused edit costs nothing. One that's granted ends the redos.
  block = @heap.allocate(text.size)
  if @heap.steps(redo).last() is some(newest) { @heap.discard(newest) }
  @heap.bytes(block).copy_from(text)
  _ = @heap.free(@block, value: 10, history: undo)
  @block = block
}

// Brings back one history's newest step, and keeps what it replaces as a step of the other.
fn Caption.go(edit self, from: Int, to: Int) {
  newest = @heap.steps(from).last() else return
  restored = @heap.restore(newest)[0]

  // The next edit ends the redos anyway. They're worth 0, so it takes their space before an undo's.
  _ = @heap.free(@block, value: if to == redo { 0 } else { 10 }, history: to)
  @block = restored
}

fn main() {
  var heap = UndoHeap(64, id: 1)
  block = heap.allocate(0)
  var caption = Caption { heap, block }
  for text in ["dawn", "noon", "dusk"] { caption.rewrite(text) }

  for _ in 0..2 { caption.go(from: undo, to: redo) }
  caption.go(from: redo, to: undo)
  Console.print(caption.heap.bytes(caption.block).utf8_lossy())  // noon

  caption.rewrite("night")
  Console.print("{caption.heap.steps(redo).size}")  // 0
}
```

demo/main.stet is a tiny photo editor to start from. Run it with `stet run demo/main.stet`.

## Limits
**A history is one line of steps.** The heap can't keep an undo tree, or a step that two histories share.

**Each heap needs its own id,** even one that replaces a closed heap. A rising counter will do. Heaps with the same id can't tell each other's handles and tickets apart, so one may act on the wrong blocks without an error. A copy of a heap keeps its id.

**Keeping undos spreads the live blocks out.** New blocks go around freed ones, and blocks never move. So a large request can be refused though enough bytes are free in total, and though it would have fitted had the undos never been kept. Give large buffers a heap of their own, or allocate them before the editing starts and keep them live.

**Each request stands alone.** `allocate_all` doesn't reorder its sizes or look ahead, so it can be refused, or lose more, where another order or packing wouldn't have. An edit that calls `allocate` several times can sacrifice undos and then be refused, and those undos stay lost.

**Discarding can help a refused `allocate_all`, but never a refused `allocate`.** Only live blocks can refuse a single request. In a call for several, freed blocks can steer an early size into the room that a later one needs, even when nothing was live.

**A freed group with no bytes is never in a request's way.** So it takes memory until it's restored or discarded, or a newer step of its history is lost.

**The heap's records are outside its capacity.** Allow about 300 bytes for a block, 70 more for a step, and 250 for a history that has steps. A history's memory shrinks with its steps. The heap's tables are reused, but stay as large as the most blocks and histories that it has had at once.

## Speed
These rough times are for a full heap of 1 GiB, with about 65,000 blocks. The programs in bench/ measure them on your machine.
- Freeing a block and allocating another takes about 1 µs for tiles of one size, and up to 50 µs for mixed sizes.
- One request takes under 10 ms, unless it drops tens of thousands of steps, which can take 30 ms.
- An edit of thousands of tiles of one size takes under 1 s, with up to a hundred histories.
- `allocate_all` takes a few milliseconds more than its single requests, and under 20 ms more. Each call pays that unless its list is empty, so use `allocate` for one block.

The limits of 10 ms and 20 ms hold whatever the heap once held, with two exceptions. A request that doesn't fit in the cheapest step may pass 10 ms among steps that outlived millions of other blocks. The 20 ms doesn't cover a call that sacrifices tens of thousands of histories.

These loads can be slow:
- **Requests that don't fit in the cheapest step** each search the whole heap, so thousands of them take seconds. The cheapest step is the step with bytes that costs least to lose, and a request fits if one of its blocks is large enough. Mixed sizes and requests that are wider than the tiles often don't. Nor do tiles, when a history of small blocks, such as captions, has the cheapest step.
- **Many thousands of histories** slow each request that fits no hole, since it looks at them all. An edit of 16,000 tiles takes a few seconds with 65,000 histories.
- **Requests of many sizes among a million freed blocks** take up to 2 ms each. They can take 35 ms if the values all tie, or if the sizes run from bytes to megabytes.
- **Thousands of tiny freed blocks beside a huge live one** can make each request take half a millisecond.

## What's proved and what's tested
These rules are proved of the code that ships, for a heap of any size and after any calls. The claims are in undelete.stet and proved.stet, and terms.stet defines their words.
- **Your bytes are safe.** A ticket brings back its whole group, in place and byte for byte, or none of it. A live block stays in place and unchanged until you write or free it, and no two blocks overlap. `bytes` and `edit_from` lend exactly their own blocks' bytes.
- **A request loses as little as it can.** It gets a new block of exactly its size, and is refused only when live blocks leave no stretch that long. Nothing is sacrificed while a hole fits. Otherwise just the groups in the way and their older steps are lost, and no other address would have lost less value, with each group counted once. A tie goes to the address that loses the fewest groups, and then the oldest on average.
- **`allocate_all` does what its single requests would, or nothing.** It returns the same blocks and leaves the same heap, or is refused for the same size and changes nothing.
- **A history never has a gap.** Until a step is restored, no older one outlasts it or comes back. A new step goes on top, and `steps` lists just the remaining ones. An ordinary group never waits for another, or takes another with it.
- **Freeing, restoring and discarding affect only their own groups,** and a discarded step's older ones. Freeing succeeds exactly when its blocks are live and none is listed twice. `restore` succeeds exactly when `can_restore` says so, and returns the blocks in the order that they were given.
- **A wrong handle or ticket is harmless.** One that's lost, spent or from a heap with another id never works. Presenting one never causes a panic, and nor does a freed block, a block that's given twice or a step that isn't the newest. No refused free, restore or request changes a block or a ticket.
- **Making a heap, allocating, freeing, restoring and discarding never loop forever.**

The proofs are about calls that don't panic, and a negative size or value does panic. They trust some unproved code in Stet's own libraries, and assume that memory doesn't run out. `edit_from` is proved with one `change` that writes any bytes, and one that writes and then fails.

The rest is only tested:
- Other calls don't panic, on up to a million blocks, and `edit_from` works with other functions.
- One of the smallest holes is used, and the id has no effect on where blocks go.
- Records are reused, histories give their memory back, and the limits of 10 ms, 20 ms and 1 s hold. The other times and sizes above were measured by hand.
- The demo and this page's examples work.

tests/model.tests also checks the rules against a model that tries every address. `stet test --scripts` runs the tests and the scripts in test/, and slow/any_past.sh, which is run by hand, tries the time limits after more pasts.
