# undelete
A heap that keeps freed blocks recoverable until their bytes are really needed, so that a program can offer undo without setting memory aside for it.

Freeing a block, or a group that's only useful whole, records a value and returns a ticket. A new block goes in empty space if any fits. Otherwise it goes in the stretch that loses the least total value, with each group counted once. A ticket restores its whole group in place, or fails with `Gone`. Where each undo needs the newer ones, keep them in a [history](#histories).

Add the package to a project with `stet add DIR local/undelete`, where DIR is this folder.

```stet
import local/undelete { UndoHeap }

fn main() {
  var heap = UndoHeap(12, id: 1)
  sketch = heap.allocate(6)
  heap.bytes(sketch).copy_from("sketch")
  shadow = heap.allocate(6)

  sketch_ticket = heap.free(sketch, value: 90)
  shadow_ticket = heap.free(shadow, value: 5)

  _ = heap.allocate(4)  // No space is empty, so this overwrites the shadow, which is worth less.
  Console.print("{heap.can_restore(shadow_ticket)}")  // false

  heap.restore(sketch_ticket)  // The old handle works again.
  Console.print(heap.bytes(sketch).utf8_lossy())  // sketch
}
```

demo/main.stet is a tiny photo editor to start from. Build it with `stet build demo/main.stet -o tmp/demo`, and run tmp/demo. It asks for an edit's tiles in one call, and keeps its undos in a history.

| Call | What it does |
|-|-|
| `UndoHeap(capacity, id)` | Makes a heap. All of its bytes are for blocks. The id is any `Int`. |
| `allocate(size)` | Returns a block, whose bytes aren't cleared. It fails with `NoRoom` only if live blocks leave no stretch that long. |
| `allocate_all(sizes)` | Returns a block for each size, in order, or fails with `NoRoom` and changes nothing. See [Several blocks at once](#several-blocks-at-once). |
| `bytes(block)` | Lends a block's bytes, to read or change. |
| `edit_from(target, source, change)` | Lends two different blocks at once, one to change and one to read. Given the same block twice, it fails with `NotLive`. |
| `offset(block)`, `is_live(block)` | Say where a block is, and whether it can be used now. |
| `free(block, value)`, `free_group(blocks, value)` | Free blocks, and return a ticket. The value is 0 or more, and is for the whole group. With `history: name`, the group becomes that history's newest step. |
| `steps(history)` | Returns the tickets of a history's remaining steps, oldest first. |
| `restore(ticket)` | Makes the group live again and returns its blocks, or fails with `Gone`. A step that has a newer one fails with `NotNewest`, and stays. A ticket works once. |
| `can_restore(ticket)` | Says whether `restore` would succeed. |
| `discard(ticket)` | Gives a group up, along with any older steps of its history, so that they become empty space. |

Using or freeing a block that's already freed, or listing one twice in a group, fails with `NotLive`. A heap refuses the handles and tickets of a heap with another id, as it would a lost one of its own: with `NotLive` or `Gone`, and `discard` does nothing.

## Several blocks at once
An edit needs all of its new tiles before it can start, and `allocate_all` gives you all of them or none. Each size is a request of its own, on the heap as the earlier ones left it, so the blocks go just where single requests in that order would put them, at the same cost. They're ordinary blocks, and needn't be freed together.

If a size finds no room, the call fails with `NoRoom` for that size, and the heap is left as it was. You keep even the undos that the earlier sizes would have sacrificed.

```stet
import local/undelete { NoRoom, UndoHeap }

fn main() {
  var heap = UndoHeap(20, id: 1)
  undo = heap.free(heap.allocate(20), value: 5)

  // The tiles would fit, but their mask wouldn't.
  _ = heap.allocate_all([8, 8, 6]) catch NoRoom { size } {
    Console.print("no room for {size}")  // no room for 6
  }

  Console.print("{heap.can_restore(undo)}")  // true

  blocks = heap.allocate_all([8, 8, 4])
  Console.print("{blocks.map(block => heap.offset(block))}")  // [0, 8, 16]
  Console.print("{heap.can_restore(undo)}")  // false
}
```

## Histories
Undo goes back a step at a time, so once a step is lost, all older ones are useless. Name a history when you free a group, and the heap takes that into account:
- Only the newest step can be restored. A step that's added after undos goes on top of those that remain.
- When a step is sacrificed or discarded, all older ones go with it. So discarding the newest clears a history.
- A stretch costs all that would be lost: the groups in its way and their older steps, each counted once.

A history's name is any `Int`. It needs no setting up, and belongs to its heap alone. Ordinary groups and any number of histories share a heap, so one layer's undos are weighed against another's, or against cached previews. Undo and redo are two histories:

```stet
import local/undelete { Block, UndoHeap }

const undo = 1
const redo = 2

type Caption { heap: UndoHeap, block: Block }

fn Caption.rewrite(edit self, text: Str) {
  // This comes first, so that a refused edit costs nothing. One that's granted ends the redos.
  block = @heap.allocate(text.size)
  if @heap.steps(redo).last() is some(newest) { @heap.discard(newest) }
  @heap.bytes(block).copy_from(text)
  _ = @heap.free(@block, value: 10, history: undo)
  @block = block
}

// Brings back one history's newest step, and keeps what it replaces as a step of the other.
fn Caption.go(edit self, from: Int, to: Int) {
  newest = @heap.steps(from).last() else return
  restored = @heap.restore(newest)[0]

  // The next edit ends the redos anyway. They're worth 0, so it takes their space before an undo's.
  _ = @heap.free(@block, value: if to == redo { 0 } else { 10 }, history: to)
  @block = restored
}

fn main() {
  var heap = UndoHeap(64, id: 1)
  block = heap.allocate(0)
  var caption = Caption { heap, block }
  for text in ["dawn", "noon", "dusk"] { caption.rewrite(text) }

  for _ in 0..2 { caption.go(from: undo, to: redo) }
  caption.go(from: redo, to: undo)
  Console.print(caption.heap.bytes(caption.block).utf8_lossy())  // noon

  caption.rewrite("night")
  Console.print("{caption.heap.steps(redo).size}")  // 0
}
```

This is demo/caption.stet. If other blocks share its heap, their requests also take the redos before anything that's worth more than 0.

`steps` makes a list of the whole history, so keep the tickets yourself if it's very long. A function that calls `restore` and lists its failures has to list or catch `NotNewest`, even if it uses no history.

## Limits
**A history is one line of steps, with no branches.** A step needs all of the newer ones in its history, and nothing in any other. So the heap can't keep an undo tree, or a step that two histories share.

**Each heap needs its own id, even one that replaces a closed heap,** whose handles and tickets may still be around. A counter that rises with each new heap will do. Heaps that have the same id can't tell each other's handles and tickets apart, so one is likely to lend, free, restore or discard the wrong blocks without an error. A copy of a heap keeps its id.

**Keeping undos spreads the live blocks out.** A request is judged on the heap as it stands. New blocks go around freed ones, and blocks never move, so a large request can be refused which would have fitted had the undos never been kept. Discarding them by then never helps a refused `allocate`, since it's the live blocks that are in the way. With a photo of 192 tiles in a heap of 1,024, after 400 edits of small patches, the longest stretch was typically 40 to 66 tiles, against 642 with no undo. So give large buffers a heap of their own, or allocate them before the editing starts and keep them live.

**Each request stands alone.** `allocate_all` doesn't reorder its sizes or look ahead, so it can be refused, or lose more, where another order wouldn't have. Discarding can help a refused `allocate_all`, since its earlier sizes may then go elsewhere. An edit that calls `allocate` several times can also sacrifice undos for the first ones and then be refused, and those undos stay lost.

**A freed group with no bytes is never in a request's way.** So it takes memory until it's restored or discarded, or a newer step of its history is lost.

## Speed
bench/main.stet keeps a quarter of a 1 GiB heap live and the rest full of freed groups. These are rough times to free one block and allocate another, on a noisy machine.

| Blocks | Time | If each request walked all blocks |
|-|-:|-:|
| 1 to 64 KiB, each discarded at once | 0.25 µs | 300 µs |
| 16 KiB tiles, about 65,000 of them | 1 µs | 600 µs |
| 1 KiB tiles, about a million of them | 3 µs | |
| 1 to 64 KiB, mixed | 25 to 50 µs | 1,200 µs |

Holes are found through bins of sizes (holes.stet). The window (window.stet) only slides over the zones that could hold a cheaper stretch (floors.stet). The answer is still exact, and at worst one request costs a few passes over all blocks. These loads are slower than the table's:

| Load | Time for a request |
|-|-:|
| A million freed blocks, and requests of 2 to 12 KB in order of size, up or down | 0.03 to 0.6 ms |
| The same, with the requests shuffled | up to 2 ms |
| A million freed blocks, and 40 sizes in turn, with varied values | 0.2 to 1.5 ms |
| The same with values that all tie, or with sizes from 16 B to 4 MiB | 3 to 35 ms |
| 20,000 freed blocks of 16 B, packed beside a live one of 1 GiB | 0.4 ms |

With histories, a request that fits no hole looks first at the cheapest step: of each history's oldest step with bytes, the one that costs least to lose. If the request fits in one of that step's blocks, only ordinary groups can beat it, and the floors find those. That's always so where the tiles are all of one size. Getting 16,384 new tiles for a whole photo takes 10 to 30 ms, with one history or a hundred, in one call or tile by tile.

Two kinds of long edit can still be slow:
- **Requests that don't fit in the cheapest step.** Each slides a window over the whole heap (history_window.stet), which takes milliseconds, so thousands take seconds. That happens with mixed sizes, with requests that are wider than the freed tiles, and when a history of small blocks, such as captions, shares the tiles' heap and has the cheapest step.
- **Many thousands of histories.** Each request looks at every history that has steps. The 16,384 tiles take 0.25 s with 5,000 histories, and 2.5 s with 65,536.

bench/histories.stet times a heap's first request with a cold cache, on 65,536 tiles that are each a step, in no order. A request for one tile has to make the floors, and a wider one slides the window. These are typical times, and a busy machine has taken up to twice as long.

| Histories | 1 tile | 16 tiles | 1,000 tiles | 30,000 tiles |
|-|-:|-:|-:|-:|
| 1 | 1 ms | 4 ms | 6 ms | 9 ms |
| 100 | 1 ms | 3 ms | 7 ms | 8 ms |
| 5,000 | 1 ms | 3 ms | 5 ms | 10 ms |
| 20,000 | 2 ms | 4 ms | 5 ms | 12 ms |
| 65,536 | 4 ms | 7 ms | 8 ms | 28 ms |

The larger requests spend most of that on dropping tens of thousands of steps. One call dropped a million steps of one history in 60 ms. Requests that fit a hole, and adding or restoring a step, don't slow down as a history grows: the three together take under 0.1 µs, on top of ten steps or a million.

`allocate_all` takes as long as its single requests, plus the time to save what it would have to put back if it were refused (checkpoint.stet). That's the map of the blocks that the heap has now, and each group that the call sacrifices. It doesn't copy the blocks' bytes. bench/several.stet times that with a cold cache, for two sizes on a 1 GiB heap of 65,536 freed tiles. A busy machine has added up to 5 ms more.

| The tiles are | Extra time for a call | If it's refused |
|-|-:|-:|
| Ordinary groups | 2 ms | 3 ms |
| Steps of 3 histories | 3 ms | 5 ms |
| Steps of 65,536 histories | 4 ms | 7 ms |

Each call pays that, even if its sizes all fit holes, unless the list is empty. So use `allocate` for one block. A call that sacrifices all of those tiles takes 10 to 15 ms extra, or up to 25 ms if each had a history of its own.

**What a heap once held** adds little to these times. After 16 million blocks had come and gone, a call for two tiles took 3 ms. But records never move, so those of blocks that outlived millions of others are scattered in memory, and are slower to read. With 65,536 such steps, a request for a tile took 2 to 8 ms, a call for several took up to 14 ms extra, and a request that slid the window took 5 to 15 ms.

The heap's own records are outside its capacity, and came to under 300 bytes a block with a million blocks. A step adds about 70 bytes, and a history that has steps about 250, however long it once was. The tables that hold them stay as large as the most blocks and histories that the heap has had at once, and are reused.

## What's proved and what's tested
These are proved of the code that ships, for a heap of any size and after any calls. The claims are in undelete.stet and proved.stet, and terms.stet defines their words.

**Your bytes**
- A ticket brings back every block of its group, in place and byte for byte, or none of them, whatever calls came between.
- A live block stays live, in place and unchanged until you write it or free it. No two blocks overlap, whether they're live or recoverable.
- `bytes` and `edit_from` lend exactly their own blocks' bytes, and refuse a block that isn't live or is given twice. The heap itself never writes a byte.
- No handle or ticket is given out twice. Once a block is lost or a ticket is spent, it never works again.
- Heaps with different ids never give out equal handles or tickets. One heap's handle is never live in the other, and its ticket can never be restored there.

**Placing a block**
- `allocate` returns a new block of exactly the size that you asked for. It's refused exactly when live blocks leave no stretch that long.
- Nothing is sacrificed while that many empty bytes lie together.
- A ticket is lost exactly if the new block takes one of its group's bytes, or one of a newer step's in its history.
- No other address would have lost less total value, counting the older steps that would go, and each group once. A tie goes to the address that loses the fewest groups, and then to the one whose groups are oldest on average.

**Several blocks at once**
- `allocate_all` returns a new live block of each size, in order, and allocates nothing else. If it's refused, or the list is empty, nothing in the heap changes.
- It returns the same blocks as single requests in that order would, and leaves the same heap. It's refused exactly when one of those would be, and names the same size.
- So the rules for placing a block hold for each size in turn, and not for the call as a whole. The call may lose more than it had to. It can even be refused when nothing is live, and succeed once the freed blocks are discarded.

**Histories**
- A history never has a gap: until a step is restored, no older one outlasts it.
- A step never comes back before the newer ones. Presenting it fails with `NotNewest`, doesn't panic and changes nothing.
- A new step is its history's newest, and stays in that history. `steps` lists just the remaining ones, oldest first.
- A group that's freed with no history never has to wait for another. It's only sacrificed if it's in the way itself, and takes no other group with it.

**The other calls**
- `free` and `free_group` succeed exactly when their blocks are live and none is listed twice. The new ticket stands for just those blocks, with that value and history.
- `restore` succeeds exactly when `can_restore` says so, which is when the group is kept and has no newer step. It returns the blocks in the order that they were given, and spends the ticket.
- `discard` turns a group and its older steps into empty space, and spends their tickets.
- Freeing, restoring and discarding affect no other block or ticket.
- A refused free or restore changes nothing, and a refused `allocate` changes no block or ticket.
- Making a heap, allocating, freeing, restoring and discarding never loop forever.

**Wrong handles and tickets**
- A handle that's freed, lost or from a heap with another id, a block that's given twice, or a ticket that's gone never causes a panic. The call changes nothing, and `edit_from` doesn't call `change`.

**Where the proofs stop**
- The rules are about calls that don't panic. That a call doesn't panic is only proved where it's said above, and is otherwise tested, on up to a million blocks. Indexes and sums that aren't proved safe are checked at run time. A negative size or value does panic.
- Nearly all of the proofs trust some unproved code in Stet's own libraries. They also assume that the machine's memory doesn't run out.
- A handle or a ticket from a heap with the same id can't corrupt this one, but may act on one of its blocks or groups.
- `edit_from` is proved with a `change` that reads both blocks and writes any bytes to the target, and with one that writes and then fails. Other functions are only tested.

**Only tested**
- That one of the smallest holes is used, and that the id has no effect on where blocks go or on what's sacrificed.
- That the heap's records are reused, including an emptied history's, that a million blocks or steps take a reasonable time, and that slowly changing sizes seldom cost a pass over the heap.
- That a long edit on tiles of one size takes under 1 s with up to a hundred histories, that a history gives its memory back, and that after millions of blocks a request takes under 10 ms and `allocate_all` under 20 ms more. test/times.sh and test/memory.sh check those. slow/any_past.sh tries more pasts, and is run by hand. The other times above are measured by hand.
- The demo, and the example of undo and redo. This page's other examples were only run by hand.

tests/model.tests also tries the rules against a model that tracks each byte and tries every address, on heaps of up to about 2,000 bytes and 700 blocks.
