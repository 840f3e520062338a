# undelete
A heap that keeps freed blocks recoverable until their bytes are really needed, so that a program can offer undo without setting memory aside for it.

Freeing a block, or a group that's only useful whole, records a value and returns a ticket. A new block goes in empty space if any fits. Otherwise it goes in the stretch that loses the least total value, with each group counted once. A ticket restores its whole group in place, or fails with `Gone`.

Add the package to a project with `stet add DIR local/undelete`, where DIR is this folder.

```stet
import local/undelete { UndoHeap }

fn main() {
  var heap = UndoHeap(12, id: 1)
  sketch = heap.allocate(6)
  heap.bytes(sketch).copy_from("sketch")
  shadow = heap.allocate(6)

  sketch_ticket = heap.free(sketch, value: 90)
  shadow_ticket = heap.free(shadow, value: 5)

  _ = heap.allocate(4)  // No space is empty, so this overwrites the shadow, which is worth less.
  Console.print("{heap.can_restore(shadow_ticket)}")  // false

  heap.restore(sketch_ticket)  // The old handle works again.
  Console.print(heap.bytes(sketch).utf8_lossy())  // sketch
}
```

demo/main.stet is a tiny photo editor to start from. Build it with `stet build demo/main.stet -o tmp/demo`, and run tmp/demo. The heap doesn't know that one undo can depend on another, so the demo shows how to give up those that lie under an edit that's gone.

| Call | What it does |
|-|-|
| `UndoHeap(capacity, id)` | Makes a heap. All of its bytes are for blocks. The id is any `Int`. |
| `allocate(size)` | Returns a block, whose bytes aren't cleared. It fails with `NoRoom` only if live blocks leave no stretch that long. |
| `bytes(block)` | Lends a block's bytes, to read or change. |
| `edit_from(target, source, change)` | Lends two different blocks at once, one to change and one to read. Given the same block twice, it fails with `NotLive`. |
| `offset(block)`, `is_live(block)` | Say where a block is, and whether it can be used now. |
| `free(block, value)`, `free_group(blocks, value)` | Free blocks, and return a ticket. The value is 0 or more, and is for the whole group. |
| `restore(ticket)` | Makes the group live again and returns its blocks, or fails with `Gone`. A ticket works once. |
| `can_restore(ticket)` | Says whether `restore` would succeed. |
| `discard(ticket)` | Gives a group up, so that it becomes empty space. |

Using or freeing a block that's already freed fails with `NotLive`. A heap refuses the handles and tickets of a heap with another id, as it would a lost one of its own: with `NotLive` or `Gone`, and `discard` does nothing.

## Limits
**Each heap needs its own id, even one that replaces a closed heap,** whose handles and tickets may still be around. A counter that rises with each new heap will do. Heaps that have the same id can't tell each other's handles and tickets apart, so one is likely to lend, free, restore or discard the wrong blocks without an error. A copy of a heap keeps its id.

**Keeping undos spreads the live blocks out.** A request is judged on the heap as it stands. New blocks go around freed ones, and blocks never move, so a large request can be refused which would have fitted had the undos never been kept. Discarding them by then doesn't help, since it's the live blocks that are in the way. With a photo of 192 tiles in a heap of 1,024, after 400 edits of small patches, the longest stretch was typically 40 to 66 tiles, against 642 with no undo. So give large buffers a heap of their own, or allocate them before the editing starts and keep them live.

**Each request stands alone.** An edit that makes several can sacrifice undos for the first ones and then be refused, and those undos stay lost.

## Speed
bench/main.stet keeps a quarter of a 1 GiB heap live and the rest full of freed groups. These are rough times to free one block and allocate another, on a noisy machine.

| Blocks | Time | If each request walked all blocks |
|-|-:|-:|
| 1 to 64 KiB, each discarded at once | 0.25 µs | 300 µs |
| 16 KiB tiles, about 65,000 of them | 1 µs | 600 µs |
| 1 KiB tiles, about a million of them | 3 µs | |
| 1 to 64 KiB, mixed | 25 to 50 µs | 1,200 µs |

Holes are found through bins of sizes (holes.stet). The window (window.stet) only slides over the zones that could hold a cheaper stretch (floors.stet). The answer is still exact, and at worst one request costs a few passes over all blocks. These loads are slower than the table's:

| Load | Time for a request |
|-|-:|
| A million freed blocks, and requests of 2 to 12 KB in order of size, up or down | 0.03 to 0.6 ms |
| The same, with the requests shuffled | up to 2 ms |
| A million freed blocks, and 40 sizes in turn, with varied values | 0.2 to 1.5 ms |
| The same with values that all tie, or with sizes from 16 B to 4 MiB | 3 to 35 ms |
| 20,000 freed blocks of 16 B, packed beside a live one of 1 GiB | 0.4 ms |

The heap's own records are outside its capacity, and came to under 300 bytes a block with a million blocks.

## What's proved and what's tested
These are proved of the code that ships, for a heap of any size and after any calls. The claims are in undelete.stet and proved.stet, and terms.stet defines their words.

**Your bytes**
- A ticket brings back every block of its group, in place and byte for byte, or none of them, whatever calls came between.
- A live block stays live, in place and unchanged until you write it or free it. No two blocks overlap, whether they're live or recoverable.
- `bytes` and `edit_from` lend exactly their own blocks' bytes, and refuse a block that isn't live or is given twice. The heap itself never writes a byte.
- No handle or ticket is given out twice. Once a block is lost or a ticket is spent, it never works again.
- Heaps with different ids never give out equal handles or tickets. One heap's handle is never live in the other, and its ticket can never be restored there.

**Placing a block**
- `allocate` returns a new block of exactly the size that you asked for. It's refused exactly when live blocks leave no stretch that long.
- Nothing is sacrificed while that many empty bytes lie together.
- A ticket is lost exactly if the new block takes one of its group's bytes.
- No other address would have lost less total value, with each group counted once. Of those that lose the same, none would have lost fewer groups, or as many that were older on average.

**The other calls**
- `free` and `free_group` succeed exactly when their blocks are live and none is listed twice. The new ticket stands for just those blocks, with that value.
- `restore` succeeds exactly when `can_restore` says so, and returns the blocks in the order that they were given. `discard` turns them into empty space. Each spends its ticket.
- None of those four touches any other block or ticket. A refused free or restore changes nothing, and a refused request changes no block or ticket.
- Those four end, as do `allocate` and making a heap.

**Wrong handles and tickets**
- A handle that's freed, lost or from a heap with another id, a block that's given twice, or a ticket that can't be restored never causes a panic. The call changes nothing, and `edit_from` doesn't call `change`.

**Where the proofs stop**
- Apart from wrong handles and tickets, they're about calls that don't panic, and that none does is only tested, on up to a million blocks. Indexes and sums that aren't proved safe are checked at run time.
- That a refused `free` or `free_group` never panics also rests on some unproved code in Stet's standard library.
- A handle or a ticket from a heap with the same id can't corrupt this one, but may act on one of its blocks or groups.
- `edit_from` is proved for any `change` that has no effects and can't fail, and for one sample that fails partway.

**Only tested**
- That one of the smallest holes is used, and that the id has no effect on where blocks go or on what's sacrificed.
- That the heap's records are reused, that a million blocks take a reasonable time, and that slowly changing sizes seldom cost a pass over the heap. The times above are measured by hand.
- The demo.

tests/model.tests also tries the rules against a model that tracks each byte and tries every address, on heaps of up to about 2,000 bytes and 700 blocks.
