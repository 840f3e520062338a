# undelete
A heap that keeps freed blocks recoverable until their bytes are really needed, so that a program can offer undo without setting memory aside for it.

Freeing a block, or a group that's only useful whole, records a value and returns a ticket. A new block goes in empty space if any fits. Otherwise it goes in the stretch that loses the least total value, with each group counted once. A ticket restores its whole group in place, or fails with `Gone`.

Add the package to a project with `stet add DIR local/undelete`, where DIR is this folder.

```stet
import local/undelete { UndoHeap }

fn main() {
  var heap = UndoHeap(12)
  sketch = heap.allocate(6)
  heap.bytes(sketch).copy_from("sketch")
  shadow = heap.allocate(6)

  sketch_ticket = heap.free(sketch, value: 90)
  shadow_ticket = heap.free(shadow, value: 5)

  _ = heap.allocate(4)  // No space is empty, so this overwrites the shadow, which is worth less.
  Console.print("{heap.can_restore(shadow_ticket)}")  // false

  heap.restore(sketch_ticket)  // The old handle works again.
  Console.print(heap.bytes(sketch).utf8_lossy())  // sketch
}
```

demo/main.stet is a tiny photo editor to start from. Build it with `stet build demo/main.stet -o tmp/demo`, and run tmp/demo.

| Call | What it does |
|-|-|
| `UndoHeap(capacity)` | Makes a heap. All of its bytes are for blocks. |
| `allocate(size)` | Returns a block, whose bytes aren't cleared. It fails with `NoRoom` only if live blocks leave no stretch that long. |
| `bytes(block)` | Lends a block's bytes, to read or change. |
| `edit_from(target, source, change)` | Lends two different blocks at once, one to change and one to read. |
| `offset(block)`, `is_live(block)` | Say where a block is, and whether it can be used now. |
| `free(block, value)`, `free_group(blocks, value)` | Free blocks, and return a ticket. The value is 0 or more, and is for the whole group. |
| `restore(ticket)` | Makes the group live again and returns its blocks, or fails with `Gone`. A ticket works once. |
| `can_restore(ticket)` | Says whether `restore` would succeed. |
| `discard(ticket)` | Gives a group up, so that it becomes empty space. |

Using or freeing a block that's already freed fails with `NotLive`. Use a handle or a ticket only with the heap that it came from, since another heap may take it for one of its own.

## Speed
bench/main.stet keeps a quarter of a 1 GiB heap live and the rest full of freed groups. These are rough times to free one block and allocate another, on a noisy machine.

| Blocks | Time | If each request walked all blocks |
|-|-:|-:|
| 1 to 64 KiB, each discarded at once | 0.25 µs | 300 µs |
| 16 KiB tiles, about 65,000 of them | 1 µs | 600 µs |
| 1 KiB tiles, about a million of them | 3 µs | |
| 1 to 64 KiB, mixed | 25 to 50 µs | 1,200 µs |

Holes are found through bins of sizes (holes.stet). The window (window.stet) only slides over the zones that could hold a cheaper stretch (floors.stet). The answer is still exact, and at worst one request costs a few passes over all blocks. That happens now and then when requests keep changing size: with a million blocks and 40 sizes in turn, they averaged about 1 ms. The heap's own records are outside its capacity, and came to under 300 bytes a block in that run.

## What's proved and what's tested
Proved, for calls that return:
- Allocating, freeing, restoring and discarding never change a byte of the heap's memory.
- A refused free or restore changes nothing, and a refused request changes no block or ticket.
- Only live blocks can be freed, and the ticket that comes back is one that `can_restore` accepts.
- `restore` fails exactly when `can_restore` says no. Right after a ticket is restored or discarded, `can_restore` says no to it, and says the same as before of every other ticket.

Only tested, against a model that tracks each byte and tries every address (tests/model.tests):
- A ticket brings back every block of its group, in place and byte for byte, or none of them.
- Live blocks never move or overlap, and old handles and tickets never reach newer blocks.
- Freed blocks never make a request fail, and none is sacrificed while a hole fits.
- The stretch that's chosen loses the least total value.

That calls end and don't panic is only tested too, on up to a million blocks. Indexes and sums that aren't proved safe are checked at run time.
