# Reviews

## 2027-01-09, at 0b49116
I found one bug, which is about time. I found no wrong answer, lost byte or panic on allowed input.

**What I tried,** from a separate program that added the package, in an optimized build:
- 2 million random steps on heaps of 0 to 400 bytes, against a model of my own that tries every address. They covered ties, the largest values, sizes of 0 and 2^56, empty groups, histories with extreme names, and stale tickets and those of another heap.
- Each `allocate_all` among those against single requests on a twin heap. 381,178 calls were refused, and the twin, which never saw them, kept giving the same answers.
- Times on 1 GiB heaps, changing one thing at a time: the tile size, what the heap held before, whether it has a history, and the histories' names.
- README.md's three examples, the demo and bench/several.stet, which agree with README.md.

### Bug: `allocate_all` overruns its 20 ms in a heap that once held smaller tiles
**Input.** In `UndoHeap(1 << 30, id: 1)`:
1. Allocate 1,048,576 tiles of 1 KiB, as in README.md's table of speeds, and free each with value 0.
2. Empty the heap with `heap.discard(heap.free(heap.allocate(1 << 30), value: 0))`.
3. Allocate 65,000 tiles of 16 KiB, and time `allocate_all([16384, 16384])` nine times. Both sizes fit a hole.

**Right answer.** At most 20 ms more than the two single requests, which take 2 µs. The ticket says "In a 1 GiB heap of 65,000 tiles, the call may take up to 20 ms longer than its single requests do", whatever the heap held earlier.

**What it did.** The blocks were right, but these were the times, with a cold cache:

| The earlier tiles were freed as | First call | Each later call |
|-|-:|-:|
| (There were none) | 1 to 2 ms | under 2 ms |
| Ordinary groups | 61 ms | 11 to 12 ms |
| Steps of one history | 34 ms | 18 to 22 ms |
| Steps of a history each | 152 ms | 44 to 47 ms |

A like run with a warm cache gave 47 to 134 ms for the slowest call. With earlier tiles of 4 KiB, every call stayed under 20 ms. README.md says that the copy "grows with the most blocks that the heap has ever had", but not that this breaks the limit.

### For the owner to decide
The first two follow the tickets, and README.md names each gap, but a user could be hurt by them.

1. **Should a freed block be able to get `allocate_all` refused, even when nothing is live?** In a heap of 8, allocate 2, 4 and 2 bytes, and free them with values 9, 1 and 9. `allocate_all([4, 4])` fails with "the live blocks leave no room for 4 bytes", though the caller has no live block. Trying again fails the same way, and no other order can help. After the three tickets are discarded, it gives blocks at 0 and 4. Each size is judged alone, as the ticket asks, but SPEC.md says that recoverable blocks never cause a request to fail. README.md's Limits say that discarding doesn't help, which is only true of `allocate`.
2. **Is 24 seconds acceptable for one edit of a whole photo?** In a 1 GiB heap, keep a photo of 16,384 tiles of 16 KiB. Make 49,152 edits of one random tile, each freeing the old tile as a step of history 1 with a value from 1 to 100, which fills the heap. Then `allocate_all` for 16,384 tiles takes 24 s, against 18 ms if the edits named no history. One step is enough: in a heap full of 262,144 freed tiles of 4 KiB, asking for 12,000 takes 47 s if one of them is a dear step, and 38 ms if none is a step. Each size is within the 10 ms that a request may take, but README.md only gives times for one request.
3. **Should a negative size or value stop the program?** `allocate(-1)` and `free(block, value: -1)` both panic when the number is only known at run time, as it is if a value falls with age. The types rule those out, and README.md says that a value is 0 or more, but wrong handles and tickets are refused without a panic.

## 2027-01-09, at 4b7b42c
A second review, of what the one above didn't try. I found one small bug, again about time, and no wrong answer, lost byte or panic. I didn't try the findings above again, and the code hasn't changed since.

**What I tried,** from a separate program that added the package, in an optimized build:
- What README.md says is only tested, in 6 million random steps on heaps of 16 KiB to 4 MiB, with up to about 5,600 blocks. The sizes, the values and the use of histories changed as they ran. All 132,914 holes that I judged were within an eighth of the smallest that fitted. A twin with another id, which was replaced by its copy now and then, always agreed. All 273,188 restores were in place and byte for byte.
- Heaps of just under 4 GiB, of 4 GiB and of just over 8 GiB, with and without a history.
- The 10 ms limit for histories, with steps of 1 to 65,000 scattered tiles, with refused requests, and in heaps that had held smaller tiles. Dropping one step of 65,000 tiles took 5 to 15 ms in a typical run, which I take to be like the many steps that the ticket excuses. With steps of up to 13,000 tiles, a fresh heap's requests stayed under 7 ms.
- Memory over long runs. A million blocks took 150 to 200 bytes each, and about README.md's 300 after searches for 16 small sizes. Two million edits under ever new history names took no more memory.
- `stet release` of a program that imports the package, which passes with no grant. Reading a third block, such as a mask, inside `edit_from` is refused by the compiler, so it doesn't copy the heap unnoticed.

### Bug: one `allocate` overruns its 10 ms in a heap that once had millions of histories
It takes an unusual past, so it matters less than the bug above. That one is about `allocate_all`'s extra time, and this is about a single request.

**Input.** In `UndoHeap(1 << 30, id: 1)`:
1. Allocate 2,097,152 tiles of 512 bytes. Free them in a random order, with value 0, each as the one step of a history of its own.
2. Empty the heap with `heap.discard(heap.free(heap.allocate(1 << 30), value: 0))`. No history has a step now.
3. Allocate 65,536 tiles of 16 KiB. Free them in a random order as steps of one history, with values from 1 to 100.
4. Time `allocate(16384)`, and free its block as a new step. Do that 21 times. Each request drops one step.

**Right answer.** Under 10 ms. The ticket for histories (TICKET.md at d9947f8) says "under 10 ms with 65,000 tiles, in one history or thousands", and that a history "takes no memory while it has no steps". The present ticket only excuses a request that drops tens of thousands of steps.

**What it did.** This is the median request in each of three runs, with a cold cache:

| The earlier tiles | A request |
|-|-:|
| (There were none) | 1.6 to 1.9 ms |
| 2,097,152, as steps of one history | 4 to 5 ms |
| 1,048,576 of 1 KiB, with a history each | 8 to 9 ms, and up to 17 ms at worst |
| 2,097,152, with a history each | 15 to 17 ms, and 52 to 58 ms at worst |

With 5,000 histories in step 3, the last two rows took about 10 ms and 16 ms. The cost stays however few blocks are left: after the million histories, a heap of just 64 tiles took 4 ms a request with a warm cache, against 1 µs in a fresh one.

### For the owner to decide
These carry on from the three above.

4. **Should README.md's example of undo and redo lose every redo when an edit is refused?** With its `Caption` in a heap of 64, rewrite "dawn", "noon" and "dusk", and undo twice. A rewrite with 65 bytes then fails with `NoRoom` and the caption is still "dawn", but both redos are gone, so "noon" and "dusk" can't be had back. The heap keeps its rules, and the example clears the redos first on purpose, to make room. But callers will copy it, it doesn't mention this cost, and NOTES.md says that a refused call costs nothing.
5. **Should a freed group with no bytes be kept forever?** NOTES.md says that it is, unless it's restored or discarded or a newer step is lost. A caller that drops its tickets and lets the heap forget, as it can with any other group, leaks one for each edit of an empty text. In a heap of 64 KiB, a million of `heap.free(heap.allocate(0), value: 0)` took 120 MiB, and a request for the whole heap didn't free them. Each `allocate_all([1, 1])` then took 22 to 28 ms.
6. **Should a history that was once long keep its memory?** In a 1 GiB heap, give each of 1,000 histories in turn 64,000 steps of one 16 KiB tile, and then discard all but its newest. The heap never has more than 65,000 blocks, and ends with 1,000. Yet the program peaks at 330 MiB, against 19 MiB with 10 histories. That's about 320 KiB for a history of one step, where README.md gives about 250 bytes. NOTES.md only says that an emptied history's record is kept.
