# Reviews

## 2027-01-09, at 0b49116
I found one bug, which is about time. I found no wrong answer, lost byte or panic on allowed input.

**What I tried,** from a separate program that added the package, in an optimized build:
- 2 million random steps on heaps of 0 to 400 bytes, against a model of my own that tries every address. They covered ties, the largest values, sizes of 0 and 2^56, empty groups, histories with extreme names, and stale tickets and those of another heap.
- Each `allocate_all` among those against single requests on a twin heap. 381,178 calls were refused, and the twin, which never saw them, kept giving the same answers.
- Times on 1 GiB heaps, changing one thing at a time: the tile size, what the heap held before, whether it has a history, and the histories' names.
- README.md's three examples, the demo and bench/several.stet, which agree with README.md.

### Bug: `allocate_all` overruns its 20 ms in a heap that once held smaller tiles
**Input.** In `UndoHeap(1 << 30, id: 1)`:
1. Allocate 1,048,576 tiles of 1 KiB, as in README.md's table of speeds, and free each with value 0.
2. Empty the heap with `heap.discard(heap.free(heap.allocate(1 << 30), value: 0))`.
3. Allocate 65,000 tiles of 16 KiB, and time `allocate_all([16384, 16384])` nine times. Both sizes fit a hole.

**Right answer.** At most 20 ms more than the two single requests, which take 2 µs. The ticket says "In a 1 GiB heap of 65,000 tiles, the call may take up to 20 ms longer than its single requests do", whatever the heap held earlier.

**What it did.** The blocks were right, but these were the times, with a cold cache:

| The earlier tiles were freed as | First call | Each later call |
|-|-:|-:|
| (There were none) | 1 to 2 ms | under 2 ms |
| Ordinary groups | 61 ms | 11 to 12 ms |
| Steps of one history | 34 ms | 18 to 22 ms |
| Steps of a history each | 152 ms | 44 to 47 ms |

A like run with a warm cache gave 47 to 134 ms for the slowest call. With earlier tiles of 4 KiB, every call stayed under 20 ms. README.md says that the copy "grows with the most blocks that the heap has ever had", but not that this breaks the limit.

### For the owner to decide
The first two follow the tickets, and README.md names each gap, but a user could be hurt by them.

1. **Should a freed block be able to get `allocate_all` refused, even when nothing is live?** In a heap of 8, allocate 2, 4 and 2 bytes, and free them with values 9, 1 and 9. `allocate_all([4, 4])` fails with "the live blocks leave no room for 4 bytes", though the caller has no live block. Trying again fails the same way, and no other order can help. After the three tickets are discarded, it gives blocks at 0 and 4. Each size is judged alone, as the ticket asks, but SPEC.md says that recoverable blocks never cause a request to fail. README.md's Limits say that discarding doesn't help, which is only true of `allocate`.
2. **Is 24 seconds acceptable for one edit of a whole photo?** In a 1 GiB heap, keep a photo of 16,384 tiles of 16 KiB. Make 49,152 edits of one random tile, each freeing the old tile as a step of history 1 with a value from 1 to 100, which fills the heap. Then `allocate_all` for 16,384 tiles takes 24 s, against 18 ms if the edits named no history. One step is enough: in a heap full of 262,144 freed tiles of 4 KiB, asking for 12,000 takes 47 s if one of them is a dear step, and 38 ms if none is a step. Each size is within the 10 ms that a request may take, but README.md only gives times for one request.
3. **Should a negative size or value stop the program?** `allocate(-1)` and `free(block, value: -1)` both panic when the number is only known at run time, as it is if a value falls with age. The types rule those out, and README.md says that a value is 0 or more, but wrong handles and tickets are refused without a panic.
