# Notes

## Open questions
- Is it acceptable that one kind of past can still push a request past 10 ms on a busy machine? It takes 65,000 steps that were made among millions of other blocks and outlived them, and a request that doesn't fit in the cheapest step. That takes 5 to 15 ms, against 3 to 5 in a fresh heap, since the steps' records are scattered in memory. They can't be moved while handles and tickets point straight at them, and a table in between would slow every call.
- Does the 20 ms for `allocate_all` cover a call that sacrifices tens of thousands of histories? I took it not to, as with the 10 ms for a request that drops that many steps. Sacrificing 65,000 in one call took up to 25 ms extra.

## Rules that must always hold
1. My ticket brings back its whole group, in place and byte for byte, or nothing at all.
2. A block that I'm using is never moved, changed or given to anyone else.
3. My request is never refused because of blocks that I've freed. That's judged on the heap as it stands: it's refused only if live blocks leave no stretch that's long enough.
4. Nothing of mine is sacrificed while an empty hole fits.
5. When something has to go, I lose the least total value, counting the older steps that go with it, and each group once.
6. A call that's refused costs me nothing. That includes one for several blocks, even if its earlier sizes would have sacrificed something.
7. An old handle or ticket never reaches the bytes of a newer block in its heap.
8. A handle or a ticket from a heap with another id never reads, changes, frees, restores or discards anything in mine.
9. A wrong handle or ticket never stops my program, and the refusal costs me nothing.
10. A history never has a gap: if a step is kept, each newer one is kept or has been restored.
11. A step never comes back before the newer ones, and trying costs me nothing.
12. When I ask for several blocks in one call, I get every one of them, or none.
13. The blocks that I get are where single requests in the same order would have put them.
14. What my heap once held doesn't push a call past its time limit. With 65,000 tiles, that's 10 ms for a request that doesn't drop tens of thousands of steps, and 20 ms more than its single requests for a call for several blocks.

## Other rules
- In a call for several blocks, rules 3 to 5 hold for each size in turn, on the heap as the earlier ones left it. So the call can be refused, or lose more, where another order or packing wouldn't have.
- If stretches lose the same value, the one with the fewest groups is chosen, and then the one whose groups were freed earliest on average. Both count all that would be lost, including older steps and those with no bytes.
- Any stretch may be chosen among those that tie on all three.
- Where the tiles are all of one size, an edit of thousands takes under 1 s, with up to a hundred histories.
- A history's memory is in proportion to the steps that it has now.
- When a group is sacrificed, all of its blocks become empty space, even those outside the stretch. So do those of the older steps that go with it.
- A group can't be added to after it's freed.
- A value of 0 is still recoverable, and is only sacrificed when no hole fits.
- Among holes that fit, one of the smallest is used, give or take an eighth of its size.
- Blocks never move, so a request can fail though enough bytes are free in total.
- Sizes are exact, with no rounding or alignment. A block may have no bytes, and a group no blocks. A group with no bytes is never in a request's way, so it lasts until it's restored or discarded, or a newer step of its history is lost.
- A group that lists a block twice is refused with `NotLive`.
- If the function that's given to `edit_from` fails, the failure is passed on, and what it had written stays.
- `Gone` doesn't say whether a ticket was overwritten, restored or discarded, or is from another heap.
- A lost or spent step is refused with `Gone`, even if its history has newer steps. `NotNewest` is only for a step that's still kept.
- A history that loses or restores its last step is forgotten, and its name starts afresh. Like the heap's other records, its record is kept for reuse and isn't given back to the system.
- A heap can track 2^32 blocks and holes at once, or as many groups, and panics past that. Their records would fill hundreds of gigabytes first.
