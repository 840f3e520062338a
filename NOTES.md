# Notes

## Rules that must always hold
1. My ticket brings back its whole group, in place and byte for byte, or nothing at all.
2. A block that I'm using is never moved, changed or given to anyone else.
3. My request is never refused because of blocks that I've freed. That's judged on the heap as it stands: it's refused only if live blocks leave no stretch that's long enough.
4. Nothing of mine is sacrificed while an empty hole fits.
5. When something has to go, I lose the least total value, counting the older steps that go with it, and each group once.
6. A call that's refused costs me nothing, even a call for several blocks whose earlier sizes would have sacrificed something.
7. An old handle or ticket never reaches the bytes of a newer block in its heap.
8. A handle or a ticket from a heap with another id never reads, changes, frees, restores or discards anything in mine.
9. A wrong handle or ticket never stops my program.
10. A history never has a gap: if a step is kept, each newer one is kept or has been restored.
11. A step never comes back before the newer ones.
12. When I ask for several blocks in one call, I get every one of them, or none.
13. The blocks that I get are where single requests in the same order would have put them. So rules 3 to 5 hold for each size in turn, on the heap as the earlier ones left it, and not for the call as a whole.
14. What my heap once held doesn't push a call past its time limit. With 65,000 tiles, that's 10 ms for a request that doesn't drop tens of thousands of steps, and 20 ms more than its single requests for a call for several blocks. There are two exceptions:
    - A request that doesn't fit in the cheapest step may pass 10 ms among steps that outlived millions of other blocks. Their records are scattered in memory, and can't be moved, since handles and tickets point straight at them.
    - The 20 ms doesn't cover a call that sacrifices tens of thousands of histories.

## Other rules
- The tie-breakers between stretches count every group that would be lost, including older steps and those with no bytes. Any stretch may be chosen among those that still tie.
- When a group is sacrificed, all of its blocks become empty space, even those outside the stretch. So do those of the older steps that go with it.
- A group can't be added to after it's freed.
- A group that's worth 0 is still recoverable.
- Among holes that fit, one of the smallest is used, give or take an eighth of its size.
- Sizes are exact, with no rounding or alignment. A block may have no bytes, and a group no blocks.
- If the function that's given to `edit_from` fails, the failure is passed on, and what it had written stays.
- `Gone` doesn't say whether a ticket was overwritten, restored or discarded, or is from another heap. A lost or spent step gets it even if its history has newer steps, so `NotNewest` is only for a step that's still kept.
- A history that loses or restores its last step is forgotten, and its name starts afresh.
- A heap can track 2^32 blocks and holes at once, or as many groups, and panics past that. Their records would fill hundreds of gigabytes first.
