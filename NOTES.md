# Notes

## Open questions
- **What does "recoverable blocks never cause a request to fail" cover?** Here it's judged on the heap as it stands: a request fails only if live blocks leave no stretch that's long enough. Sparing a freed block does change where later blocks land, and blocks never move, so the live ones can end up spread differently than in a heap with no undelete.
- **Does a group have one value, or one for each block?** Here it has one, given when its blocks are freed together. A group can't be added to afterward.

## Rules that must always hold
1. My ticket brings back its whole group, in place and byte for byte, or nothing at all.
2. A block that I'm using is never moved, changed or given to anyone else.
3. My request is never refused because of blocks that I've freed.
4. Nothing of mine is sacrificed while an empty hole fits.
5. When something has to go, I lose the least total value, with each group counted once.
6. A call that's refused costs me nothing.
7. An old handle or ticket never reaches the bytes of a newer block.
