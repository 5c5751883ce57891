# Notes

## Open questions about the spec
- **What is a fumble?** The spec doesn't say. Here it's asking for a hint, skipping, or making more rotations than the textbook does, counting those that were undone. A long way round is still accepted and still counts toward the next lesson, but its case comes around more often.

## Rules that must always hold
1. My rotations and undos never lose a value or change the sorted order.
2. A node is red exactly when its two sides differ in height by more than one, in the tree as it stands.
3. As soon as no node is red, my repair is accepted, whichever rotations I used.
4. However I've tangled the tree, there's a hint, I can carry it out, and following the hints finishes the repair.
5. A case that I fumble comes around more often, and a lesson that I've opened stays open.
6. I can always see the node that I'm on, however lopsided the tree is.
7. My saved progress isn't lost to a crash, a second window or a file that the program can't read.
