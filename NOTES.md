# Notes

## Open questions about the spec
- **Does rule 17 reach beneath the help and the progress page?** It's taken not to. An open page lies over the tree and its count, so its border can cover part of a node or a height until it's closed.

## Rules that must always hold
1. My rotations and undos never lose a value or change the sorted order.
2. A node is red exactly when its two sides differ in height by more than one, in the tree as it stands.
3. As soon as no node is red, my repair is accepted, whichever rotations I used.
4. However I've tangled the tree, there's a hint, I can carry it out, and following the hints finishes the repair.
5. A case that I fumble comes around more often, and a lesson that I've opened stays open.
6. I can always see the node that I'm on, however lopsided the tree is.
7. My saved progress isn't lost to a crash, a second window or a file that the program can't read.
8. Each exercise that I finish or skip counts once, under its own case, even if its save has to be tried again.
9. I'm told that my tree is the textbook's exactly when it is, for one step and for the whole list.
10. After each step, my tree holds exactly the values that my list leaves, in order.
11. Working my own steps, or looking at the textbook's tree, never changes my saved progress.
12. If no node is lopsided, with sides that differ in height by three or more, my hint works from the bottom up, as the textbook does, except that it finishes what looks like a half-done zigzag before a lower red node.
13. The same tree always gets the same rotation as its hint, however I reached it.
14. The hints for lopsided nodes play no part in the textbook's tree, its rotations or their count.
15. No tip tells me to take back the first half of the textbook's zigzag.
16. An exercise never counts as skipped before its change has been made on the screen.
17. In a window of at least 20 by 8, once a slide has ended, every height that I see is the true one, and each node but mine is drawn whole or counted as out of view.
18. My hint passes over a lopsided node whose taller child leans the other way by two or more, since the next hint would undo that rotation. It goes to the nearest of the other lopsided nodes, or works as in rule 12 if there's none.

## Other rules that a student would notice
- A fumble is asking for a hint, skipping, or making more rotations than the textbook does, counting those that were undone. A long way round still counts toward the next lesson. A different tree from the textbook's isn't a fumble, and nor is a look at it, or seeing a tip.
- A fumbled case comes around more often than if it had been solved cleanly. Its chance on the progress page can still fall if the repair opens a lesson, since the new cases then share the draw.
- A new exercise or step shows the balanced tree for a second before the change. A key ends that pause, and acts on the changed tree. But in a lesson `s` does nothing during the pause, and neither ends nor restarts it. Once the change shows it skips, even if it's still being held.
- After a rotation the cursor keeps its place, so it's on the node that was lifted. Undo puts it back where the rotation was made.
- A balanced tree can't be rotated further. The student may undo and try another way, but in a lesson only the first result counts.
- Quitting partway through an exercise counts as nothing, even after a hint or extra rotations, and the next session starts with a new one.
- A hint rotates the lopsided node that's nearest the root toward its shorter side, and of several that are equally near, the one with the smallest value. Rule 18 has the one exception. Hints aren't always the shortest way out of a tangle.
- Whenever `h` would say "halfway through a zigzag", the tip says to finish the zigzag first, in every lesson and in homework, even if a stray rotation made that shape.
- Deleting a node with two children moves its successor up.
- An exercise for which the textbook takes several rotations can never be solved in one.
- A mastered case has a weight of 1, one that's being learned 6, and a fumbled one 9 to 18. A fumble takes two clean solves to work off, and no run of fumbles takes more than four.
- If the progress file can't be read, the program says so and exits with 1, leaving the file alone. That includes an empty file, and a `progress.json` that's a link out of its folder. The folder itself may be a link.
- If a save fails, the screen says why, practice goes on, and it's tried again every 5 seconds and on quitting, when a failure exits with 1.
- The progress file grows by about 40 bytes for each session that counts an exercise.
- The folder of a `--progress` file has to exist, or saves fail until it does.
- If the file or the program's own folder is deleted during a session, the next save writes it again. If it's replaced, as by an older copy, the next save adds to that, and puts back the passes that the session knows of, so no lesson closes. Which cases need practice is then taken from the copy. To go back to an older copy, or to start over, the student has to quit first.
- The cursor is in view, once a slide has ended, in any window of at least 20 columns by 8 rows. Below 10 rows, or 11 while saves are failing, there may be no room for its height and its `!`.
- In such a window a hint shows its rotation and at least its next key. Its reason is cut first, and then its later keys, which appear as the student walks.
- Below 9 rows, the warning that saves are failing takes the place of the title.
- In a narrow window, the line about the cursor ends before a height that it has no room to show whole.
- Where the help or the progress page doesn't fit, ↓ and ↑ scroll it by a line and stop at its ends, and Page Down, Page Up and the wheel scroll it too. A page opens at its top, and no arrow moves the cursor beneath it.
- The textbook's tree comes from the tree as the change left it: the lowest red node is repaired, with two rotations for a zigzag and otherwise one, until none is red.
- `t` opens the textbook's tree with the cursor on its root. After the last step it still shows that step's tree, and not the one for the whole list.
- In a list, any run of spaces and commas is one separator, and nothing else is, not even a tab. `007` is 7, but `0007`, `+7` and `D7` are malformed.
- `--from` is checked before `--steps`, and a list's length before its items. `--seed` and `--progress` are ignored beside `--steps`, but still have to be well formed.
- A step's count of rotations includes those that were undone, as in a lesson. `s` sets it to the textbook's count, and leaves the cursor where the last rotation was made.
- The tree that counts for a step is the one that the student goes on from. Until the tree is balanced Enter is refused, even if it was balanced before an undo.
- If the student's tree leaves the textbook's, rejoins it and leaves it again, the end names the first step of all that differed.
- A step that needs no rotation isn't a repair, so it isn't compared with the textbook's, though `t` still works.
- The line of keys offers `h` while a node is red, and `t` in its place once none is.
- What a repair's messages say shows whole in 80 by 24.
