# Notes

## Rules that must always hold
1. My rotations and undos never lose a value or change the sorted order.
2. A node is red exactly when its two sides differ in height by more than one, in the tree as it stands.
3. As soon as no node is red, my repair is accepted, whichever rotations I used.
4. However I've tangled the tree, there's a hint, I can carry it out, and following the hints finishes the repair, though not always by the shortest way.
5. The same tree always gets the same rotation as its hint, however I reached it.
   - The hint rotates the lopsided node that's nearest the root toward its shorter side, and of several that are equally near, the one with the smallest value. A node is lopsided if its sides differ in height by three or more.
   - It passes over a lopsided node whose taller child leans the other way by two or more, since the next hint would undo that rotation.
   - With no other lopsided node, it works from the bottom up, as the textbook does, except that where the tree looks halfway through a zigzag, it finishes that before a lower red node.
6. No tip tells me to take back the first half of the textbook's zigzag. Whenever `h` would say "halfway through a zigzag", the tip says to finish it first, in every lesson and in homework, even if a stray rotation made that shape.
7. In a window of at least 20 columns by 8 rows, once a slide has ended, I can see where I am, however lopsided the tree is.
   - The node that I'm on is in view. Below 10 rows, or 11 while saves are failing, there may be no room for its height and its `!`.
   - Each other node is drawn whole or counted as out of view.
   - Every height that I see is the true one, so the line about the cursor ends before a height that it has no room to show whole.
   - The help or the progress page may cover part of the tree and its count while it's open.
8. A case that I fumble comes around more often, and a lesson that I've opened stays open.
9. Each exercise that I finish or skip counts once, under its own case, even if its save has to be tried again.
10. An exercise never counts as skipped before its change has been made on the screen.
11. My saved progress isn't lost to a crash, a second window or a file that the program can't read.
12. Working my own steps, or looking at the textbook's tree, never changes my saved progress.
13. I'm told that my tree is the textbook's exactly when it is, for one step and for the whole list.
14. After each step, my tree holds exactly the values that my list leaves, in order.

## Other rules that a student would notice

### Working on a tree
- A new exercise or step shows the balanced tree for a second before the change. An arrow, `l`, `r`, `u`, `h`, `t`, Enter or Space ends that pause, and acts on the changed tree. So does `s` in homework. Other keys, such as `?` and `p`, neither end nor restart it.
- In a lesson `s` does nothing during that pause. Once the change shows it skips, even if it's still being held.
- Deleting a node with two children moves its successor up.
- After a rotation the cursor keeps its place, so it's on the node that was lifted. Undo puts it back where the rotation was made.
- A balanced tree can't be rotated further, but the student may undo and try another way.
- `t` opens the textbook's tree with the cursor on its root.

### Lessons
- An exercise for which the textbook takes several rotations can never be solved in one.
- A mastered case has a weight of 1, one that's being learned 6, and a fumbled one 9 to 18. A fumble takes two clean solves to work off, and no run of fumbles takes more than four.
- A fumbled case's chance on the progress page can still fall if the repair opens a lesson, since the new cases then share the draw.
- A session always starts with a new exercise, even if the last one ended partway through another.

### Saving
- If the progress file can't be read, the program says so and exits with 1, leaving the file alone. That includes an empty file, and a `progress.json` that's a link out of its folder. The folder itself may be a link.
- If a save fails, the screen says why, practice goes on, and it's tried again every 5 seconds and on quitting, when a failure exits with 1.
- The folder of a `--progress` file has to exist, or saves fail until it does.
- If the file or the program's own folder is deleted during a session, the next save writes it again. If it's replaced, as by an older copy, the next save adds to that, and puts back the passes that the session knows of. Which cases need practice is then taken from the copy. To go back to an older copy, the student has to quit first.
- The progress file grows by about 40 bytes for each session that counts an exercise.

### Homework
- In a list, any run of spaces and commas is one separator, and nothing else is, not even a tab. `007` is 7, but `0007`, `+7` and `D7` are malformed.
- `--from` is checked before `--steps`, and a list's length before its items. `--seed` and `--progress` have to be well formed even beside `--steps`.
- A step's count of rotations includes those that were undone. `s` sets it to the textbook's count, and leaves the cursor where the last rotation was made.
- The tree that counts for a step is the one that the student goes on from. Until the tree is balanced Enter is refused, even if it was balanced before an undo.
- A step that needs no rotation isn't a repair, so it isn't compared with the textbook's, though `t` still works.
- After the last step, `t` shows that step's tree, and not the one for the whole list.
- If the student's tree leaves the textbook's, rejoins it and leaves it again, the end names the first step of all that differed.

### The screen
- The line of keys offers `h` while a node is red, and `t` in its place once none is.
- In a window of at least 20 by 8, a hint shows its rotation and at least its next key. Its reason is cut first, and then its later keys, which appear as the student walks.
- Below 9 rows, the warning that saves are failing takes the place of the title.
- On the help and the progress page, ↓ and ↑ scroll by a line and stop at the ends, and Page Down, Page Up and the wheel scroll too. A page opens at its top, and no arrow moves the cursor beneath it.
