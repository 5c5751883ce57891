# Reviews

## 2027-01-06, of 421db2c
I found two small bugs, both in the drawing. I saw no wrong hint or verdict, no panic, and no progress lost without a warning.

### Bugs, worst first
1. **A height at the window's left edge can lose its first digit, and read as another number.**
   - Input: in a window of 120 by 30, run `tmp/main --steps "$(seq -s ' ' 0 120)"`. Press `s` and then Enter, 120 times over, to reach the last step. Make a chain by pressing `r` seven times and then →, 121 times over. Press ↑ 119 times and `l` 19 times, which leaves the cursor on 20.
   - Right answer: the root, 0, is drawn with `102!` under it, or else is counted as out of view. NOTES.md says "Any node but the selected one is drawn whole, with its height, or else is counted as out of view."
   - What it did: it drew `(0)` with `02!` under it, above a child of height 101, and counted nothing off the left edge. In 60 by 50, the top of a chain of 111 likewise showed `11!`. I saw it only with a value of one digit and a height of three, so only in homework.
2. **In 8 rows, while saves are failing, nodes are neither drawn nor counted.**
   - Input: in a window of 80 by 8, or 20 by 8, run `tmp/main --progress no/x --seed 1`, where there's no folder `no`. Press `s`, and wait two seconds.
   - Right answer: the five nodes below the root are counted, by the same rule. With 9 rows the screen says "↓ 5 more". NOTES.md supports this size, and excuses only the cursor's height and `!` while saves fail.
   - What it did: it showed `[20]` alone, with no count.

### For the owner to decide
NOTES.md names each of these, and the program does as it says.
- **Passing over a lopsided node isn't rare.** This is the open question. The nearest lopsided node was passed over in 645 of my 2,849 hints, on randomly tangled trees, and the screen doesn't say why. With `--from "2 1 4 3 5" --steps d1` and → `l` `h`, the root is 3 taller on the right, but the hint is at 5. The ticket's own rule would go around forever there.
- **The hints' way out of a very long chain is long.** A chain of 400 takes 1,673 hints and about 4,000 keys. On the way they build a zigzag so deep that the keys of hint 1,082 overflow 80 by 24 and end in `…`, with no reason shown. Walking brings the rest into view.
- **A hint is forgotten if the student then quits.** After `h` and `q` nothing is saved, so the case that made them give up comes around no more often.
- **A progress file that's empty, or a link out of its folder, shuts the student out of the lessons.** A dotfile manager makes such links. Neither message mentions `--progress` or starting over, and the one for a link says to edit package.stet.

### What I tried
I drove the built program on a pseudo-terminal, and read the trees back from its screen.
- The ticket's five cases, and 447 random homework lists against a model of my own, with 3,426 steps and 8,032 random rotations, among undos, hints, `s` and `t`. I compared shapes, heights, red marks, the hints' keys and reasons, the textbook's rotations, both counts and the ending.
- Sixty exercises through all five lessons, against the same model. Each fitted in 80 by 24.
- The longest lists, pulled into a chain of 400 and repaired by hints, in 78 s and 58 MB. An empty tree, and about twenty bad lists and options.
- Progress files that were cut short, empty, doubled, another program's, or reached through links. Files replaced or spoiled during a session, and folders moved, deleted or made late. Four windows at once, Ctrl-C, three signals, and a terminal closed with saves waiting.
- Windows from 0 by 0 to 170 by 70, resizing with a hint showing, Ctrl-Z and `fg`, a paste, stray keys and no terminal.

## 2027-01-06, a second review, of ee99fec
I found no new bug. The code is as it was for the review above, so its two bugs are still open.

### For the owner to decide
- **Rule 12 of NOTES.md promises more than the hints do.** It says that with no lopsided node a hint works from the bottom up, and so does the top of README.md. Run `--from "5 3 8 2 4 7 12 1 6 9 14 11 13 15" --steps 10`, and press → → → `r` `h`. No node is lopsided, and the lowest red nodes are 9 and 13. The hint is "rotate left at 5", the root, and its reason speaks of a zigzag that the student never began. I don't count it as a bug, since README.md's "What's proved" names the exception and the ticket keeps today's hints. Either the rule or the hint should change.
- **Homework's tip can lead in a circle.** Run `--from "50 20 60 10 30" --steps 25`, and press ← `l`, which is the right first half of the zigzag. The lowest red node is now 30, and the tip still says "Start at the lowest red node". Repairing 30, by `r`, gives the starting tree back. `h` does lead out.
- **A repeated `s` counts fumbles on trees that the student never saw.** A key acts during the pause before a change, so a double press saves two fumbles. At the start of lesson 5, thirty presses in a second, as from a held key, marked five mastered cases "needs practice". Only clean solves take that back.
- **In homework, `s` throws away a finished repair for good.** Run `--from "20 10 30 40" --steps 50`. `l` gives the balanced `30(20(10,-),40(-,50))`. `s` then replaces it without a word, and `u` can't bring it back.
- **The textbook's tree for the whole list can't be seen from the ending.** With that `--from` and `--steps "50 45"`, press `l`, Enter and `s`. The screen says both "Same tree as the textbook's." and "This isn't the textbook's tree for the whole list", and `t` shows a tree that's the same as the student's. To see `40(20(10,30),50(45,-))`, they have to run the list again.
- **The help and the progress page are hard to read in a small window.** Below 24 rows the help has a scroll bar, but ↓ and End do nothing. Page Down and the wheel work, and nothing says so. At 50 columns a chance of 50% shows as `5…`, and at 40 the passes are cut too.

### What I tried
I drove the built program on a pseudo-terminal, and looked mostly at counting, paint, keys and settings.
- Twelve students, each with four sessions of 25 exercises, against a model of my own. They solved cleanly, took the long way, asked for hints, skipped, opened `t`, and undid finished repairs. Each case that was named matched its tree. The progress page matched after every exercise, and the file after every session. The cases came up about as often as their weights say.
- 2,400 screens of tangled trees of up to 90 nodes, from 20 by 8 to 99 by 39, with the cursor anywhere. I read back the branches, the red paint, the heights, the counts of nodes out of view, and that the hint shows a key. I looked at the frames of one slide.
- 36,000 random keys, bytes and mouse events among resizes, 20,001 rotations in one exercise, 3,000 skips in a row, and keys and saves while a page is open. A key within about 50 ms of Esc is lost along with the Esc. `?` and `p` don't end the pause before a change.
- `HOME` and `XDG_STATE_HOME` unset, empty or relative, linked folders, odd file names, the limits of `--seed`, other values of `TERM`, and input or output redirected.
- Progress with unknown fields or cases, a repeated case, a number out of range or a byte order mark. A save that met a limit on file size was reported, and left the file whole. After 150 kills timed around a save it was still whole, with one hidden temporary file beside it. A named pipe as the progress file makes the program wait at the start.
