# Reviews

## 2027-01-06, of 421db2c
I found two small bugs, both in the drawing. I saw no wrong hint or verdict, no panic, and no progress lost without a warning.

### Bugs, worst first
1. **A height at the window's left edge can lose its first digit, and read as another number.**
   - Input: in a window of 120 by 30, run `tmp/main --steps "$(seq -s ' ' 0 120)"`. Press `s` and then Enter, 120 times over, to reach the last step. Make a chain by pressing `r` seven times and then →, 121 times over. Press ↑ 119 times and `l` 19 times, which leaves the cursor on 20.
   - Right answer: the root, 0, is drawn with `102!` under it, or else is counted as out of view. NOTES.md says "Any node but the selected one is drawn whole, with its height, or else is counted as out of view."
   - What it did: it drew `(0)` with `02!` under it, above a child of height 101, and counted nothing off the left edge. In 60 by 50, the top of a chain of 111 likewise showed `11!`. I saw it only with a value of one digit and a height of three, so only in homework.
2. **In 8 rows, while saves are failing, nodes are neither drawn nor counted.**
   - Input: in a window of 80 by 8, or 20 by 8, run `tmp/main --progress no/x --seed 1`, where there's no folder `no`. Press `s`, and wait two seconds.
   - Right answer: the five nodes below the root are counted, by the same rule. With 9 rows the screen says "↓ 5 more". NOTES.md supports this size, and excuses only the cursor's height and `!` while saves fail.
   - What it did: it showed `[20]` alone, with no count.

### For the owner to decide
NOTES.md names each of these, and the program does as it says.
- **Passing over a lopsided node isn't rare.** This is the open question. The nearest lopsided node was passed over in 645 of my 2,849 hints, on randomly tangled trees, and the screen doesn't say why. With `--from "2 1 4 3 5" --steps d1` and → `l` `h`, the root is 3 taller on the right, but the hint is at 5. The ticket's own rule would go around forever there.
- **The hints' way out of a very long chain is long.** A chain of 400 takes 1,673 hints and about 4,000 keys. On the way they build a zigzag so deep that the keys of hint 1,082 overflow 80 by 24 and end in `…`, with no reason shown. Walking brings the rest into view.
- **A hint is forgotten if the student then quits.** After `h` and `q` nothing is saved, so the case that made them give up comes around no more often.
- **A progress file that's empty, or a link out of its folder, shuts the student out of the lessons.** A dotfile manager makes such links. Neither message mentions `--progress` or starting over, and the one for a link says to edit package.stet.

### What I tried
I drove the built program on a pseudo-terminal, and read the trees back from its screen.
- The ticket's five cases, and 447 random homework lists against a model of my own, with 3,426 steps and 8,032 random rotations, among undos, hints, `s` and `t`. I compared shapes, heights, red marks, the hints' keys and reasons, the textbook's rotations, both counts and the ending.
- Sixty exercises through all five lessons, against the same model. Each fitted in 80 by 24.
- The longest lists, pulled into a chain of 400 and repaired by hints, in 78 s and 58 MB. An empty tree, and about twenty bad lists and options.
- Progress files that were cut short, empty, doubled, another program's, or reached through links. Files replaced or spoiled during a session, and folders moved, deleted or made late. Four windows at once, Ctrl-C, three signals, and a terminal closed with saves waiting.
- Windows from 0 by 0 to 170 by 70, resizing with a hint showing, Ctrl-Z and `fg`, a paste, stray keys and no terminal.
