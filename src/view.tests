import uuid
import ./app { App }
import ./helpers { learned, nodes_of, read_nodes, solve }
import ./hints { hint_for }
import ./progress { Progress, Standing }
import ./syllabus { Case }
import ./tree { Side }
import ./on_screen/player { Keystroke, Player, different_tree, unwrapped }

test "an exercise is shown, hinted at and solved" {
  var player = Player.new(Progress {}, 3)
  first = player.press("")
  expect first.contains("Lesson 1 of 5: Single rotations  ○○○○")
  expect first.contains("Inserted 88. 3 nodes are red.") and first.contains("[48]")

  hinted = player.press("←h")
  expect hinted.contains("On 40: left height 1, right height 1")
  expect hinted.contains("Hint: rotate left at 62. Press ↑ → → l")
  expect hinted.contains("62 is 2 taller on the right. Its child 63 leans right too")

  solved = player.press("↑↓↓l")
  expect solved.contains("Balanced!") and solved.contains("[63]")
  expect solved.contains("That was a right-right insertion. You'll see more of those.")
  expect not player.press("\r").contains("Balanced!")
}

test "a key that can't act says why" {
  var player = Player.new(Progress {}, 3)
  expect player.press("↑").contains("48 is the root.")
  expect player.press("→→r").contains("Rotating right lifts the left child, and 62 has none.")
  expect player.press("\r").contains("It isn't balanced yet.")
  expect player.press("lr").contains("It's balanced already.")
  expect player.press("u").contains("3 nodes are red.")
}

test "a new exercise shows the balanced tree first, and a key doesn't wait for it" {
  var player = Player.new(Progress {}, 3)
  first = player.tap("")
  expect first.contains("Inserting 88…") and not first.contains("(88)") and not first.contains("!")
  expect player.tap("→").contains("On 55")
  expect player.press("").contains("(88)")

  next = player.tap("s")
  expect next.contains("Inserting") and not next.contains("!")
}

test "a rotation and its undo each pass through places in between, and then the timer stops" {
  var player = Player.new(Progress {}, 3)
  var start = player.press("→→")
  for key in ["l", "u"] {
    first = player.tap(key)
    middle = player.wait(200ms)
    last = player.wait(200ms)
    expect first != middle and middle != last and last != start
    expect player.session.next_timeout() is none
    start = last
  }
}

test "the count of red nodes follows the tree" {
  var player = Player.new(Progress {}, 3, (80, 40))
  for keys in ["", "r", "r", "→l", "u", "u", "u"] {
    screen = player.press(keys)
    shown = read_nodes(player.frame())
    reds = shown.count(node => node.is_painted_red)
    expect shown == nodes_of(player.attempt().position, none)
    expect screen.contains("Inserted 88. {reds} nodes are red.")
  }
}

test "the repair that opens a lesson says so" {
  var progress = Progress {}
  for case in [Case.left_left, :left_left, :right_right] { progress.record(case, :clean) }
  var player = Player.new(progress, 3)
  screen = player.press("→→l")
  expect screen.contains("A new lesson is open: Zigzags!") and screen.contains("Lesson 2 of 5")
}

test "after any keys, the heights, the red nodes and the hint are those of the tree as it stands" (
  seed: u64,
  keystrokes: List<Keystroke>,
) {
  set_time_limit(120s)

  // Even a chain of 32 nodes fits on this screen.
  var player = Player.new(learned(Case.all), seed, (80, 74))
  _ = player.press(keystrokes.first_items(60).map(stroke => stroke.key).join(""))
  position = player.attempt().position
  expected = nodes_of(position, none)
  expect read_nodes(player.frame()) == expected

  screen = player.press("h")
  hint = hint_for(position.tree) else return
  hinted = position.tree.at(hint.move.route).value() else panic("no node")
  expect read_nodes(player.frame()) == nodes_of(position, hinted)
  expect screen.contains("Hint: rotate {hint.move.direction.name} at {hinted}.")
  expect screen.contains(
    ". {expected.count(node => node.is_painted_red).with_noun("node is", "nodes are")} red."
  )
}

test "the longest summary of a lesson's repair shows whole, above the whole tree" {
  var progress = learned(Case.all), seed: u64 = 0
  progress.cases[:two_repairs] = Standing { passes: 1, trouble: 4 }
  while App.new(progress, seed, uuid.nil).case != :two_repairs { seed += 1 }
  var player = Player.new(progress, seed, (each(80, 120, 300), 24))
  player.screen.save_error = "the disk is full"
  player.tangle(List.filled(32, Side.right))
  if edit player.screen.desk.work is :lessons(app) { solve(edit app) }

  screen = unwrapped(player.press(""))
  attempt = copy player.attempt()
  expect screen.contains(
    "{different_tree} You took {attempt.rotations} rotations, and the textbook takes "
      + "{attempt.problem.par()}. Press Enter to go on. That was a two-repair deletion. "
      + "You'll see more of those. A new lesson is open: Deletions with three repairs!"
  )
  expect read_nodes(player.frame()) == nodes_of(attempt.position, none)
}

test "a repeated s skips one exercise, and neither ends nor restarts the next one's pause" {
  var player = Player.new(Progress {}, 1)
  expect player.press("").contains("Inserted 86.")
  for _ in 0..5 {
    _ = player.tap("s")
    expect player.wait(100ms).contains("Inserting 75…")
  }

  expect player.wait(475ms).contains("Inserting 75…")
  expect player.wait(25ms).contains("Inserted 75.")
  expect player.counted() == [(:right_right, :skipped)]

  report = player.press("p")
  expect report.contains("left-left insertion       ○○        33%")
    and report.count("needs practice") == 1
  expect report.contains("right-right insertion     ○○        67%  needs practice")
}

test "s skips as soon as another key has ended the pause" {
  var player = Player.new(Progress {}, 1)
  expect player.tap("").contains("Inserting 86…")
  expect player.tap("↑s").contains("Inserting 75…")
  expect player.counted() == [(:right_right, :skipped)]
}

test "in homework, s doesn't wait for the pause" {
  var player = Player.with_homework("30 10 20")
  expect player.tap("\r\rs").contains("All steps done.") and player.tree() == "20(10,30)"
}

test "after a repair is undone, Enter goes on in a lesson, where it has been counted" {
  var player = Player.new(Progress {}, 1)
  expect player.press("lu").contains("2 nodes are red.")
  expect player.tap("\r").contains("Inserting 75…")
  expect player.counted() == [(:right_right, :clean)]
}

test "a refusal goes when the textbook's tree opens, and one there outlasts the keys it ignores" {
  var player = Player.new(Progress {}, 1)
  expect player.press("lr").contains("It's balanced already. Press Enter, or u to try another way.")
  expect player.press("t").contains("On 67: left height 1, right height 2")
  for key in ["↑", "l", "r", "u", "h", "s", "\r"] {
    expect player.press(key).contains("67 is the root.")
  }

  expect player.press("t").contains("On 83: left height 2, right height 2")
}

test "a refusal outlasts the pages and a key that means nothing, until the next command" {
  var player = Player.new(Progress {}, 1)
  for keys in ["←←", "??", "pp", "x"] {
    expect player.press(keys).contains("64 has no left child.")
  }

  expect player.press("↑").contains("On 67: left height 1, right height 3")
}

test "the pages and a key that means nothing don't end the pause, but t does" {
  var player = Player.new(Progress {}, 1)
  expect player.tap("??ppx").contains("Inserting 86…")
  screen = player.tap("t")
  expect screen.contains("Inserted 86.") and screen.contains("Balance the tree first.")
}

fn last_line(screen: Str) -> Text { screen.lines().last()?.trim_end() else panic("it's blank") }

test "the line of keys is shortened only when all of it doesn't fit" {
  var player = Player.new(Progress {}, 1, (76, 24))
  expect last_line(player.press(""))
    == "←→↓↑ walk  l/r rotate  u undo  h hint  s skip  p progress  ? help  q quit"
  expect last_line(player.press("l")) == "? help  q quit"
  expect last_line(player.press("t")) == "←→↓↑ walk  t or Esc back to your tree  q quit"

  var narrow = Player.new(Progress {}, 1, (40, 24))
  expect last_line(narrow.press("lt")) == "t back  q quit"
}
