// An exercise from start to finish, with its red nodes and what's said of its repair.
import uuid
import ../app { App }
import ../helpers { learned, nodes_of, read_nodes, solve }
import ../hints { hint_for }
import ../progress { Progress, Standing }
import ../syllabus { Case }
import ../tree { Side }
import ./player { Keystroke, Player, different_tree, unwrapped }

test "the first exercise in README.md goes as it says" {
  var player = Player.new(Progress {}, 1)
  expect player.press("").contains("Inserted 86. 2 nodes are red.")
  lines = player.press("→l").lines().map(line => line.trim_end())
  expect lines[1] == "Inserted 86. Balanced!"
  expect lines[19..23] == [
    "On 85: left height 1, right height 1",
    "Same tree as the textbook's.",
    "You took 1 rotation, and the textbook takes 1. Press Enter to go on.",
    "That was a right-right insertion.",
  ]
}

test "an exercise is shown, hinted at and solved" {
  var player = Player.new(Progress {}, 3)
  first = player.press("")
  expect first.contains("Lesson 1 of 5: Single rotations  ○○○○")
  expect first.contains("Inserted 88. 3 nodes are red.") and first.contains("[48]")

  hinted = player.press("←h")
  expect hinted.contains("On 40: left height 1, right height 1")
  expect hinted.contains("Hint: rotate left at 62. Press ↑ → → l")
  expect hinted.contains("62 is 2 taller on the right. Its child 63 leans right too")

  solved = player.press("↑↓↓l")
  expect solved.contains("Balanced!") and solved.contains("[63]")
  expect solved.contains("That was a right-right insertion. You'll see more of those.")
  expect not player.press("\r").contains("Balanced!")
}

test "the count of red nodes follows the tree" {
  var player = Player.new(Progress {}, 3, (80, 40))
  for keys in ["", "r", "r", "→l", "u", "u", "u"] {
    screen = player.press(keys)
    shown = read_nodes(player.frame())
    reds = shown.count(node => node.is_painted_red)
    expect shown == nodes_of(player.attempt().position, none)
    expect screen.contains("Inserted 88. {reds} nodes are red.")
  }
}

test "after any keys, the heights, the red nodes and the hint are those of the tree as it stands" (
  seed: u64,
  keystrokes: List<Keystroke>,
) {
  set_time_limit(120s)

  // Even a chain of 32 nodes fits on this screen.
  var player = Player.new(learned(Case.all), seed, (80, 74))
  _ = player.press(keystrokes.first_items(60).map(stroke => stroke.key).join(""))
  position = player.attempt().position
  expected = nodes_of(position, none)
  expect read_nodes(player.frame()) == expected

  screen = player.press("h")
  hint = hint_for(position.tree) else return
  hinted = position.tree.at(hint.move.route).value() else panic("no node")
  expect read_nodes(player.frame()) == nodes_of(position, hinted)
  expect screen.contains("Hint: rotate {hint.move.direction.name} at {hinted}.")
  expect screen.contains(
    ". {expected.count(node => node.is_painted_red).with_noun("node is", "nodes are")} red."
  )
}

test "after a repair is undone, Enter goes on in a lesson, where it has been counted" {
  var player = Player.new(Progress {}, 1)
  expect player.press("lu").contains("2 nodes are red.")
  expect player.tap("\r").contains("Inserting 75…")
  expect player.counted() == [(:right_right, :clean)]
}

test "the repair that opens a lesson says so" {
  var progress = Progress {}
  for case in [Case.left_left, :left_left, :right_right] { progress.record(case, :clean) }
  var player = Player.new(progress, 3)
  screen = player.press("→→l")
  expect screen.contains("A new lesson is open: Zigzags!") and screen.contains("Lesson 2 of 5")
}

test "the longest summary of a lesson's repair shows whole, above the whole tree" {
  var progress = learned(Case.all), seed: u64 = 0
  progress.cases[:two_repairs] = Standing { passes: 1, trouble: 4 }
  while App.new(progress, seed, uuid.nil).case != :two_repairs { seed += 1 }
  var player = Player.new(progress, seed, (each(80, 120, 300), 24))
  player.screen.save_error = "the disk is full"
  player.tangle(List.filled(32, Side.right))
  if edit player.screen.desk.work is :lessons(app) { solve(edit app) }

  screen = unwrapped(player.press(""))
  attempt = copy player.attempt()
  expect screen.contains(
    "{different_tree} You took {attempt.rotations} rotations, and the textbook takes "
      + "{attempt.problem.par()}. Press Enter to go on. That was a two-repair deletion. "
      + "You'll see more of those. A new lesson is open: Deletions with three repairs!"
  )
  expect read_nodes(player.frame()) == nodes_of(attempt.position, none)
}
