// Which rotation a hint shows, with its keys and its reason.
import ../helpers { learned, nodes_of, read_nodes }
import ../hints { hint_for }
import ../model { repair_of }
import ../progress { Progress }
import ../syllabus { Case }
import ../tree { Side }
import ./player { Keystroke, Player, different_tree, same_tree, unwrapped }

// Follows the hints to the end, and lists them as in "left at 10, right at 30".
fn Player.follow_hints(edit self) -> Text {
  var rotations = List<Text>()
  while @press("h").cut_text("Hint: rotate ").1 is some(instruction) {
    rotations.push(instruction.cut('.').0)
    _ = @follow_hint()
  }

  rotations.join(", ")
}

fn zigzag(steps: Size) -> List<Side> {
  List.filled_by(steps, at => if at % 2 == 0 { Side.right } else { Side.left })
}

test "with no lopsided node, the hints and their reasons are the textbook's" {
  var player = Player.with_homework("25", from: "50 20 60 10 30")
  expect unwrapped(player.press("h")).contains(
    "Hint: rotate left at 20. Press ← l 50 is 2 taller on the left. "
      + "Its child 20 leans right, which makes a zigzag. Straighten that first."
  )
  expect unwrapped(player.press("←lh")).contains(
    "Hint: rotate right at 50. Press ↑ r 50 is 2 taller on the left. "
      + "Its child 30 is red too, as it can be halfway through a zigzag. Lift 30 above 50."
  )
  expect player.press("↑r").contains(same_tree) and player.tree() == "30(20(10,25),50(-,60))"
}

test "hints repair a deletion from a given tree, whose values are drawn whole" {
  var player = Player.with_homework("d100", from: "100 20 300 5 60 400 40")
  expect player.press("").contains("Deleted 100, and 300 took its place. 1 node is red.")
  expect read_nodes(player.frame()).any(node => node.label == "[300]" and node.is_painted_red)
  for rotation in ["left at 20", "right at 300"] {
    expect player.press("h").contains("Hint: rotate {rotation}.")
    _ = player.follow_hint()
    expect read_nodes(player.frame()) == nodes_of(player.attempt().position, none)
  }

  expect player.tree() == "60(20(5,40),300(-,400))"
}

test "a lesson's hint starts at a lopsided root, and is a fumble like any other" {
  var player = Player.new(Progress {}, 1)
  first = player.press("rh")
  expect player.tree() == "64(-,67(-,83(-,85(-,86))))"
  expect first.contains("Hint: rotate left at 64. Press l")
  expect first.contains("64 is 4 taller on the right. That's lopsided, so lift 67 above 64 first.")
  expect read_nodes(player.frame()) == nodes_of(player.attempt().position, 64)

  second = player.press("lh")
  expect second.contains("Hint: rotate left at 83. Press → l")
  expect second.contains(
    "83 is 2 taller on the right. Its child 85 leans right too, so lift 85 above 83."
  )

  end = player.press("→l")
  expect player.tree() == "67(64,85(83,86))"
  expect end.contains("You took 3 rotations, and the textbook takes 1.")
  expect player.counted() == [(:right_right, :hinted)]
}

test "the higher of two lopsided nodes gets the hint, but s and t keep to the textbook" {
  var player = Player.with_homework("10", from: "40 30 50 20")
  screen = player.press("lh")
  expect player.tree() == "50(40(30(20(10,-),-),-),-)"
  expect screen.contains("Hint: rotate right at 50. Press r")
  expect screen.contains("50 is 4 taller on the left. That's lopsided, so lift 40 above 50 first.")
  expect player.press("←←").contains("Hint: rotate right at 50. Press ↑ ↑ r")

  _ = player.press("s")
  expect player.tree() == "40(20(10,30),50)"
  expect player.press("t").contains("Its rotations: right at 30.")
}

test "six hints lead out of a chain of nine" {
  var player = Player.with_homework("90", from: "40 20 60 10 30 50 70 80")
  _ = player.press("rr→→r→→r")
  expect player.tree() == "10(-,20(-,30(-,40(-,50(-,60(-,70(-,80(-,90))))))))"
  expect player.follow_hints()
    == "left at 10, left at 20, left at 30, left at 50, right at 30, left at 70"
  expect player.tree() == "40(20(10,30),60(50,80(70,90)))"
}

test "of two lopsided nodes that are equally near the root, the smaller gets the hint" {
  var player = Player.with_homework("90", from: "40 20 60 10 30 50 70 5 80")
  screen = player.press("←l↑→rh")
  expect player.tree() == "40(30(20(10(5,-),-),-),50(-,60(-,70(-,80(-,90)))))"
  expect screen.contains("Hint: rotate right at 30. Press ↑ ← r")
  expect player.follow_hints() == "right at 30, left at 50, left at 70"
  expect player.tree() == "40(20(10(5,-),30),60(50,80(70,90)))"
}

test "the hints lead out of a tree whose lopsided root would only swing from side to side" {
  var player = Player.with_homework("d1", from: "2 1 4 3 5")
  _ = player.press("→l")
  expect player.tree() == "2(-,5(4(3,-),-))"
  expect player.follow_hints() == "right at 5, left at 2" and player.tree() == "4(2(-,3),5)"
}

test "s takes a hint away, and undoing its rotation doesn't bring the hint back" {
  var player = Player.with_homework("d40", from: "30 20 40 10 25")
  hinted = player.press("h")
  expect hinted.contains("Hint: rotate right at 30. Press r")
  expect hinted.contains("30 is 2 taller on the left. Its child 20 is level, so lift 20 above 30.")

  solved = player.press("←s")
  expect player.tree() == "20(10,30(25,-))" and solved.contains("[20]")
  undone = player.press("u")
  expect player.tree() == "30(20(10,25),-)" and undone.contains("[30]")
  for screen in [solved, undone] {
    expect not screen.contains("Hint") and not screen.contains("▼")
  }
}

test "after any keys, doing what the hints say finishes the repair" (
  seed: u64,
  keystrokes: List<Keystroke>,
) {
  var player = Player.new(learned(Case.all), seed)
  var screen = player.press(keystrokes.first_items(60).map(stroke => stroke.key).join(""))
  while not screen.contains("Balanced!") {
    rotations = player.attempt().rotations
    screen = player.follow_hint()
    expect player.attempt().rotations == rotations + 1
  }

  expect screen.contains("Press Enter to go on")
  attempt = copy player.attempt()
  is_same = attempt.position.tree == repair_of(attempt.problem.changed).tree
  expect screen.contains(same_tree) == is_same and screen.contains(different_tree) == not is_same
}

test "the keys for the longest walk that a hint can need all show on 80 by 24" {
  var player = Player.with_largest((80, 24))

  // The keys for a zigzag of all the nodes have no runs to shorten.
  player.tangle(zigzag(32))
  tangled = player.attempt().position.tree
  expect tangled.height() == 32 and player.press("h").contains("→ ← ".repeat(8))

  _ = player.follow_hint()
  hint = hint_for(tangled) else panic("there's no hint")
  expect tangled.rotated(hint.move.route, hint.move.direction) == player.attempt().position.tree
}

test "a hint and its reason both show on a very wide screen" {
  var player = Player.new(Progress {}, 3, (300, 50))
  screen = player.press("h")
  expect screen.contains("Hint: rotate left at 62") and screen.contains("so lift 63 above 62.")
}
