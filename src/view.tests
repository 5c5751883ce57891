import uuid
import ./app { App }
import ./attempt { Position }
import ./commands { commands_for }
import ./helpers { every_tree, learned, nodes_of, read_nodes, solve, spread, tree_of }
import ./hints { hint_for }
import ./model { first_repair, repair_of }
import ./progress { Progress, Standing }
import ./syllabus { Case, Lesson }
import ./tree { Move, Side, Tree }
import ./on_screen/player { Keystroke, Player, different_tree, list_of, same_tree, unwrapped }

// Follows the hints to the end, and lists them as in "left at 10, right at 30".
fn Player.follow_hints(edit self) -> Text {
  var rotations = List<Text>()
  while @press("h").cut_text("Hint: rotate ").1 is some(instruction) {
    rotations.push(instruction.cut('.').0)
    _ = @follow_hint()
  }

  rotations.join(", ")
}

fn zigzag(steps: Size) -> List<Side> {
  List.filled_by(steps, at => if at % 2 == 0 { Side.right } else { Side.left })
}

test "an exercise is shown, hinted at and solved" {
  var player = Player.new(Progress {}, 3)
  first = player.press("")
  expect first.contains("Lesson 1 of 5: Single rotations  ○○○○")
  expect first.contains("Inserted 88. 3 nodes are red.") and first.contains("[48]")

  hinted = player.press("←h")
  expect hinted.contains("On 40: left height 1, right height 1")
  expect hinted.contains("Hint: rotate left at 62. Press ↑ → → l")
  expect hinted.contains("62 is 2 taller on the right. Its child 63 leans right too")

  solved = player.press("↑↓↓l")
  expect solved.contains("Balanced!") and solved.contains("[63]")
  expect solved.contains("That was a right-right insertion. You'll see more of those.")
  expect not player.press("\r").contains("Balanced!")
}

test "a key that can't act says why" {
  var player = Player.new(Progress {}, 3)
  expect player.press("↑").contains("48 is the root.")
  expect player.press("→→r").contains("Rotating right lifts the left child, and 62 has none.")
  expect player.press("\r").contains("It isn't balanced yet.")
  expect player.press("lr").contains("It's balanced already.")
  expect player.press("u").contains("3 nodes are red.")
}

test "a new exercise shows the balanced tree first, and a key doesn't wait for it" {
  var player = Player.new(Progress {}, 3)
  first = player.tap("")
  expect first.contains("Inserting 88…") and not first.contains("(88)") and not first.contains("!")
  expect player.tap("→").contains("On 55")
  expect player.press("").contains("(88)")

  next = player.tap("s")
  expect next.contains("Inserting") and not next.contains("!")
}

test "a rotation and its undo each pass through places in between, and then the timer stops" {
  var player = Player.new(Progress {}, 3)
  var start = player.press("→→")
  for key in ["l", "u"] {
    first = player.tap(key)
    middle = player.wait(200ms)
    last = player.wait(200ms)
    expect first != middle and middle != last and last != start
    expect player.session.next_timeout() is none
    start = last
  }
}

test "the count of red nodes follows the tree" {
  var player = Player.new(Progress {}, 3, (80, 40))
  for keys in ["", "r", "r", "→l", "u", "u", "u"] {
    screen = player.press(keys)
    shown = read_nodes(player.frame())
    reds = shown.count(node => node.is_painted_red)
    expect shown == nodes_of(player.attempt().position, none)
    expect screen.contains("Inserted 88. {reds} nodes are red.")
  }
}

test "the repair that opens a lesson says so" {
  var progress = Progress {}
  for case in [Case.left_left, :left_left, :right_right] { progress.record(case, :clean) }
  var player = Player.new(progress, 3)
  screen = player.press("→→l")
  expect screen.contains("A new lesson is open: Zigzags!") and screen.contains("Lesson 2 of 5")
}

test "after any keys, doing what the hints say finishes the repair" (
  seed: u64,
  keystrokes: List<Keystroke>,
) {
  var player = Player.new(learned(Case.all), seed)
  var screen = player.press(keystrokes.first_items(60).map(stroke => stroke.key).join(""))
  while not screen.contains("Balanced!") {
    rotations = player.attempt().rotations
    screen = player.follow_hint()
    expect player.attempt().rotations == rotations + 1
  }

  expect screen.contains("Press Enter to go on")
  attempt = copy player.attempt()
  is_same = attempt.position.tree == repair_of(attempt.problem.changed).tree
  expect screen.contains(same_tree) == is_same and screen.contains(different_tree) == not is_same
}

test "after any keys, the heights, the red nodes and the hint are those of the tree as it stands" (
  seed: u64,
  keystrokes: List<Keystroke>,
) {
  set_time_limit(120s)

  // Even a chain of 32 nodes fits on this screen.
  var player = Player.new(learned(Case.all), seed, (80, 74))
  _ = player.press(keystrokes.first_items(60).map(stroke => stroke.key).join(""))
  position = player.attempt().position
  expected = nodes_of(position, none)
  expect read_nodes(player.frame()) == expected

  screen = player.press("h")
  hint = hint_for(position.tree) else return
  hinted = position.tree.at(hint.move.route).value() else panic("no node")
  expect read_nodes(player.frame()) == nodes_of(position, hinted)
  expect screen.contains("Hint: rotate {hint.move.direction.name} at {hinted}.")
  expect screen.contains(
    ". {expected.count(node => node.is_painted_red).with_noun("node is", "nodes are")} red."
  )
}

test "the keys for the longest walk that a hint can need all show on 80 by 24" {
  var player = Player.with_largest((80, 24))

  // The keys for a zigzag of all the nodes have no runs to shorten.
  player.tangle(zigzag(32))
  tangled = player.attempt().position.tree
  expect tangled.height() == 32 and player.press("h").contains("→ ← ".repeat(8))

  _ = player.follow_hint()
  hint = hint_for(tangled) else panic("there's no hint")
  expect tangled.rotated(hint.move.route, hint.move.direction) == player.attempt().position.tree
}

test "a hint and its reason both show on a very wide screen" {
  var player = Player.new(Progress {}, 3, (300, 50))
  screen = player.press("h")
  expect screen.contains("Hint: rotate left at 62") and screen.contains("so lift 63 above 62.")
}

test "t shows the textbook's tree and its rotations, and then the student's tree and cursor" {
  var player = Player.new(Progress {}, 1)
  expect player.press("").contains("Inserted 86.") and player.tree() == "67(64,83(-,85(-,86)))"
  own = player.press("l→")
  expect player.tree() == "83(67(64,-),85(-,86))" and own.contains("t textbook")

  screen = player.press("t")
  expect screen.contains("The textbook's tree:") and screen.contains("Its rotations: left at 83.")
  expect player.tree() == "67(64,85(83,86))"
  expect read_nodes(player.frame())
    == nodes_of(Position { tree: tree_of([67, 64, 85, 83, 86]), cursor: [] }, none)
  expect player.press(each("t", "\x1b")) == own
}

test "the arrows walk the textbook's tree, and other keys do nothing there" {
  var player = Player.new(Progress {}, 1)
  own = player.press("l")
  app = player.app()
  expect player.press("t↑").contains("67 is the root.")
  expect player.press("↓←").contains("On 83")
  screen = player.press("↑")
  for key in ["l", "r", "u", "h", "s", "\r", " ", "p", "?"] { expect player.press(key) == screen }
  expect player.press("t") == own and player.app().unsaved == app.unsaved
  expect player.counted() == [(:right_right, :clean)]
}

test "while a node is red, t only says to balance the tree first" {
  var player = Player.new(Progress {}, 1)
  screen = player.tap(each("t", "lut"))
  expect screen.contains("Balance the tree first.") and not screen.contains("textbook")
  expect player.tree() == "67(64,83(-,85(-,86)))"
  _ = player.press("l")
  expect player.app().verdict?.outcome == :clean
}

test "a repair is compared with the textbook's by its tree, and both counts are given" {
  var player = Player.new(Progress {}, 1)
  first = player.press("l")
  expect first.contains(different_tree) and not first.contains("as the textbook does")
  expect first.contains("You took 1 rotation, and the textbook takes 1.")
  expect not first.contains("You'll see more")

  second = player.press("u→l")
  expect second.contains(same_tree) and not second.contains("different")
  expect second.contains("You took 2 rotations, and the textbook takes 1.")
}

test "the longest summary of a lesson's repair shows whole, above the whole tree" {
  var progress = learned(Case.all), seed: u64 = 0
  progress.cases[:two_repairs] = Standing { passes: 1, trouble: 4 }
  while App.new(progress, seed, uuid.nil).case != :two_repairs { seed += 1 }
  var player = Player.new(progress, seed, (each(80, 120, 300), 24))
  player.screen.save_error = "the disk is full"
  player.tangle(List.filled(32, Side.right))
  if edit player.screen.desk.work is :lessons(app) { solve(edit app) }

  screen = unwrapped(player.press(""))
  attempt = copy player.attempt()
  expect screen.contains(
    "{different_tree} You took {attempt.rotations} rotations, and the textbook takes "
      + "{attempt.problem.par()}. Press Enter to go on. That was a two-repair deletion. "
      + "You'll see more of those. A new lesson is open: Deletions with three repairs!"
  )
  expect read_nodes(player.frame()) == nodes_of(attempt.position, none)
}

const whole_list = "This is the textbook's tree for the whole list."

test "homework goes step by step, and ends on the textbook's tree" {
  var player = Player.with_homework("30,10,20")
  announced = player.tap("")
  expect announced.contains("Inserting 30…") and not announced.contains("No rotation needed.")
  for step, key in ["", " "] {
    screen = player.press(key)
    expect screen.starts_with(" Step {step + 1} of 3") and screen.contains("No rotation needed.")
    expect not screen.contains("Same tree") and not screen.contains("All steps done.")
  }

  expect player.press("\r").contains("Step 3 of 3")
  expect player.red_labels() == ["[30]"]
  expect player.press("\r").contains("It isn't balanced yet. Press h for a hint, or s to have it")
  expect player.press("t").contains("Balance the tree first.") and player.tree() == "30(10(-,20),-)"

  end = player.press("←l↑r")
  expect player.tree() == "20(10,30)" and end.contains(same_tree) and end.contains(whole_list)
  expect end.contains("You took 2 rotations, and the textbook takes 2. All steps done.")
  expect player.press("t").contains("Its rotations: left at 10, right at 30.")
  refused = player.press("tl")
  expect refused.contains("It's balanced already.") and not refused.contains("Enter")
  expect player.press(each("\r", " ", "p")) == refused
}

test "homework goes on from the student's own tree, and the end names where it differed" {
  var player = Player.with_homework("20 10 30 40 50 60")
  own = player.press("\r\r\r\rl")
  expect player.tree() == "30(20(10,-),40(-,50))" and own.contains(different_tree)
  expect player.press("t").contains("Its rotations: left at 30.")
  expect player.tree() == "20(10,40(30,50))" and player.press("t") == own

  _ = player.press("\r")
  expect player.red_labels() == ["(40)"]
  end = player.press("→l")
  expect player.tree() == "30(20(10,-),50(40,60))" and end.contains(same_tree)
  expect end.contains(
    "This isn't the textbook's tree for the whole list. First difference: step 5."
  )
}

test "a tree that differed along the way can end as the textbook's" {
  var player = Player.with_homework("20 10 30 40 50 25")
  end = player.press("\r\r\r\rl\r")
  expect player.tree() == "30(20(10,25),40(-,50))" and end.contains("No rotation needed.")
  expect end.contains("All steps done.") and end.contains(whole_list)
  expect player.press("t").contains("Its rotations: none.")
}

test "s makes the textbook's rotations, and undo takes back the end" {
  var player = Player.with_homework("3 2 1 4 5 6 7 16 15 14 13 12 11 10 8 9")
  end = player.press("s\r".repeat(16))
  expect player.tree() == "7(4(2(1,3),6(5,-)),13(11(9(8,10),12),15(14,16)))"
  expect end.contains("All steps done.") and end.contains(whole_list)

  undone = player.press("u")
  expect player.tree() == "7(4(2(1,3),6(5,-)),13(11(10(9(8,-),-),12),15(14,16)))"
  expect not undone.contains("All steps done.") and not undone.contains("whole list")
  expect player.press("s") == end
}

test "hints repair a deletion from a given tree, whose values are drawn whole" {
  var player = Player.with_homework("d100", from: "100 20 300 5 60 400 40")
  expect player.press("").contains("Deleted 100, and 300 took its place. 1 node is red.")
  expect read_nodes(player.frame()).any(node => node.label == "[300]" and node.is_painted_red)
  for rotation in ["left at 20", "right at 300"] {
    expect player.press("h").contains("Hint: rotate {rotation}.")
    _ = player.follow_hint()
    expect read_nodes(player.frame()) == nodes_of(player.attempt().position, none)
  }

  expect player.tree() == "60(20(5,40),300(-,400))"
}

test "no key harms an empty tree" {
  var player = Player.with_homework("0 d0 999")
  empty = player.press("\r")
  expect empty.contains("Step 2 of 3") and empty.contains("The tree is empty.")
  for key in ["↑", "↓", "←", "→", "l", "r", "u", "h", "s", "t↑↓←→t"] {
    expect player.press(key) == empty
  }

  expect player.press("t").contains("The tree is empty.")
  _ = player.press("t\r")
  expect read_nodes(player.frame()).map(node => node.label) == ["[999]"]
}

// The depths and values of a balanced tree of this height with the fewest nodes, from `low` up.
fn sparsest(height: Int, low: Int, depth: Int = 0) -> List<(Int, Int)> {
  if height <= 0 { return [] }
  left = sparsest(height - 1, low, depth + 1)
  root = low + left.size
  left + [(depth, root)] + sparsest(height - 2, root + 1, depth + 1)
}

test "the repairs of the tallest tree that a list can make are listed whole" {
  set_time_limit(120s)

  // Level by level, no insertion needs a rotation. The deletion then needs five repairs.
  values = sparsest(12, 624).sorted().map(((_, value)) => value)
  var player = Player.with_homework("{list_of(values[200..])} d999", from: list_of(values[..200]))
  for _ in values[200..] { player.screen.desk.run(:next) }
  expected = repair_of(player.attempt().position.tree)
  expect expected.rotations.size == 5 and player.press("s").contains(whole_list)
  expect unwrapped(player.press("t")).contains("Its rotations: {expected.rotations.join(", ")}.")
}

test "the longest ending shows whole" {
  var player = Player.with_homework("{"1 d1 ".repeat(99)} 400 500", from: "200 100 300")
  for _ in 1..200 { player.screen.desk.run(:next) }
  screen = player.press("{"ru".repeat(50)}l")
  expect screen.contains("Step 200 of 200") and screen.contains(different_tree)
  expect screen.contains("You took 51 rotations, and the textbook takes 1. All steps done.")
  expect screen.contains(
    "This isn't the textbook's tree for the whole list. First difference: step 200."
  )
}

test "a lesson's hint starts at a lopsided root, and is a fumble like any other" {
  var player = Player.new(Progress {}, 1)
  first = player.press("rh")
  expect player.tree() == "64(-,67(-,83(-,85(-,86))))"
  expect first.contains("Hint: rotate left at 64. Press l")
  expect first.contains("64 is 4 taller on the right. That's lopsided, so lift 67 above 64 first.")
  expect read_nodes(player.frame()) == nodes_of(player.attempt().position, 64)

  second = player.press("lh")
  expect second.contains("Hint: rotate left at 83. Press → l")
  expect second.contains(
    "83 is 2 taller on the right. Its child 85 leans right too, so lift 85 above 83."
  )

  end = player.press("→l")
  expect player.tree() == "67(64,85(83,86))"
  expect end.contains("You took 3 rotations, and the textbook takes 1.")
  expect player.counted() == [(:right_right, :hinted)]
}

test "the higher of two lopsided nodes gets the hint, but s and t keep to the textbook" {
  var player = Player.with_homework("10", from: "40 30 50 20")
  screen = player.press("lh")
  expect player.tree() == "50(40(30(20(10,-),-),-),-)"
  expect screen.contains("Hint: rotate right at 50. Press r")
  expect screen.contains("50 is 4 taller on the left. That's lopsided, so lift 40 above 50 first.")
  expect player.press("←←").contains("Hint: rotate right at 50. Press ↑ ↑ r")

  _ = player.press("s")
  expect player.tree() == "40(20(10,30),50)"
  expect player.press("t").contains("Its rotations: right at 30.")
}

test "six hints lead out of a chain of nine" {
  var player = Player.with_homework("90", from: "40 20 60 10 30 50 70 80")
  _ = player.press("rr→→r→→r")
  expect player.tree() == "10(-,20(-,30(-,40(-,50(-,60(-,70(-,80(-,90))))))))"
  expect player.follow_hints()
    == "left at 10, left at 20, left at 30, left at 50, right at 30, left at 70"
  expect player.tree() == "40(20(10,30),60(50,80(70,90)))"
}

test "of two lopsided nodes that are equally near the root, the smaller gets the hint" {
  var player = Player.with_homework("90", from: "40 20 60 10 30 50 70 5 80")
  screen = player.press("←l↑→rh")
  expect player.tree() == "40(30(20(10(5,-),-),-),50(-,60(-,70(-,80(-,90)))))"
  expect screen.contains("Hint: rotate right at 30. Press ↑ ← r")
  expect player.follow_hints() == "right at 30, left at 50, left at 70"
  expect player.tree() == "40(20(10(5,-),30),60(50,80(70,90)))"
}

test "with no lopsided node, the hints and their reasons are the textbook's" {
  var player = Player.with_homework("25", from: "50 20 60 10 30")
  expect unwrapped(player.press("h")).contains(
    "Hint: rotate left at 20. Press ← l 50 is 2 taller on the left. "
      + "Its child 20 leans right, which makes a zigzag. Straighten that first."
  )
  expect unwrapped(player.press("←lh")).contains(
    "Hint: rotate right at 50. Press ↑ r 50 is 2 taller on the left. "
      + "Its child 30 is red too, as it can be halfway through a zigzag. Lift 30 above 50."
  )
  expect player.press("↑r").contains(same_tree) and player.tree() == "30(20(10,25),50(-,60))"
}

test "the hints lead out of a tree whose lopsided root would only swing from side to side" {
  var player = Player.with_homework("d1", from: "2 1 4 3 5")
  _ = player.press("→l")
  expect player.tree() == "2(-,5(4(3,-),-))"
  expect player.follow_hints() == "right at 5, left at 2" and player.tree() == "4(2(-,3),5)"
}

const finish_the_zigzag = "If you're halfway through a zigzag, finish it first. "
  + "Repairing the node that just turned red would undo it."

const start_at_the_bottom = "Start at the lowest red node, and work from the bottom up."

fn cases_before(lesson: Lesson) -> List<Case> {
  Case.all.filter(case => Int(case.lesson) < Int(lesson))
}

test "homework's tip says to finish a zigzag whose first half turned a node red" {
  var player = Player.with_homework("25", from: "50 20 60 10 30")
  halfway = unwrapped(player.press("←l"))
  expect player.tree() == "50(30(20(10,25),-),60)" and player.red_labels() == ["[30]", "(50)"]
  expect halfway.contains(finish_the_zigzag) and not halfway.contains(start_at_the_bottom)

  undone = player.press("u")
  expect undone.contains(start_at_the_bottom) and not undone.contains("zigzag")
  expect unwrapped(player.press("l")) == halfway
  expect not player.press("↑r").contains("zigzag") and player.tree() == "30(20(10,25),50(-,60))"
}

test "the tip is the usual one if a zigzag's first half turned nothing red" {
  var player = Player.with_homework("35", from: "50 20 60 10 30")
  screen = player.press("←l")
  expect player.tree() == "50(30(20(10,-),35),60)" and player.red_labels() == ["(50)"]
  expect screen.contains(start_at_the_bottom) and not screen.contains("zigzag")
}

test "a lesson's tip says to finish a zigzag too, and seeing it isn't a fumble" {
  var player = Player.new(learned(cases_before(:zigzags)), 6)
  screen = unwrapped(player.press("→→r"))
  expect screen.contains("Inserted 79.") and player.red_labels() == ["(74)", "[78]"]
  expect screen.contains(finish_the_zigzag) and not screen.contains("lowest red node")

  _ = player.press("↑l")
  expect player.tree() == "43(30(12,40(37,-)),78(74(62,-),86(79,95)))"
  expect player.counted() == [(:right_left, :clean)]
}

// These two draw nothing, so a test can afford to call them for thousands of trees.
fn Player.make(edit self, move: Move) {
  for command in commands_for(move, @attempt().position.cursor) { @screen.run(command, 0s) }
}

fn Player.advice(self) -> Text {
  advice_for(@screen.desk, @screen.stage()).map(run => run.text).join("")
}

// Inserting these in order makes the tree again.
fn top_down(tree: Tree) -> List<Int> {
  :node(left, value, right) = tree else return []
  [value] + top_down(left) + top_down(right)
}

test "on the textbook's way, the tip names the lowest red node unless its repair would lead back" {
  set_time_limit(120s)
  trees = [5, 6, 7, 8, 9].flat_map(size => every_tree(0, size))
  var circles = 0
  for tree in trees.filter(tree => tree.is_balanced()) {
    for value in 0..=2 * tree.values().size {
      step = if value % 2 == 0 { "{value}" } else { "d{value}" }
      var player = Player.with_homework(step, from: list_of(top_down(spread(tree))))
      for hint in copy player.attempt().problem.repair {
        before = copy player.attempt().position.tree
        player.make(hint.move)
        repaired = first_repair(player.attempt().position.tree) else break
        if repaired == before { circles += 1 }
        expect player.advice()
          == if repaired == before { finish_the_zigzag } else { start_at_the_bottom }
      }
    }
  }

  expect circles > 0
}

test "in every lesson, the tip says to finish a zigzag exactly when h would" {
  set_time_limit(120s)
  lesson = each(Lesson.all)
  var seed: u64 = 0, halfway_trees = 0
  while halfway_trees < 3 {
    var player = Player.new(learned(cases_before(lesson)), seed)
    for move in player.attempt().position.tree.moves() {
      player.make(move)
      if not player.attempt().is_solved() {
        tip = player.advice()
        player.screen.run(:act(:hint), 0s)
        is_halfway = player.advice().contains("halfway through a zigzag")
        expect tip == if is_halfway { finish_the_zigzag } else { coach.lesson_tip(lesson) }
        if is_halfway { halfway_trees += 1 }
      }

      player.screen.run(:act(:undo), 0s)
    }

    seed += 1
  }
}

test "a repeated s skips one exercise, and neither ends nor restarts the next one's pause" {
  var player = Player.new(Progress {}, 1)
  expect player.press("").contains("Inserted 86.")
  for _ in 0..5 {
    _ = player.tap("s")
    expect player.wait(100ms).contains("Inserting 75…")
  }

  expect player.wait(475ms).contains("Inserting 75…")
  expect player.wait(25ms).contains("Inserted 75.")
  expect player.counted() == [(:right_right, :skipped)]

  report = player.press("p")
  expect report.contains("left-left insertion       ○○        33%")
    and report.count("needs practice") == 1
  expect report.contains("right-right insertion     ○○        67%  needs practice")
}

test "s skips as soon as another key has ended the pause" {
  var player = Player.new(Progress {}, 1)
  expect player.tap("").contains("Inserting 86…")
  expect player.tap("↑s").contains("Inserting 75…")
  expect player.counted() == [(:right_right, :skipped)]
}

test "in homework, s doesn't wait for the pause" {
  var player = Player.with_homework("30 10 20")
  expect player.tap("\r\rs").contains("All steps done.") and player.tree() == "20(10,30)"
}

test "after a repair is undone, Enter goes on in a lesson, where it has been counted" {
  var player = Player.new(Progress {}, 1)
  expect player.press("lu").contains("2 nodes are red.")
  expect player.tap("\r").contains("Inserting 75…")
  expect player.counted() == [(:right_right, :clean)]
}

test "after a repair is undone, Enter is refused in homework" {
  var player = Player.with_homework("86 1", from: "67 64 83 85")
  expect player.press("l").contains("Balanced!")
  screen = player.press("u\r")
  expect screen.contains("Step 1 of 2")
  expect screen.contains("It isn't balanced yet. Press h for a hint, or s to have it solved.")
}

test "a refusal goes when the textbook's tree opens, and one there outlasts the keys it ignores" {
  var player = Player.new(Progress {}, 1)
  expect player.press("lr").contains("It's balanced already. Press Enter, or u to try another way.")
  expect player.press("t").contains("On 67: left height 1, right height 2")
  for key in ["↑", "l", "r", "u", "h", "s", "\r"] {
    expect player.press(key).contains("67 is the root.")
  }

  expect player.press("t").contains("On 83: left height 2, right height 2")
}

test "a refusal outlasts the pages and a key that means nothing, until the next command" {
  var player = Player.new(Progress {}, 1)
  for keys in ["←←", "??", "pp", "x"] {
    expect player.press(keys).contains("64 has no left child.")
  }

  expect player.press("↑").contains("On 67: left height 1, right height 3")
}

test "the pages and a key that means nothing don't end the pause, but t does" {
  var player = Player.new(Progress {}, 1)
  expect player.tap("??ppx").contains("Inserting 86…")
  screen = player.tap("t")
  expect screen.contains("Inserted 86.") and screen.contains("Balance the tree first.")
}

test "in a step that needs no rotation, s clears a refusal and changes nothing else" {
  var player = Player.with_homework("5 40", from: "20 10 30")
  expect player.press("←→").contains("10 has no right child.")
  screen = player.press("s")
  expect screen.contains("On 10: left height 1, right height 0")
  expect screen.contains("Step 1 of 2") and screen.contains("No rotation needed.")
  expect player.tree() == "20(10(5,-),30)"
}

test "s takes a hint away, and undoing its rotation doesn't bring the hint back" {
  var player = Player.with_homework("d40", from: "30 20 40 10 25")
  hinted = player.press("h")
  expect hinted.contains("Hint: rotate right at 30. Press r")
  expect hinted.contains("30 is 2 taller on the left. Its child 20 is level, so lift 20 above 30.")

  solved = player.press("←s")
  expect player.tree() == "20(10,30(25,-))" and solved.contains("[20]")
  undone = player.press("u")
  expect player.tree() == "30(20(10,25),-)" and undone.contains("[30]")
  for screen in [solved, undone] {
    expect not screen.contains("Hint") and not screen.contains("▼")
  }
}

fn last_line(screen: Str) -> Text { screen.lines().last()?.trim_end() else panic("it's blank") }

test "the line of keys is shortened only when all of it doesn't fit" {
  var player = Player.new(Progress {}, 1, (76, 24))
  expect last_line(player.press(""))
    == "←→↓↑ walk  l/r rotate  u undo  h hint  s skip  p progress  ? help  q quit"
  expect last_line(player.press("l")) == "? help  q quit"
  expect last_line(player.press("t")) == "←→↓↑ walk  t or Esc back to your tree  q quit"

  var narrow = Player.new(Progress {}, 1, (40, 24))
  expect last_line(narrow.press("lt")) == "t back  q quit"
}
