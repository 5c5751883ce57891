import uuid
import ./app { App }
import ./attempt { Position }
import ./helpers { learned, nodes_of, read_nodes, solve, tree_of }
import ./hints { hint_for }
import ./model { repair_of }
import ./progress { Progress, Standing }
import ./syllabus { Case }
import ./tree { Side }
import ./on_screen/player { Keystroke, Player, different_tree, list_of, same_tree, unwrapped }

test "an exercise is shown, hinted at and solved" {
  var player = Player.new(Progress {}, 3)
  first = player.press("")
  expect first.contains("Lesson 1 of 5: Single rotations  ○○○○")
  expect first.contains("Inserted 88. 3 nodes are red.") and first.contains("[48]")

  hinted = player.press("←h")
  expect hinted.contains("On 40: left height 1, right height 1")
  expect hinted.contains("Hint: rotate left at 62. Press ↑ → → l")
  expect hinted.contains("62 is 2 taller on the right. Its child 63 leans right too")

  solved = player.press("↑↓↓l")
  expect solved.contains("Balanced!") and solved.contains("[63]")
  expect solved.contains("That was a right-right insertion. You'll see more of those.")
  expect not player.press("\r").contains("Balanced!")
}

test "a key that can't act says why" {
  var player = Player.new(Progress {}, 3)
  expect player.press("↑").contains("48 is the root.")
  expect player.press("→→r").contains("Rotating right lifts the left child, and 62 has none.")
  expect player.press("\r").contains("It isn't balanced yet.")
  expect player.press("lr").contains("It's balanced already.")
  expect player.press("u").contains("3 nodes are red.")
}

test "a new exercise shows the balanced tree first, and a key doesn't wait for it" {
  var player = Player.new(Progress {}, 3)
  first = player.tap("")
  expect first.contains("Inserting 88…") and not first.contains("(88)") and not first.contains("!")
  expect player.tap("→").contains("On 55")
  expect player.press("").contains("(88)")

  next = player.tap("s")
  expect next.contains("Inserting") and not next.contains("!")
}

test "a rotation and its undo each pass through places in between, and then the timer stops" {
  var player = Player.new(Progress {}, 3)
  var start = player.press("→→")
  for key in ["l", "u"] {
    first = player.tap(key)
    middle = player.wait(200ms)
    last = player.wait(200ms)
    expect first != middle and middle != last and last != start
    expect player.session.next_timeout() is none
    start = last
  }
}

test "the count of red nodes follows the tree" {
  var player = Player.new(Progress {}, 3, (80, 40))
  for keys in ["", "r", "r", "→l", "u", "u", "u"] {
    screen = player.press(keys)
    shown = read_nodes(player.frame())
    reds = shown.count(node => node.is_painted_red)
    expect shown == nodes_of(player.attempt().position, none)
    expect screen.contains("Inserted 88. {reds} nodes are red.")
  }
}

test "the repair that opens a lesson says so" {
  var progress = Progress {}
  for case in [Case.left_left, :left_left, :right_right] { progress.record(case, :clean) }
  var player = Player.new(progress, 3)
  screen = player.press("→→l")
  expect screen.contains("A new lesson is open: Zigzags!") and screen.contains("Lesson 2 of 5")
}

test "after any keys, the heights, the red nodes and the hint are those of the tree as it stands" (
  seed: u64,
  keystrokes: List<Keystroke>,
) {
  set_time_limit(120s)

  // Even a chain of 32 nodes fits on this screen.
  var player = Player.new(learned(Case.all), seed, (80, 74))
  _ = player.press(keystrokes.first_items(60).map(stroke => stroke.key).join(""))
  position = player.attempt().position
  expected = nodes_of(position, none)
  expect read_nodes(player.frame()) == expected

  screen = player.press("h")
  hint = hint_for(position.tree) else return
  hinted = position.tree.at(hint.move.route).value() else panic("no node")
  expect read_nodes(player.frame()) == nodes_of(position, hinted)
  expect screen.contains("Hint: rotate {hint.move.direction.name} at {hinted}.")
  expect screen.contains(
    ". {expected.count(node => node.is_painted_red).with_noun("node is", "nodes are")} red."
  )
}

test "t shows the textbook's tree and its rotations, and then the student's tree and cursor" {
  var player = Player.new(Progress {}, 1)
  expect player.press("").contains("Inserted 86.") and player.tree() == "67(64,83(-,85(-,86)))"
  own = player.press("l→")
  expect player.tree() == "83(67(64,-),85(-,86))" and own.contains("t textbook")

  screen = player.press("t")
  expect screen.contains("The textbook's tree:") and screen.contains("Its rotations: left at 83.")
  expect player.tree() == "67(64,85(83,86))"
  expect read_nodes(player.frame())
    == nodes_of(Position { tree: tree_of([67, 64, 85, 83, 86]), cursor: [] }, none)
  expect player.press(each("t", "\x1b")) == own
}

test "the arrows walk the textbook's tree, and other keys do nothing there" {
  var player = Player.new(Progress {}, 1)
  own = player.press("l")
  app = player.app()
  expect player.press("t↑").contains("67 is the root.")
  expect player.press("↓←").contains("On 83")
  screen = player.press("↑")
  for key in ["l", "r", "u", "h", "s", "\r", " ", "p", "?"] { expect player.press(key) == screen }
  expect player.press("t") == own and player.app().unsaved == app.unsaved
  expect player.counted() == [(:right_right, :clean)]
}

test "while a node is red, t only says to balance the tree first" {
  var player = Player.new(Progress {}, 1)
  screen = player.tap(each("t", "lut"))
  expect screen.contains("Balance the tree first.") and not screen.contains("textbook")
  expect player.tree() == "67(64,83(-,85(-,86)))"
  _ = player.press("l")
  expect player.app().verdict?.outcome == :clean
}

test "a repair is compared with the textbook's by its tree, and both counts are given" {
  var player = Player.new(Progress {}, 1)
  first = player.press("l")
  expect first.contains(different_tree) and not first.contains("as the textbook does")
  expect first.contains("You took 1 rotation, and the textbook takes 1.")
  expect not first.contains("You'll see more")

  second = player.press("u→l")
  expect second.contains(same_tree) and not second.contains("different")
  expect second.contains("You took 2 rotations, and the textbook takes 1.")
}

test "the longest summary of a lesson's repair shows whole, above the whole tree" {
  var progress = learned(Case.all), seed: u64 = 0
  progress.cases[:two_repairs] = Standing { passes: 1, trouble: 4 }
  while App.new(progress, seed, uuid.nil).case != :two_repairs { seed += 1 }
  var player = Player.new(progress, seed, (each(80, 120, 300), 24))
  player.screen.save_error = "the disk is full"
  player.tangle(List.filled(32, Side.right))
  if edit player.screen.desk.work is :lessons(app) { solve(edit app) }

  screen = unwrapped(player.press(""))
  attempt = copy player.attempt()
  expect screen.contains(
    "{different_tree} You took {attempt.rotations} rotations, and the textbook takes "
      + "{attempt.problem.par()}. Press Enter to go on. That was a two-repair deletion. "
      + "You'll see more of those. A new lesson is open: Deletions with three repairs!"
  )
  expect read_nodes(player.frame()) == nodes_of(attempt.position, none)
}

const whole_list = "This is the textbook's tree for the whole list."

test "homework goes step by step, and ends on the textbook's tree" {
  var player = Player.with_homework("30,10,20")
  announced = player.tap("")
  expect announced.contains("Inserting 30…") and not announced.contains("No rotation needed.")
  for step, key in ["", " "] {
    screen = player.press(key)
    expect screen.starts_with(" Step {step + 1} of 3") and screen.contains("No rotation needed.")
    expect not screen.contains("Same tree") and not screen.contains("All steps done.")
  }

  expect player.press("\r").contains("Step 3 of 3")
  expect player.red_labels() == ["[30]"]
  expect player.press("\r").contains("It isn't balanced yet. Press h for a hint, or s to have it")
  expect player.press("t").contains("Balance the tree first.") and player.tree() == "30(10(-,20),-)"

  end = player.press("←l↑r")
  expect player.tree() == "20(10,30)" and end.contains(same_tree) and end.contains(whole_list)
  expect end.contains("You took 2 rotations, and the textbook takes 2. All steps done.")
  expect player.press("t").contains("Its rotations: left at 10, right at 30.")
  refused = player.press("tl")
  expect refused.contains("It's balanced already.") and not refused.contains("Enter")
  expect player.press(each("\r", " ", "p")) == refused
}

test "homework goes on from the student's own tree, and the end names where it differed" {
  var player = Player.with_homework("20 10 30 40 50 60")
  own = player.press("\r\r\r\rl")
  expect player.tree() == "30(20(10,-),40(-,50))" and own.contains(different_tree)
  expect player.press("t").contains("Its rotations: left at 30.")
  expect player.tree() == "20(10,40(30,50))" and player.press("t") == own

  _ = player.press("\r")
  expect player.red_labels() == ["(40)"]
  end = player.press("→l")
  expect player.tree() == "30(20(10,-),50(40,60))" and end.contains(same_tree)
  expect end.contains(
    "This isn't the textbook's tree for the whole list. First difference: step 5."
  )
}

test "a tree that differed along the way can end as the textbook's" {
  var player = Player.with_homework("20 10 30 40 50 25")
  end = player.press("\r\r\r\rl\r")
  expect player.tree() == "30(20(10,25),40(-,50))" and end.contains("No rotation needed.")
  expect end.contains("All steps done.") and end.contains(whole_list)
  expect player.press("t").contains("Its rotations: none.")
}

test "s makes the textbook's rotations, and undo takes back the end" {
  var player = Player.with_homework("3 2 1 4 5 6 7 16 15 14 13 12 11 10 8 9")
  end = player.press("s\r".repeat(16))
  expect player.tree() == "7(4(2(1,3),6(5,-)),13(11(9(8,10),12),15(14,16)))"
  expect end.contains("All steps done.") and end.contains(whole_list)

  undone = player.press("u")
  expect player.tree() == "7(4(2(1,3),6(5,-)),13(11(10(9(8,-),-),12),15(14,16)))"
  expect not undone.contains("All steps done.") and not undone.contains("whole list")
  expect player.press("s") == end
}

test "no key harms an empty tree" {
  var player = Player.with_homework("0 d0 999")
  empty = player.press("\r")
  expect empty.contains("Step 2 of 3") and empty.contains("The tree is empty.")
  for key in ["↑", "↓", "←", "→", "l", "r", "u", "h", "s", "t↑↓←→t"] {
    expect player.press(key) == empty
  }

  expect player.press("t").contains("The tree is empty.")
  _ = player.press("t\r")
  expect read_nodes(player.frame()).map(node => node.label) == ["[999]"]
}

// The depths and values of a balanced tree of this height with the fewest nodes, from `low` up.
fn sparsest(height: Int, low: Int, depth: Int = 0) -> List<(Int, Int)> {
  if height <= 0 { return [] }
  left = sparsest(height - 1, low, depth + 1)
  root = low + left.size
  left + [(depth, root)] + sparsest(height - 2, root + 1, depth + 1)
}

test "the repairs of the tallest tree that a list can make are listed whole" {
  set_time_limit(120s)

  // Level by level, no insertion needs a rotation. The deletion then needs five repairs.
  values = sparsest(12, 624).sorted().map(((_, value)) => value)
  var player = Player.with_homework("{list_of(values[200..])} d999", from: list_of(values[..200]))
  for _ in values[200..] { player.screen.desk.run(:next) }
  expected = repair_of(player.attempt().position.tree)
  expect expected.rotations.size == 5 and player.press("s").contains(whole_list)
  expect unwrapped(player.press("t")).contains("Its rotations: {expected.rotations.join(", ")}.")
}

test "the longest ending shows whole" {
  var player = Player.with_homework("{"1 d1 ".repeat(99)} 400 500", from: "200 100 300")
  for _ in 1..200 { player.screen.desk.run(:next) }
  screen = player.press("{"ru".repeat(50)}l")
  expect screen.contains("Step 200 of 200") and screen.contains(different_tree)
  expect screen.contains("You took 51 rotations, and the textbook takes 1. All steps done.")
  expect screen.contains(
    "This isn't the textbook's tree for the whole list. First difference: step 200."
  )
}

test "a repeated s skips one exercise, and neither ends nor restarts the next one's pause" {
  var player = Player.new(Progress {}, 1)
  expect player.press("").contains("Inserted 86.")
  for _ in 0..5 {
    _ = player.tap("s")
    expect player.wait(100ms).contains("Inserting 75…")
  }

  expect player.wait(475ms).contains("Inserting 75…")
  expect player.wait(25ms).contains("Inserted 75.")
  expect player.counted() == [(:right_right, :skipped)]

  report = player.press("p")
  expect report.contains("left-left insertion       ○○        33%")
    and report.count("needs practice") == 1
  expect report.contains("right-right insertion     ○○        67%  needs practice")
}

test "s skips as soon as another key has ended the pause" {
  var player = Player.new(Progress {}, 1)
  expect player.tap("").contains("Inserting 86…")
  expect player.tap("↑s").contains("Inserting 75…")
  expect player.counted() == [(:right_right, :skipped)]
}

test "in homework, s doesn't wait for the pause" {
  var player = Player.with_homework("30 10 20")
  expect player.tap("\r\rs").contains("All steps done.") and player.tree() == "20(10,30)"
}

test "after a repair is undone, Enter goes on in a lesson, where it has been counted" {
  var player = Player.new(Progress {}, 1)
  expect player.press("lu").contains("2 nodes are red.")
  expect player.tap("\r").contains("Inserting 75…")
  expect player.counted() == [(:right_right, :clean)]
}

test "after a repair is undone, Enter is refused in homework" {
  var player = Player.with_homework("86 1", from: "67 64 83 85")
  expect player.press("l").contains("Balanced!")
  screen = player.press("u\r")
  expect screen.contains("Step 1 of 2")
  expect screen.contains("It isn't balanced yet. Press h for a hint, or s to have it solved.")
}

test "a refusal goes when the textbook's tree opens, and one there outlasts the keys it ignores" {
  var player = Player.new(Progress {}, 1)
  expect player.press("lr").contains("It's balanced already. Press Enter, or u to try another way.")
  expect player.press("t").contains("On 67: left height 1, right height 2")
  for key in ["↑", "l", "r", "u", "h", "s", "\r"] {
    expect player.press(key).contains("67 is the root.")
  }

  expect player.press("t").contains("On 83: left height 2, right height 2")
}

test "a refusal outlasts the pages and a key that means nothing, until the next command" {
  var player = Player.new(Progress {}, 1)
  for keys in ["←←", "??", "pp", "x"] {
    expect player.press(keys).contains("64 has no left child.")
  }

  expect player.press("↑").contains("On 67: left height 1, right height 3")
}

test "the pages and a key that means nothing don't end the pause, but t does" {
  var player = Player.new(Progress {}, 1)
  expect player.tap("??ppx").contains("Inserting 86…")
  screen = player.tap("t")
  expect screen.contains("Inserted 86.") and screen.contains("Balance the tree first.")
}

test "in a step that needs no rotation, s clears a refusal and changes nothing else" {
  var player = Player.with_homework("5 40", from: "20 10 30")
  expect player.press("←→").contains("10 has no right child.")
  screen = player.press("s")
  expect screen.contains("On 10: left height 1, right height 0")
  expect screen.contains("Step 1 of 2") and screen.contains("No rotation needed.")
  expect player.tree() == "20(10(5,-),30)"
}

fn last_line(screen: Str) -> Text { screen.lines().last()?.trim_end() else panic("it's blank") }

test "the line of keys is shortened only when all of it doesn't fit" {
  var player = Player.new(Progress {}, 1, (76, 24))
  expect last_line(player.press(""))
    == "←→↓↑ walk  l/r rotate  u undo  h hint  s skip  p progress  ? help  q quit"
  expect last_line(player.press("l")) == "? help  q quit"
  expect last_line(player.press("t")) == "←→↓↑ walk  t or Esc back to your tree  q quit"

  var narrow = Player.new(Progress {}, 1, (40, 24))
  expect last_line(narrow.press("lt")) == "t back  q quit"
}
