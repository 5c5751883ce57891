// The student's own steps, from the first to the ending.
import ../helpers { read_nodes }
import ../model { repair_of }
import ./player { Player, different_tree, list_of, same_tree, unwrapped }

const whole_list = "This is the textbook's tree for the whole list."

// The depths and values of a balanced tree of this height with the fewest nodes, from `low` up.
fn sparsest(height: Int, low: Int, depth: Int = 0) -> List<(Int, Int)> {
  if height <= 0 { return [] }
  left = sparsest(height - 1, low, depth + 1)
  root = low + left.size
  left + [(depth, root)] + sparsest(height - 2, root + 1, depth + 1)
}

test "homework goes step by step, and ends on the textbook's tree" {
  var player = Player.with_homework("30,10,20")
  announced = player.tap("")
  expect announced.contains("Inserting 30…") and not announced.contains("No rotation needed.")
  for step, key in ["", " "] {
    screen = player.press(key)
    expect screen.starts_with(" Step {step + 1} of 3") and screen.contains("No rotation needed.")
    expect not screen.contains("Same tree") and not screen.contains("All steps done.")
  }

  expect player.press("\r").contains("Step 3 of 3")
  expect player.red_labels() == ["[30]"]
  expect player.press("\r").contains("It isn't balanced yet. Press h for a hint, or s to have it")
  expect player.press("t").contains("Balance the tree first.") and player.tree() == "30(10(-,20),-)"

  end = player.press("←l↑r")
  expect player.tree() == "20(10,30)" and end.contains(same_tree) and end.contains(whole_list)
  expect end.contains("You took 2 rotations, and the textbook takes 2. All steps done.")
  expect player.press("t").contains("Its rotations: left at 10, right at 30.")
  refused = player.press("tl")
  expect refused.contains("It's balanced already.") and not refused.contains("Enter")
  expect player.press(each("\r", " ", "p")) == refused
}

test "homework goes on from the student's own tree, and the end names where it differed" {
  var player = Player.with_homework("20 10 30 40 50 60")
  own = player.press("\r\r\r\rl")
  expect player.tree() == "30(20(10,-),40(-,50))" and own.contains(different_tree)
  expect player.press("t").contains("Its rotations: left at 30.")
  expect player.tree() == "20(10,40(30,50))" and player.press("t") == own

  _ = player.press("\r")
  expect player.red_labels() == ["(40)"]
  end = player.press("→l")
  expect player.tree() == "30(20(10,-),50(40,60))" and end.contains(same_tree)
  expect end.contains(
    "This isn't the textbook's tree for the whole list. First difference: step 5."
  )
}

test "a tree that differed along the way can end as the textbook's" {
  var player = Player.with_homework("20 10 30 40 50 25")
  end = player.press("\r\r\r\rl\r")
  expect player.tree() == "30(20(10,25),40(-,50))" and end.contains("No rotation needed.")
  expect end.contains("All steps done.") and end.contains(whole_list)
  expect player.press("t").contains("Its rotations: none.")
}

test "s makes the textbook's rotations, and undo takes back the end" {
  var player = Player.with_homework("3 2 1 4 5 6 7 16 15 14 13 12 11 10 8 9")
  end = player.press("s\r".repeat(16))
  expect player.tree() == "7(4(2(1,3),6(5,-)),13(11(9(8,10),12),15(14,16)))"
  expect end.contains("All steps done.") and end.contains(whole_list)

  undone = player.press("u")
  expect player.tree() == "7(4(2(1,3),6(5,-)),13(11(10(9(8,-),-),12),15(14,16)))"
  expect not undone.contains("All steps done.") and not undone.contains("whole list")
  expect player.press("s") == end
}

test "in a step that needs no rotation, s clears a refusal and changes nothing else" {
  var player = Player.with_homework("5 40", from: "20 10 30")
  expect player.press("←→").contains("10 has no right child.")
  screen = player.press("s")
  expect screen.contains("On 10: left height 1, right height 0")
  expect screen.contains("Step 1 of 2") and screen.contains("No rotation needed.")
  expect player.tree() == "20(10(5,-),30)"
}

test "after a repair is undone, Enter is refused in homework" {
  var player = Player.with_homework("86 1", from: "67 64 83 85")
  expect player.press("l").contains("Balanced!")
  screen = player.press("u\r")
  expect screen.contains("Step 1 of 2")
  expect screen.contains("It isn't balanced yet. Press h for a hint, or s to have it solved.")
}

test "no key harms an empty tree" {
  var player = Player.with_homework("0 d0 999")
  empty = player.press("\r")
  expect empty.contains("Step 2 of 3") and empty.contains("The tree is empty.")
  for key in ["↑", "↓", "←", "→", "l", "r", "u", "h", "s", "t↑↓←→t"] {
    expect player.press(key) == empty
  }

  expect player.press("t").contains("The tree is empty.")
  _ = player.press("t\r")
  expect read_nodes(player.frame()).map(node => node.label) == ["[999]"]
}

test "the repairs of the tallest tree that a list can make are listed whole" {
  set_time_limit(120s)

  // Level by level, no insertion needs a rotation. The deletion then needs five repairs.
  values = sparsest(12, 624).sorted().map(((_, value)) => value)
  var player = Player.with_homework("{list_of(values[200..])} d999", from: list_of(values[..200]))
  for _ in values[200..] { player.screen.desk.run(:next) }
  expected = repair_of(player.attempt().position.tree)
  expect expected.rotations.size == 5 and player.press("s").contains(whole_list)
  expect unwrapped(player.press("t")).contains("Its rotations: {expected.rotations.join(", ")}.")
}

test "the longest ending shows whole" {
  var player = Player.with_homework("{"1 d1 ".repeat(99)} 400 500", from: "200 100 300")
  for _ in 1..200 { player.screen.desk.run(:next) }
  screen = player.press("{"ru".repeat(50)}l")
  expect screen.contains("Step 200 of 200") and screen.contains(different_tree)
  expect screen.contains("You took 51 rotations, and the textbook takes 1. All steps done.")
  expect screen.contains(
    "This isn't the textbook's tree for the whole list. First difference: step 200."
  )
}
