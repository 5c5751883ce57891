// Comparing a repair with the textbook's, and looking at its tree.
import ../attempt { Position }
import ../helpers { nodes_of, read_nodes, tree_of }
import ../progress { Progress }
import ./player { Player, different_tree, same_tree }

test "a repair is compared with the textbook's by its tree, and both counts are given" {
  var player = Player.new(Progress {}, 1)
  first = player.press("l")
  expect first.contains(different_tree) and not first.contains("as the textbook does")
  expect first.contains("You took 1 rotation, and the textbook takes 1.")
  expect not first.contains("You'll see more")

  second = player.press("u→l")
  expect second.contains(same_tree) and not second.contains("different")
  expect second.contains("You took 2 rotations, and the textbook takes 1.")
}

test "t shows the textbook's tree and its rotations, and then the student's tree and cursor" {
  var player = Player.new(Progress {}, 1)
  expect player.press("").contains("Inserted 86.") and player.tree() == "67(64,83(-,85(-,86)))"
  own = player.press("l→")
  expect player.tree() == "83(67(64,-),85(-,86))" and own.contains("t textbook")

  screen = player.press("t")
  expect screen.contains("The textbook's tree:") and screen.contains("Its rotations: left at 83.")
  expect player.tree() == "67(64,85(83,86))"
  expect read_nodes(player.frame())
    == nodes_of(Position { tree: tree_of([67, 64, 85, 83, 86]), cursor: [] }, none)
  expect player.press(each("t", "\x1b")) == own
}

test "the arrows walk the textbook's tree, and other keys do nothing there" {
  var player = Player.new(Progress {}, 1)
  own = player.press("l")
  app = player.app()
  expect player.press("t↑").contains("67 is the root.")
  expect player.press("↓←").contains("On 83")
  screen = player.press("↑")
  for key in ["l", "r", "u", "h", "s", "\r", " ", "p", "?"] { expect player.press(key) == screen }
  expect player.press("t") == own and player.app().unsaved == app.unsaved
  expect player.counted() == [(:right_right, :clean)]
}

test "while a node is red, t only says to balance the tree first" {
  var player = Player.new(Progress {}, 1)
  screen = player.tap(each("t", "lut"))
  expect screen.contains("Balance the tree first.") and not screen.contains("textbook")
  expect player.tree() == "67(64,83(-,85(-,86)))"
  _ = player.press("l")
  expect player.app().verdict?.outcome == :clean
}
