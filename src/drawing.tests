import ./attempt { Position }
import ./helpers { nodes_of, read_nodes, tree_of }
import ./layout { Room, arrange }
import ./tree { Side, Tree }

fn paint(tree: Tree, cursor: [Side], columns: Int, rows: Int, hinted: Int? = none) -> Frame {
  position = Position { tree, cursor }
  var frame = Frame.new((columns, rows))
  spots = arrange(position, Room { columns, rows, usual_height: 1 })
  draw_tree(edit frame, spots, Marks { selected: position.selected().value(), hinted })
  frame
}

// Two-digit values make trees of up to 32 nodes, in any shape.
fn tangle(bytes: [u8]) -> Tree {
  tree_of([50] + bytes.first_items(31).map(byte => 10 + Int(byte) % 90))
}

test "a tree shows its values, heights, red nodes, cursor and hint" {
  frame = paint(tree_of([40, 20, 50, 10, 30, 25]), [:left], 19, 9, hinted: 30)
  expect frame.text().lines().map(line => line.trim_end()) == [
    "",
    "            (40)",
    "     ╭────────4!─╮",
    "   [20]        (50)",
    "  ╭──3─────▼     1",
    "(10)     (30)",
    "  1     ╭──2",
    "      (25)",
    "        1",
  ]
}

test "every node is drawn whole, with its height, and is red just if its sides differ by two" (
  bytes: List<u8>,
  cursor_choice: u8,
  hint_choice: u8,
) {
  tree = tangle(bytes)
  (routes, values) = (tree.routes(), tree.values())
  cursor = routes[Int(cursor_choice) % routes.size]
  hinted = values[Int(hint_choice) % values.size]

  // The first size is the tightest that holds the tree.
  (columns, rows) = each((2 * values.size + 2, 2 * tree.height() + 1), (66, 66))
  frame = paint(tree, cursor, columns, rows, hinted)
  expect read_nodes(frame) == nodes_of(Position { tree, cursor }, hinted)
}

test "a height of two digits is drawn whole, beside its ! and under a hint" {
  side = each(Side.all)
  chain = tree_of(List.filled_by(32, at => if side is :right { 10 + at } else { 99 - at }))
  hinted = chain.child(side).value()
  shown = read_nodes(paint(chain, [], 66, 65, hinted))
  expect shown == nodes_of(Position { tree: chain, cursor: [] }, hinted)
  expect shown.any(node => node.below == "32!")
}

test "the selected node is always in view" (bytes: List<u8>, choice: u8, columns: u8, rows: u8) {
  tree = tangle(bytes)
  routes = tree.routes()
  cursor = routes[Int(choice) % routes.size]
  value = tree.at(cursor).value() else panic("no node")
  frame = paint(tree, cursor, 4 + Int(columns) % 90, 1 + Int(rows) % 30)
  expect frame.text().contains("[{value}]")
}

test "a long chain scrolls, and says what's out of view" {
  chain = tree_of(List.filled_by(32, at => 10 + at))
  cursor = List.filled(15, Side.right)
  expect paint(chain, cursor, 80, 16).text().contains("[25]")

  spots = arrange(Position { tree: chain, cursor }, Room { columns: 80, rows: 16, usual_height: 7 })
  expect describe_hidden(spots, Marks {}, 80, 16) == "↑ 11 more (11 red)   ↓ 13 more (11 red)"
}

test "values of one, two and three digits line up on their last digit" {
  frame = paint(tree_of([60, 5, 300, 100, 999]), [:right], 17, 7)
  expect frame.text().lines().map(line => line.trim_end()) == [
    "",
    "    (60)",
    "   ╭──3─────╮",
    "  (5)    [300]",
    "   1     ╭──2──╮",
    "      (100) (999)",
    "         1     1",
  ]
}

test "values of any width are drawn whole, in the tightest room, and in view in any" (
  numbers: List<(u16, u8)>,
  choice: u8,
  columns: u8,
) {
  values =
    numbers.first_items(31).map(((number, width)) => Int(number) % [10, 100, 1000][width % 3])
  tree = tree_of([100] + values)
  routes = tree.routes()
  cursor = routes[Int(choice) % routes.size]
  value = tree.at(cursor).value() else panic("no node")
  expected = nodes_of(Position { tree, cursor }, value)
  rows = 2 * tree.height() + 1
  expect read_nodes(paint(tree, cursor, 3 * routes.size + 2, rows, value)) == expected

  // No part of a label is drawn without the rest.
  narrow = paint(tree, cursor, 5 + Int(columns) % 30, rows, value)
  shown = read_nodes(narrow)
  expect narrow.text().contains("[{value}]") and shown.all(node => expected.has(node))
  expect narrow.text().count("(") == shown.size - 1 and narrow.text().count(")") == shown.size - 1
}

test "across both edges, a node of any widths is drawn whole if it fits, and is otherwise counted" {
  (value, height, is_red) = (each(7, 42, 365), each(3, 18, 102, 1234), each(false, true))
  (label, below) = ("({value})", "{height}{if is_red { "!" } else { "" }}")
  var times_drawn = 0
  for column in -5..25 {
    spots = [Spot { value, parent: none, height, is_red, column, row: 0 }]
    var frame = Frame.new((20, 2))
    draw_tree(edit frame, spots, Marks {})
    count = describe_hidden(spots, Marks {}, 20, 2)
    if count.is_empty() {
      expect frame.text().words().list().join(" ") == "{label} {below}"
      times_drawn += 1
    } else {
      expect frame.text().is_blank()
      expect count
        == "{if column < 10 { "←" } else { "→" }} 1 more{if is_red { " (1 red)" } else { "" }}"
    }
  }

  // The label's bracket takes the column after the height's last digit.
  expect times_drawn == 21 - max(label.size, "{height}".size + 1)
}

test "counts of three digits fit in 20 columns" {
  chain = tree_of(List.filled_by(400, at => at))
  position = Position { tree: chain, cursor: List.filled(200, Side.right) }
  spots = arrange(position, Room { columns: 20, rows: 24, usual_height: 1 })
  expect describe_hidden(spots, Marks {}, 20, 24) == "↑↓←→395 (393 red)"
}

test "an empty tree says so" {
  expect paint(:empty, [], 20, 1).text().trim() == "The tree is empty."
}
