// A slow, plain textbook, written from the rule and sharing no code with the hints: repair the
// lowest red node, with two rotations for a zigzag and otherwise one, until none is red. The
// rule for lopsided nodes is at the end.
import ./tree { Tree }

// Each rotation is written as in "left at 10".
pub data Repair { tree: Tree, rotations: List<Text> }

pub fn repair_of(tree: Tree) -> Repair {
  var repair = Repair { tree, rotations: [] }
  while lowest_red(repair.tree) is some((_, value)) {
    repair.tree = repaired_at(repair.tree, value, edit repair.rotations)
  }

  repair
}

// The tree once just its lowest red node is repaired, or none if it has no red node.
pub fn first_repair(tree: Tree) -> Tree? {
  (_, value) = try lowest_red(tree)
  var rotations = List<Text>()
  repaired_at(tree, value, edit rotations)
}

fn height(tree: Tree) -> Int {
  if tree is :node(left, _, right) { 1 + max(height(left), height(right)) } else { 0 }
}

fn tilt(tree: Tree) -> Int {
  if tree is :node(left, _, right) { height(left) - height(right) } else { 0 }
}

// Its height and its value.
fn lowest_red(tree: Tree) -> (Int, Int)? {
  :node(left, value, right) = tree else return none
  below = [lowest_red(left), lowest_red(right)].filter_map(red => red).min()
  if below is none and tilt(tree).abs() > 1 { (height(tree), value) } else { below }
}

fn repaired_at(tree: Tree, red: Int, edit rotations: List<Text>) -> Tree {
  :node(left, value, right) = tree else panic("there's no such node")
  if red < value {
    return :node(repaired_at(left, red, edit rotations), value, right)
  }

  if red > value {
    return :node(left, value, repaired_at(right, red, edit rotations))
  }

  if tilt(tree) > 0 {
    straightened = if tilt(left) < 0 { turned_left(left, edit rotations) } else { left }
    turned_right(:node(straightened, value, right), edit rotations)
  } else {
    straightened = if tilt(right) > 0 { turned_right(right, edit rotations) } else { right }
    turned_left(:node(left, value, straightened), edit rotations)
  }
}

fn turned_left(tree: Tree, edit rotations: List<Text>) -> Tree {
  :node(a, x, :node(b, y, c)) = tree else panic("there's no right child")
  rotations.push("left at {x}")
  :node(:node(a, x, b), y, c)
}

fn turned_right(tree: Tree, edit rotations: List<Text>) -> Tree {
  :node(:node(a, x, b), y, c) = tree else panic("there's no left child")
  rotations.push("right at {y}")
  :node(a, x, :node(b, y, c))
}

// The values of the nodes whose sides differ by three or more, by depth and then by value.
pub fn lopsided_values(tree: Tree) -> List<Int> {
  tree.routes()
    .filter(route => tilt(tree.at(route)).abs() >= 3)
    .map(route => (route.size, tree.at(route).value() else panic("no node")))
    .sorted()
    .map(((_, value)) => value)
}

// Rotates the node that has this value toward its shorter side.
pub fn lowered_at(tree: Tree, target: Int) -> Tree {
  :node(left, value, right) = tree else panic("there's no such node")
  if target < value { return :node(lowered_at(left, target), value, right) }
  if target > value { return :node(left, value, lowered_at(right, target)) }
  var rotations = List<Text>()
  if tilt(tree) > 0 {
    turned_right(tree, edit rotations)
  } else {
    turned_left(tree, edit rotations)
  }
}

// Whether lowering this node lifts a lopsided one, whose own rotation would put it back.
pub fn swings_back(tree: Tree, target: Int) -> Bool {
  after = lowered_at(tree, target)
  lopsided_values(after).any(value => lowered_at(after, value) == tree)
}
