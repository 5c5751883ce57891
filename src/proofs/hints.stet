// Why the hints can't go around in a circle.
//
// No hint raises the sum of all the nodes' heights, and a `straight` or `halfway` one lowers
// it. The others can't put that off forever: a `zigzag` is followed at once by one that lowers it,
// and a `level` one reduces how far the red nodes are out of balance.
//
// A `lopsided` hint either lowers that sum or makes the tree less lopsided, and only a hint that
// lowers the sum can make it more so.
part of hints

spec fn total_height(tree: Tree) -> Int {
  claim result >= 0

  :node(left, _, right) = tree else return 0
  levels(tree) + total_height(left) + total_height(right)
}

spec fn total_excess(tree: Tree) -> Int {
  claim result >= 0

  :node(left, _, right) = tree else return 0
  max(tilt(tree).abs() - 1, 0) + total_excess(left) + total_excess(right)
}

// It's 0 exactly when no node's sides differ in height by three or more.
pub spec fn lopsidedness(tree: Tree) -> Int {
  claim result >= 0
  claim if is_avl(tree) { result == 0 }

  :node(left, _, right) = tree else return 0
  max(tilt(tree).abs() - 2, 0) + lopsidedness(left) + lopsidedness(right)
}

spec fn is_lower_or_less_lopsided(after: Tree, before: Tree) -> Bool {
  is_lower(after, before)
    or (keeps_heights(after, before) and lopsidedness(after) < lopsidedness(before))
}

spec fn is_lower(after: Tree, before: Tree) -> Bool {
  levels(after) <= levels(before) and total_height(after) < total_height(before)
}

spec fn keeps_heights(after: Tree, before: Tree) -> Bool {
  levels(after) == levels(before) and total_height(after) == total_height(before)
}

// The reason that `textbook_hint` gives.
spec fn next_reason(tree: Tree) -> Reason? {
  claim (result is none) == is_avl(tree)

  :node(left, _, right) = tree else return none
  if tilt(tree) >= 2 and tilt(left) == 2 and left is :node(outer, _, _) and tilt(outer) == 0 {
    return :halfway
  }

  if tilt(tree) <= -2 and tilt(right) == -2 and right is :node(_, _, outer) and tilt(outer) == 0 {
    return :halfway
  }

  if next_reason(left) is some(reason) { return reason }
  if next_reason(right) is some(reason) { return reason }
  if -1 <= tilt(tree) <= 1 { return none }

  outward = if tilt(tree) > 0 { tilt(left) } else { -tilt(right) }
  if outward < 0 { :zigzag } else if outward == 0 { :level } else { :straight }
}

// Falls with each `textbook_hint` that leaves the total height as it was.
spec fn wait(tree: Tree) -> Int {
  match next_reason(tree) {
    some(:level) => 2 + total_excess(tree)
    some(:zigzag) => 1
    else => 0
  }
}

spec fn is_closer(after: Tree, before: Tree) -> Bool {
  is_no_worse = keeps_heights(after, before) and lopsidedness(after) <= lopsidedness(before)
  match next_reason(before) {
    some(:level) => is_no_worse and total_excess(after) < total_excess(before)
    some(:zigzag) => is_no_worse and next_reason(after) is some(:straight | :halfway)
    else => is_lower(after, before)
  }
}

// The root looks halfway through a zigzag.
pub spec fn is_halfway(tree: Tree) -> Bool {
  :node(left, _, right) = tree else return false
  (tilt(tree) >= 2 and tilt(left) == 2 and left is :node(outer, _, _) and tilt(outer) == 0)
    or (tilt(tree) <= -2 and tilt(right) == -2 and right is :node(_, _, far) and tilt(far) == 0)
}

// Rotates the root toward its shorter side.
pub spec fn lowered(tree: Tree) -> Tree {
  match tree {
    :node(:node(a, x, b), y, c) if tilt(tree) > 0 => :node(a, x, :node(b, y, c))
    :node(a, x, :node(b, y, c)) if tilt(tree) < 0 => :node(:node(a, x, b), y, c)
    else => tree
  }
}

// Where `textbook_hint` leads. A student's hint can differ, if a node is lopsided.
pub spec fn after_textbook_hint(tree: Tree) -> Tree {
  :node(left, value, right) = tree else return :empty
  if is_halfway(tree) { return lowered(tree) }
  if not is_avl(left) { return :node(after_textbook_hint(left), value, right) }
  if not is_avl(right) { return :node(left, value, after_textbook_hint(right)) }
  if tilt(tree) > 0 and tilt(left) < 0 { return :node(lowered(left), value, right) }
  if tilt(tree) < 0 and tilt(right) > 0 { return :node(left, value, lowered(right)) }
  lowered(tree)
}
