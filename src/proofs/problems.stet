// Why a student who only follows the hints ends in the textbook's tree.
//
// The hints have two rules that the textbook lacks, and neither matters on the textbook's way from
// one change to a balanced tree:
// - `textbook_hint` first finishes a zigzag that looks halfway done. That shape only appears
//   halfway through a real zigzag, as most of these lemmas go to show.
// - `hint_for`, which a student is shown, first lowers a lopsided node, and is otherwise
//   `textbook_hint`. By `never_lopsided`, there's no such node.
part of problems

// The textbook's tree, even from halfway through a zigzag. Following `textbook_hint` keeps it.
spec fn goal(tree: Tree) -> Tree {
  claim if is_avl(tree) { result == tree }

  :node(left, value, right) = tree else return :empty
  if is_halfway(tree) { return lowered(tree) }
  repaired_at_root(:node(goal(left), value, goal(right)))
}

// The root's repair is next, or is under way.
spec fn is_ready(tree: Tree) -> Bool {
  :node(left, _, right) = tree else return false
  tilt(tree).abs() == 2
    and if is_halfway(tree) { is_avl(lowered(tree)) } else { is_avl(left) and is_avl(right) }
}

// A deletion turns one node red at a time.
spec fn follows_deletion(tree: Tree) -> Bool {
  :node(left, _, right) = tree else return true
  if is_avl(tree) or is_ready(tree) { return true }
  tilt(tree).abs() <= 1
    and ((is_avl(left) and follows_deletion(right)) or (follows_deletion(left) and is_avl(right)))
}

// An insertion can turn many nodes red, but the lowest one's repair cures them all.
spec fn follows_insertion(tree: Tree) -> Bool {
  :node(left, _, right) = tree else return true
  if is_avl(tree) { return true }
  if is_ready(tree) { return tilt(taller_child(tree)) != 0 }
  (levels(goal(left)) - levels(goal(right))).abs() <= 1
    and ((is_avl(left) and follows_insertion(right)) or (follows_insertion(left) and is_avl(right)))
}

spec fn taller_child(tree: Tree) -> Tree {
  :node(left, _, right) = tree else return :empty
  if tilt(tree) > 0 { left } else { right }
}

proof fn one_repair(tree: Tree) {
  require is_ready(tree)
  claim is_avl(goal(tree))
  claim levels(goal(tree)) == levels(tree) - if tilt(taller_child(tree)) == 0 { 0 } else { 1 }
}

proof fn textbook_hint_when_ready(tree: Tree) {
  require is_ready(tree)

  spec after = after_textbook_hint(tree)
  claim goal(after) == goal(tree)
  claim is_avl(after)
    or (is_ready(after) and levels(after) == levels(tree) and tilt(taller_child(after)) != 0)

  one_repair(tree)
}

proof fn textbook_hint_after_deletion(tree: Tree) {
  require follows_deletion(tree) and not is_avl(tree)

  spec after = after_textbook_hint(tree)
  claim follows_deletion(after) and goal(after) == goal(tree)
  claim levels(after) == levels(tree) or (is_avl(after) and levels(after) == levels(tree) - 1)

  if is_ready(tree) {
    one_repair(tree)
    textbook_hint_when_ready(tree)
  } else if tree is :node(left, _, right) {
    textbook_hint_after_deletion(if is_avl(left) { right } else { left })
  }
}

// A subtree that's still too tall from the insertion leans, so nothing above it looks halfway
// through a zigzag.
proof fn leans_after_insertion(tree: Tree) {
  require follows_insertion(tree)

  spec excess = levels(tree) - levels(goal(tree))
  claim is_avl(goal(tree)) and 0 <= excess <= 1
  claim if excess == 1 { tilt(tree) != 0 }
  claim if tilt(tree).abs() >= 2 { tilt(taller_child(tree)) != 0 }
  claim if is_halfway(tree) { is_ready(tree) }

  if not is_ready(tree) and not is_avl(tree) and tree is :node(left, _, right) {
    leans_after_insertion(left)
    leans_after_insertion(right)
  }
}

proof fn textbook_hint_after_insertion(tree: Tree) {
  require follows_insertion(tree) and not is_avl(tree)

  spec after = after_textbook_hint(tree)
  claim follows_insertion(after) and goal(after) == goal(tree)

  leans_after_insertion(tree)
  if is_ready(tree) {
    textbook_hint_when_ready(tree)
  } else if tree is :node(left, _, right) {
    child = if is_avl(left) { right } else { left }
    textbook_hint_after_insertion(child)
    leans_after_insertion(child)
    leans_after_insertion(after_textbook_hint(child))
  }
}

proof fn fresh_insertion(tree: Tree, new: Int) {
  require is_avl(tree)

  spec after = insertion(tree, new)
  claim follows_insertion(after) and goal(after) == rebalanced(after)
  claim if is_avl(after) {
    levels(after) == levels(tree)
      or (levels(after) == levels(tree) + 1 and (tree is :empty or tilt(after) != 0))
  } else {
    levels(goal(after)) == levels(tree)
  }

  if tree is :node(left, value, right) and new != value {
    child = if new < value { left } else { right }
    fresh_insertion(child, new)
    leans_after_insertion(insertion(child, new))
    if is_ready(after) { one_repair(after) }
  }
}

proof fn fresh_deletion(tree: Tree, target: Int) {
  require is_avl(tree)

  spec after = deletion(tree, target)
  claim follows_deletion(after) and goal(after) == rebalanced(after)
  claim levels(after) == levels(tree) or (is_avl(after) and levels(after) == levels(tree) - 1)

  if tree is :node(left, value, right) {
    fresh_deletion(left, target)
    fresh_deletion(right, target)
    if in_order(right).first() is some(successor) { fresh_deletion(right, successor) }
  }
}

spec fn follows_change(tree: Tree) -> Bool { follows_insertion(tree) or follows_deletion(tree) }

proof fn fresh_change(tree: Tree, change: Change) {
  require is_avl(tree)

  spec after = changed_by(change, tree)
  claim follows_change(after) and goal(after) == rebalanced(after)

  match change {
    :insert(value) => fresh_insertion(tree, value)
    :delete(value) => fresh_deletion(tree, value)
  }
}

proof fn textbook_hint_after_change(tree: Tree) {
  require follows_change(tree) and not is_avl(tree)
  claim follows_change(after_textbook_hint(tree)) and goal(after_textbook_hint(tree)) == goal(tree)

  if follows_insertion(tree) {
    textbook_hint_after_insertion(tree)
  } else {
    textbook_hint_after_deletion(tree)
  }
}

proof fn never_lopsided(tree: Tree) {
  require follows_change(tree)
  claim lopsidedness(tree) == 0

  if not is_ready(tree) and not is_avl(tree) and tree is :node(left, _, right) {
    never_lopsided(left)
    never_lopsided(right)
    if follows_insertion(tree) {
      leans_after_insertion(left)
      leans_after_insertion(right)
    }
  }
}
