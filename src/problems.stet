// One change to a balanced tree, and the textbook's repair of it.
part proofs/problems

import ./hints {
  Hint, after_textbook_hint, followed, is_halfway, lopsidedness, lowered, textbook_repair,
}
import ./tree { Tree, deletion, in_order, insertion, is_avl, is_search_tree, levels, tilt }

pub type Change = insert(Int) | delete(Int)

pub spec fn changed_by(change: Change, tree: Tree) -> Tree {
  match change {
    :insert(value) => insertion(tree, value)
    :delete(value) => deletion(tree, value)
  }
}

// The textbook's rule: from the bottom up, repair each node that's red when its turn comes.
pub spec fn rebalanced(tree: Tree) -> Tree {
  claim if is_avl(tree) { result == tree }

  :node(left, value, right) = tree else return :empty
  repaired_at_root(:node(rebalanced(left), value, rebalanced(right)))
}

// Two rotations for a zigzag, and otherwise one.
spec fn repaired_at_root(tree: Tree) -> Tree {
  :node(left, z, right) = tree else return :empty
  if tilt(tree) > 1 and left is :node(a, x, inner) {
    if tilt(left) < 0 and inner is :node(b, y, c) {
      return :node(:node(a, x, b), y, :node(c, z, right))
    }

    return :node(a, x, :node(inner, z, right))
  }

  if tilt(tree) < -1 and right is :node(inner, x, d) {
    if tilt(right) > 0 and inner is :node(b, y, c) {
      return :node(:node(left, z, b), y, :node(c, x, d))
    }

    return :node(:node(left, z, inner), x, d)
  }

  tree
}

pub type Problem {
  // The balanced tree that the change was made to.
  pub readonly before: Tree,
  pub readonly change: Change,
  // The tree as the change left it, which may still be balanced, or empty.
  pub readonly changed: Tree,
  // The textbook's rotations, and the tree that they end in.
  pub readonly repair: List<Hint>,
  pub readonly answer: Tree,
}
  claim is_search_tree(@before) and is_avl(@before) and is_search_tree(@changed)
  claim @changed == changed_by(@change, @before) and @answer == rebalanced(@changed)
  claim followed(@changed, @repair) == @answer and @repair.is_empty() == is_avl(@changed)
  claim is_avl(@answer) and in_order(@answer) == in_order(@changed)
  // The change adds or removes its own value, and no other.
  claim every value: Int {
    in_order(@changed).has(value) == match @change {
      :insert(new) => in_order(@before).has(value) or value == new
      :delete(gone) => in_order(@before).has(value) and value != gone
    }
  }

pub fn Problem.new(take before: Tree, change: Change) -> Problem {
  proved require is_search_tree(before) and is_avl(before)
  claim result.before == before and result.change == change
  claim result.repair == textbook_repair(result.changed)

  // No node is lopsided on the textbook's way, so a student who only follows hints goes that way
  // too.
  claim every done in 0..result.repair.size {
    followed(result.changed, result.repair[..done]) is some(reached) and lopsidedness(reached) == 0
  }

  changed = match change {
    :insert(value) => before.inserted(value)
    :delete(value) => before.deleted(value)
  }

  repair = textbook_repair(changed)
  var answer = changed
  proof fresh_change(before, change)
  for done, hint in repair {
    invariant followed(changed, repair[..done]) == answer and in_order(answer) == in_order(changed)
    invariant follows_change(answer) and goal(answer) == rebalanced(changed)

    proof textbook_hint_after_change(answer)
    proof never_lopsided(answer)
    answer = answer.rotated(hint.move.route, hint.move.direction)
      else panic("a hint can always be followed")
  }

  Problem { before, change, changed, repair, answer }
}

// How many rotations the textbook takes.
pub fn Problem.par(self) -> Size { @repair.size }
