// One change to a balanced tree, and the textbook's repair of it.
import ./hints { Hint, followed, textbook_repair }
import ./tree { Tree, in_order, is_avl, is_search_tree }

pub type Change = insert(Int) | delete(Int)

pub type Problem {
  // The balanced tree that the change was made to.
  pub readonly before: Tree,
  pub readonly change: Change,
  // The tree as the change left it, which may still be balanced, or empty.
  pub readonly changed: Tree,
  // The textbook's rotations, and the tree that they end in.
  pub readonly repair: List<Hint>,
  pub readonly answer: Tree,
}
  claim is_search_tree(@before) and is_avl(@before) and is_search_tree(@changed)
  claim followed(@changed, @repair) == @answer
  claim is_avl(@answer) and in_order(@answer) == in_order(@changed)
  // The change adds or removes its own value, and no other.
  claim every value: Int {
    in_order(@changed).has(value) == match @change {
      :insert(new) => in_order(@before).has(value) or value == new
      :delete(gone) => in_order(@before).has(value) and value != gone
    }
  }

pub fn Problem.new(take before: Tree, change: Change) -> Problem {
  proved require is_search_tree(before) and is_avl(before)
  claim result.before == before and result.change == change
  claim result.repair == textbook_repair(result.changed)

  changed = match change {
    :insert(value) => before.inserted(value)
    :delete(value) => before.deleted(value)
  }

  repair = textbook_repair(changed)
  var answer = changed
  for done, hint in repair {
    invariant followed(changed, repair[..done]) == answer and in_order(answer) == in_order(changed)

    answer = answer.rotated(hint.move.route, hint.move.direction)
      else panic("a hint can always be followed")
  }

  Problem { before, change, changed, repair, answer }
}

// How many rotations the textbook takes.
pub fn Problem.par(self) -> Size { @repair.size }
