// Trees and students for the tests of every module.
import ./app { App }
import ./hints { hint_for }
import ./progress { Progress, Standing }
import ./syllabus { Case }
import ./tree { Tree }

// Inserts the values in this order, without rebalancing.
pub fn tree_of(values: [Int]) -> Tree {
  var tree = Tree.empty
  for value in values { tree = tree.inserted(value) }
  tree
}

// Writes a tree as "(1 2 (. 3 4))", where a dot is a missing child.
pub fn sketch(tree: Tree) -> Text {
  match tree {
    :empty => "."
    :node(:empty, value, :empty) => "{value}"
    :node(left, value, right) => "({sketch(left)} {value} {sketch(right)})"
  }
}

// Every search tree whose values are `low` up to, but not including, `high`.
pub fn every_tree(low: Int, high: Int) -> List<Tree> {
  if low == high { return [:empty] }
  var trees = List<Tree>()
  for root in low..high {
    rights = every_tree(root + 1, high)
    for left in every_tree(low, root) {
      for right in rights { trees.push(:node(left, root, right)) }
    }
  }

  trees
}

// Makes the textbook's repair, without asking for a hint.
pub fn solve(edit app: App) {
  while hint_for(app.attempt.position.tree) is some(hint) {
    while not app.attempt.position.cursor.is_empty() { app.run(:walk_up) }
    for side in hint.move.route { app.run(:walk_down(side)) }
    app.run(:rotate(hint.move.direction))
  }
}

// The progress of a student who has learned every case.
pub fn graduate() -> Progress {
  Progress { cases: Map.of(Case.all, case => (case, Standing { passes: 2 })) }
}
