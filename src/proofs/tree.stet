// Facts about trees that take an induction.
part of tree

// What it means for one node that a tree's values are in order.
proof fn sorted_at_root(tree: Tree) {
  about is_search_tree(tree)
  claim if tree is :node(left, value, right) {
    is_search_tree(tree)
      == (is_search_tree(left)
        and is_search_tree(right)
        and (every below in in_order(left) { below < value })
        and (every above in in_order(right) { value < above }))
  }
}

pub proof fn one_step_down(tree: Tree, route: [Side], side: Side) {
  claim subtree(tree, route + [side]) == subtree(tree, route).child(side)

  if route.size > 0 { one_step_down(tree.child(route[0]), route[1..], side) }
}

// Every step on the way to a node is on a node too.
pub proof fn on_the_way(tree: Tree, route: [Side], steps: Int) {
  require 0 <= steps <= route.size
  claim if subtree(tree, route) is not :empty { subtree(tree, route[..steps]) is not :empty }

  if steps > 0 { on_the_way(tree.child(route[0]), route[1..], steps - 1) }
}

// A rotation needs just a child to lift, and puts that child where its parent was.
pub proof fn lifts_a_child(tree: Tree, route: [Side], direction: Side) {
  spec lifted = subtree(tree, route).child(direction.opposite())
  claim (rotation(tree, route, direction) is none) == (lifted is :empty)
  claim if rotation(tree, route, direction) is some(after) {
    subtree(after, route).value() == lifted.value()
  }

  if route.size > 0 { lifts_a_child(tree.child(route[0]), route[1..], direction) }
}
