// What it means for one node that a tree's values are in order.
part of tree

proof fn sorted_at_root(tree: Tree) {
  about is_search_tree(tree)
  claim if tree is :node(left, value, right) {
    is_search_tree(tree)
      == (is_search_tree(left)
        and is_search_tree(right)
        and (every below in in_order(left) { below < value })
        and (every above in in_order(right) { value < above }))
  }
}
