import ./helpers { tree_of, written }

test "a rotation lifts one child, and hands its inner subtree across" {
  tree = tree_of([4, 2, 5, 1, 3])
  expect written(tree) == "4(2(1,3),5)"
  expect tree.rotated([], :right).map(after => written(after)) == "2(1,4(3,5))"
  expect tree.rotated([:left], :left).map(after => written(after)) == "4(3(2(1,-),-),5)"
}

test "a rotation needs a node, and a child to lift" {
  tree = tree_of([2, 1])
  expect tree.rotated([], :left) is none
  expect tree.rotated([:right], each(Side.all)) is none
}

test "a node is red once its sides differ by two" {
  expect tree_of([2, 1]).is_balanced()
  expect tree_of([3, 2, 1]).is_red() and tree_of([1, 2, 3]).is_red()

  // The root's sides are equally tall, but both of its children are red.
  tree = tree_of([4, 3, 2, 1, 5, 6, 7])
  expect tree.height() == 4 and not tree.is_red() and tree.red_count() == 2
}

test "every listed move can be made, and the opposite one takes it back" (values: List<u8>) {
  tree = tree_of(values.first_items(30).map(value => Int(value)))
  expect tree.moves().size == max(tree.values().size - 1, 0)
  for move in tree.moves() {
    after = tree.rotated(move.route, move.direction)
    expect after?.rotated(move.route, move.direction.opposite()) == tree
  }
}

test "a deleted node with two children is replaced by its successor" {
  expect written(tree_of([2, 1, 5, 3, 4]).deleted(2)) == "3(1,5(4,-))"
}

test "insertions and deletions match a set" (steps: List<(Bool, u8)>) {
  var tree = Tree.empty, expected = Set<Int>()
  for (is_insertion, byte) in steps {
    value = Int(byte % 16)
    if is_insertion {
      tree = tree.inserted(value)
      expected.add(value)
    } else {
      tree = tree.deleted(value)
      expected.retain(other => other != value)
    }

    expect tree.values() == expected.keys().sorted()
  }
}
