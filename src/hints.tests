import ./helpers { every_tree, tree_of }
import ./model { lopsided_values, lowered_at, swings_back }

// Lists each hint as its reason, its direction and the value that it rotates.
fn advice(values: [Int], guide: Guide = :hints) -> Text {
  var tree = tree_of(values), steps = List<Text>()
  for hint in guide.repair(tree) {
    value = tree.at(hint.move.route).value() else panic("no node")
    steps.push("{hint.reason.name} {hint.move.direction.name} {value}")
    tree = tree.rotated(hint.move.route, hint.move.direction) else panic("no rotation")
  }

  steps.join(", ")
}

test "the textbook's cases get the textbook's rotations" {
  expect advice([2, 1, 3]) == ""
  expect advice([3, 2, 1]) == "straight right 3"
  expect advice([1, 2, 3]) == "straight left 1"
  expect advice([3, 1, 2]) == "zigzag left 1, straight right 3"
  expect advice([1, 3, 2]) == "zigzag right 3, straight left 1"
  expect advice([4, 2, 1, 3]) == "level right 4"
}

test "of two reds after an insertion, the lower one is repaired" {
  expect advice([4, 5, 3, 2, 1]) == "straight right 3"
}

test "a zigzag is finished even if its first half turns the child red" {
  expect advice([5, 2, 6, 1, 4, 3]) == "zigzag left 2, halfway right 5"
  expect advice([2, 5, 1, 6, 3, 4]) == "zigzag right 5, halfway left 2"
}

test "hints start at the top of a chain, and the textbook still starts at the bottom" {
  expect advice([1, 2, 3, 4]) == "lopsided left 1"
  expect advice([1, 2, 3, 4], :textbook) == "straight left 2, level left 1"

  chain = tree_of([1, 2, 3, 4, 5, 6, 7, 8, 9])
  expect (Guide.hints.repair(chain).size, textbook_repair(chain).size) == (6, 10)
}

test "a lopsided node is passed over if the next hint would undo its rotation" {
  expect advice([4, 1, 2, 3]) == "straight left 1, level right 4"
  expect advice([1, 4, 2, 3]) == "zigzag left 2, straight right 4, level left 1"
  expect advice([5, 1, 2, 3, 4]).starts_with("lopsided left 1, lopsided right 5,")
}

test "every small tree gets the model's lopsided hint, or else the textbook's" {
  for tree in every_tree(0, each(0..=9)) {
    hint = hint_for(tree)
    if lopsided_values(tree).first_where(value => not swings_back(tree, value)) is some(value) {
      move = hint?.move else panic("there's no hint")
      expect hint?.reason == :lopsided
      expect (copy tree).rotated(move.route, move.direction) == lowered_at(tree, value)
    } else {
      expect hint == textbook_hint(tree)
    }
  }
}

test "the nearest lopsided node is passed over only where taking it would go in a circle" {
  for tree in every_tree(0, each(0..=9)) {
    nearest = lopsided_values(tree).first() else continue
    after = lowered_at(tree, nearest)
    is_circle = lopsided_values(after).first() is some(next) and lowered_at(after, next) == tree
    hint = hint_for(tree) else panic("there's no hint")
    expect (tree.at(hint.move.route).value() != nearest) == is_circle
  }
}

test "every hint names a red node and its taller side" {
  for tree in every_tree(0, each(0..=8)) {
    hint = hint_for(tree) else continue
    expect tree.at(hint.red_route()).lean(hint.heavy_side()) >= 2
  }
}

// The proof says that the hints end, but not how soon. These figures were measured, and are here to
// show when a change makes the way out longer.
test "the most hints that a small tree of each size can need" {
  guide = each(Guide.all)
  most = [3, 4, 5, 6, 7, 8, 9].map(size => {
    every_tree(0, size).map(tree => guide.repair(tree).size).max() else 0
  })

  expect most == if guide is :textbook { [2, 3, 4, 6, 8, 11, 14] } else { [2, 3, 4, 6, 8, 9, 10] }
}

test "the hints that a chain as long as the largest exercise needs" {
  var line = List<Int>(), zigzag = List<Int>()
  for at in 0..32 {
    line.push(at)
    zigzag.push(if at % 2 == 0 { at } else { 100 - at })
  }

  expect (textbook_repair(tree_of(line)).size, textbook_repair(tree_of(zigzag)).size) == (88, 91)
  expect [line, zigzag].map(values => Guide.hints.repair(tree_of(values)).size) == [62, 62]
}
