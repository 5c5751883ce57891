import random
import ./exercises { exercise_from, generate }
import ./helpers { tree_of, written }
import ./problems { Change }
import ./syllabus { Case }

fn attempt_at(values: [Int], change: Change) -> Attempt {
  Attempt.new(exercise_from(tree_of(values), change)?.problem else panic("that isn't an exercise"))
}

fn zigzag() -> Attempt { attempt_at([30, 10], :insert(20)) }

test "the textbook's repair is clean" {
  var attempt = zigzag()
  attempt.walk_down(:left)
  attempt.rotate(:left)
  expect attempt.outcome() == :skipped
  attempt.walk_up()
  attempt.rotate(:right)
  expect written(attempt.position.tree) == "20(10,30)" and attempt.outcome() == :clean
}

test "a longer repair is accepted" {
  var attempt = zigzag()
  attempt.rotate(:right)
  attempt.walk_to_taller_child()
  attempt.rotate(:right)
  attempt.walk_up()
  attempt.rotate(:left)
  expect attempt.is_solved() and attempt.outcome() == :roundabout
}

test "a repair that ends in another tree than the textbook's is accepted" {
  // The textbook rotates right at 30, and leaves 40 as the root.
  var attempt = attempt_at([40, 30, 50, 20], :insert(10))
  attempt.rotate(:right)
  expect written(attempt.position.tree) == "30(20(10,-),40(-,50))"
  expect attempt.outcome() == :clean
}

test "undo puts back the tree and the cursor, but the rotation still counts" {
  var attempt = zigzag()
  attempt.walk_down(:left)
  before = attempt.position
  attempt.rotate(:left)
  attempt.walk_up()
  attempt.undo()
  expect attempt.position == before and attempt.rotations == 1
}

test "each impossible step says why" {
  var attempt = zigzag()
  expect attempt.walk_up() fails :at_root
  expect attempt.walk_down(:right) fails :no_child(:right)
  expect attempt.rotate(:left) fails :nothing_to_lift(:left)
  expect attempt.undo() fails :nothing_to_undo
  for _ in 0..2 { attempt.walk_to_taller_child() }
  expect attempt.walk_to_taller_child() fails :at_leaf
}

test "a hint stays while the student walks, and goes when the tree changes" {
  var attempt = zigzag()
  expect attempt.hint() is none
  attempt.ask_for_hint()
  attempt.walk_down(:left)
  expect attempt.hint()?.reason == :zigzag
  attempt.rotate(:left)
  expect attempt.hint() is none
  attempt.ask_for_hint()
  expect attempt.hint()?.reason == :straight
  attempt.undo()
  expect attempt.hint() is none
}

type Step = up | down(Side) | rotate(Side) | undo

test "after any steps the cursor is on a node, and the hints lead out" (
  case: Case,
  seed: u64,
  steps: List<Step>,
) {
  var rng = random.new(seed)
  var attempt = Attempt.new(generate(case, edit rng).problem)
  for step in steps {
    {
      match step {
        :up => attempt.walk_up()
        :down(side) => attempt.walk_down(side)
        :rotate(direction) => attempt.rotate(direction)
        :undo => attempt.undo()
      }
    } catch _ {}

    expect attempt.position.selected() is not :empty
  }

  while not attempt.is_solved() {
    attempt.ask_for_hint()
    hint = attempt.hint() else panic("there's no hint")
    while not attempt.position.cursor.is_empty() { attempt.walk_up() }
    for side in hint.move.route { attempt.walk_down(side) }
    attempt.rotate(hint.move.direction)
    expect attempt.outcome() is :skipped | :hinted
  }
}

test "an empty tree is solved, and nothing can be done to it" {
  var attempt = Attempt.new(Problem.new(tree_of([5]), :delete(5)))
  expect attempt.is_solved() and attempt.has_textbook_tree()
  expect attempt.walk_up() fails :at_root
  expect attempt.walk_down(:left) fails :no_child(:left)
  expect attempt.walk_to_taller_child() fails :at_leaf
  expect attempt.rotate(:left) fails :already_balanced
  expect attempt.ask_for_hint() fails :already_balanced
  expect attempt.undo() fails :nothing_to_undo
  expect attempt == Attempt.by_the_textbook(attempt.problem)
}
