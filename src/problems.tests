import random
import ./exercises { generate }
import ./helpers { every_tree, spread, tree_of, written }
import ./model { repair_of }
import ./syllabus { Case }

fn agrees_with_model(problem: Problem) -> Bool {
  expected = repair_of(problem.changed)
  problem.answer == expected.tree and problem.par() == expected.rotations.size
}

test "the textbook finishes a zigzag whose first half turns the child red" {
  problem = Problem.new(tree_of([100, 20, 300, 5, 60, 400, 40]), :delete(100))
  expect written(problem.changed) == "300(20(5,60(40,-)),400)"
  expect written(problem.answer) == "60(20(5,40),300(-,400))" and problem.par() == 2
}

test "a change that turns nothing red is its own answer, even if it empties the tree" {
  problem = Problem.new(tree_of([5]), each(Change.insert(7), Change.delete(5)))
  expect problem.answer == problem.changed and problem.par() == 0
}

test "every change to every small balanced tree has the model's answer" {
  size = each(0..=10)
  for tree in every_tree(0, size).filter(tree => tree.is_balanced()) {
    for value in 0..=2 * size {
      change: Change = if value % 2 == 0 { :insert(value) } else { :delete(value) }
      expect agrees_with_model(Problem.new(spread(tree), change))
    }
  }
}

test "an exercise of any case has the model's answer" (case: Case, seed: u64) {
  set_time_limit(120s)
  var rng = random.new(seed)
  expect agrees_with_model(generate(case, edit rng).problem)
}
