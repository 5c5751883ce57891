import ./helpers { tree_of }

fn case_of(values: [Int], change: Change) -> Case? { exercise_from(tree_of(values), change)?.case }

const sparse_tree = [50, 20, 80, 10, 30, 70, 90, 40, 60, 85, 95, 99]

test "each textbook example is recognized" {
  expect case_of([30, 20], :insert(10)) == :left_left
  expect case_of([10, 20], :insert(30)) == :right_right
  expect case_of([30, 10], :insert(20)) == :left_right
  expect case_of([10, 30], :insert(20)) == :right_left
  expect case_of([30, 20, 40, 10], :delete(40)) == :delete_line
  expect case_of([30, 20, 40, 10, 25], :delete(40)) == :delete_level
  expect case_of([30, 20, 40, 25], :delete(40)) == :delete_zigzag
  expect case_of(sparse_tree, :delete(10)) == :two_repairs
}

test "a change that breaks nothing isn't an exercise" {
  expect case_of([20, 10], :insert(30)) is none
}

test "an exercise is one change to a balanced search tree" (case: Case, seed: u64) {
  var rng = random.new(seed)
  exercise = generate(case, edit rng)
  problem = exercise.problem
  (before, after) = (problem.before.values(), problem.changed.values())
  expect exercise.case == case
  expect problem.before.is_balanced() and not problem.changed.is_balanced()
  expect before.is_sorted() and Set.of(before).size == before.size
  expect after.size <= 32 and (before + after).all(value => 10 <= value <= 99)
  match problem.change {
    :insert(new) => expect not before.has(new) and after == (before + [new]).sorted()
    :delete(gone) => expect before.has(gone) and after == before.filter(value => value != gone)
  }
}

test "a case takes as many rotations as its name says" (case: Case, seed: u64) {
  var rng = random.new(seed)
  par = generate(case, edit rng).problem.par()
  match case {
    :left_left | :right_right | :delete_line | :delete_level => expect par == 1
    :left_right | :right_left | :delete_zigzag => expect par == 2
    :two_repairs => expect 2 <= par <= 4
    :three_repairs => expect 3 <= par <= 6
  }
}

test "exercises of one case come in many shapes" {
  var rng = random.new(1), shapes = Set<Text>()
  case = each(Case.all)
  for _ in 0..40 {
    shapes.add("{generate(case, edit rng).problem.changed.routes()}")
  }

  expect shapes.size >= 10
}
