// Makes exercises, by trying random changes to random balanced trees until one is of the right
// case.
import random { Rng }
import ./hints { Hint, textbook_repair }
import ./problems { Change, Problem }
import ./syllabus { Case, Lesson }
import ./tree { Tree, in_order, is_ascending, is_avl, is_search_tree, levels }

pub type Exercise { pub readonly case: Case, pub readonly problem: Problem }
  // No exercise is solved before it begins.
  claim not is_avl(@problem.changed)

// Values have two digits, so that all nodes are equally wide.
const lowest_value = 10
const highest_value = 99

// The least and greatest height of the tree before the change. A deletion can need two repairs only
// from a height of 5, and three only from 7.
table heights(lesson: Lesson) -> (Int, Int) {
  :singles       => (2, 4)
  :zigzags       => (2, 4)
  :deletions     => (3, 5)
  :cascades      => (5, 5)
  :long_cascades => (7, 7)
}

pub fn generate(case: Case, edit rng: Rng) -> Exercise {
  claim result.case == case

  loop {
    (before, change) = propose(case.lesson, edit rng)
    if exercise_from(before, change) is some(exercise) and exercise.case == case { return exercise }
  }
}

// Returns none if the change breaks nothing, or doesn't give a clear example of any case.
pub fn exercise_from(before: Tree, change: Change) -> Exercise? {
  proved require is_search_tree(before) and is_avl(before)
  claim if result is some(exercise) {
    exercise.problem.par() == textbook_repair(exercise.problem.changed).size
  }

  problem = Problem.new(before, change)
  if problem.changed.is_balanced() { return none }
  if problem.par() > 1 and has_one_move_repair(problem.changed) { return none }
  Exercise { case: try classify(change, problem.repair), problem }
}

fn has_one_move_repair(broken: Tree) -> Bool {
  broken.moves()
    .any(move => (copy broken).rotated(move.route, move.direction)?.is_balanced() == true)
}

fn classify(change: Change, repair: [Hint]) -> Case? {
  first = try repair.first()

  // A zigzag's two rotations are one repair.
  repairs = repair.count(hint => hint.reason is not :zigzag)
  match (change, repairs, first.reason, first.heavy_side()) {
    (:insert(_), 1, :straight, :left) => :left_left
    (:insert(_), 1, :straight, :right) => :right_right
    (:insert(_), 1, :zigzag, :left) => :left_right
    (:insert(_), 1, :zigzag, :right) => :right_left
    (:delete(_), 1, :straight, _) => :delete_line
    (:delete(_), 1, :level, _) => :delete_level
    (:delete(_), 1, :zigzag, _) => :delete_zigzag
    (:delete(_), 2, _, _) => :two_repairs
    (:delete(_), 3, _, _) => :three_repairs
    else => none
  }
}

fn propose(lesson: Lesson, edit rng: Rng) -> (Tree, Change) {
  claim is_search_tree(result.0) and is_avl(result.0)

  (least, greatest) = heights(lesson)

  // Only the sparsest trees of height 7 are narrow enough for 80 columns.
  level_chance = if lesson is :long_cascades { 0.0 } else { 0.3 }
  shape = balanced_shape(rng.between(least, greatest), level_chance, edit rng)

  // One value more than the shape has room for is drawn, to be the one that's inserted.
  pool = List.filled_by(highest_value - lowest_value + 1, at => lowest_value + at)
  var values = rng.sample(pool, shape.values().size + 1)
  (spare, present) = (values.remove(0), values[0])
  values.sort()

  change: Change = if lesson is :singles | :zigzags { :insert(spare) } else { :delete(present) }
  (filled(shape, values), change)
}

// Returns a balanced tree of this height, whose values are all 0.
fn balanced_shape(height: Int, level_chance: F64, edit rng: Rng) -> Tree {
  claim is_avl(result) and levels(result) == max(height, 0)

  if height <= 0 { return :empty }
  other_height = if rng.chance(level_chance) { height - 1 } else { height - 2 }
  tall = balanced_shape(height - 1, level_chance, edit rng)
  other = balanced_shape(other_height, level_chance, edit rng)
  if rng.chance(0.5) { :node(tall, 0, other) } else { :node(other, 0, tall) }
}

// Puts the values into the shape, from left to right.
fn filled(shape: Tree, values: [Int]) -> Tree {
  claim in_order(shape).size <= values.size and in_order(result) == values[..in_order(shape).size]
  claim levels(result) == levels(shape) and is_avl(result) == is_avl(shape)

  :node(left, _, right) = shape else return :empty
  at = left.values().size
  :node(filled(left, values[..at]), values[at], filled(right, values[at + 1..]))
}
