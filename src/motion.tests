import random
import ./exercises { generate }
import ./helpers { tree_of }
import ./syllabus { Case }

const room = Room { columns: 40, rows: 11, usual_height: 3 }

test "a rotation slides each node from its old row to its new one" {
  from = Position { tree: tree_of([30, 20, 10]), cursor: [] }
  to = Position { tree: tree_of([20, 10, 30]), cursor: [] }
  rows = [0ms, 200ms, 400ms].map(time => slide(from, to, room, time).map(spot => spot.row))
  expect rows == [[9, 5, 1], [7, 3, 3], [5, 1, 5]]
}

test "an insertion or a deletion ends with every node in its place" (case: Case, seed: u64) {
  set_time_limit(120s)
  var rng = random.new(seed)
  problem = generate(case, edit rng).problem
  to = Position { tree: problem.changed, cursor: [] }
  expect slide(before_change(problem), to, room, each(400ms, 1h)) == arrange(to, room)
}

test "the first node appears in its place, and the last one just goes" {
  (empty, one) =
    (Position { tree: :empty, cursor: [] }, Position { tree: tree_of([7]), cursor: [] })
  time = each(0ms, 200ms, 400ms)
  expect slide(empty, one, room, time) == arrange(one, room)
  expect slide(one, empty, room, time).is_empty()
}
