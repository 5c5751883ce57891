import ./exercises { exercise_from }
import ./helpers { tree_of }

test "a deletion names the successor only if one moved" {
  before = tree_of([30, 20, 40, 10])
  expect exercise_from(before, :delete(40)).map(made => describe_change(made.problem))
    == "Deleted 40."
  expect exercise_from(before, :delete(30)).map(made => describe_change(made.problem))
    == "Deleted 30, and 40 took its place."
}

test "a long walk is shortened" {
  move = Move { route: [:left, :right, :right], direction: :left }
  expect keys_for(move, [:left, :left, :left, :left]) == "↑×3 → → l"
}
