import ./assignment { parse }
import ./commands { commands_for }
import ./helpers { written }
import ./hints { hint_for }
import ./model { repair_of }
import ./tree { Move }

// Starts this list, and goes on to a step of it by the textbook.
fn at_step(step: Int, list: Str) -> Homework {
  var homework = Homework.new(parse(none, list))
  while homework.step < step {
    for command in [Command.skip, :next] { homework.run(command) }
  }

  homework
}

fn Homework.make(edit self, move: Move) {
  for command in commands_for(move, @attempt.position.cursor) { @run(command) }
}

const left_at_root = Move { route: [], direction: :left }

test "a step is left only while it's balanced, and undo doesn't reach back into it" {
  var homework = at_step(3, "1 2 3 4")
  expect homework.run(:next) fails :not_balanced
  homework.make(left_at_root)
  homework.run(:act(:undo))
  expect homework.run(:next) fails :not_balanced
  homework.make(left_at_root)
  homework.run(:next)
  expect homework.step == 4 and written(homework.attempt.position.tree) == "2(1,3(-,4))"
  expect homework.run(:act(:undo)) fails :nothing_to_undo
}

test "a skip replaces even a finished repair with the textbook's, which undo takes back" {
  var homework = at_step(5, "20 10 30 40 50")
  homework.make(left_at_root)
  expect homework.ending() == :different(5)
  homework.run(:skip)
  expect homework.ending() == :same and homework.attempt.rotations == 1
  homework.run(:act(:undo))
  expect written(homework.attempt.position.tree) == "20(10,30(-,40(-,50)))"
  expect homework.ending() is none and homework.run(:act(:undo)) fails :nothing_to_undo
}

test "a tree that leaves the textbook's, rejoins it and leaves it again is named for the first" {
  var homework = at_step(5, "20 10 30 40 50 25 d25 d10 d20 60 70")
  homework.make(left_at_root)
  homework.run(:next)
  expect homework.attempt.position.tree == homework.textbook_tree
  while homework.step < 11 {
    for command in [Command.skip, :next] { homework.run(command) }
  }

  homework.make(left_at_root)
  expect homework.ending() == :different(5)
  homework.run(:skip)
  expect homework.ending() == :same
}

// Each byte inserts its value or deletes it, whichever is possible. The student makes that step's
// rotations for as long as a node is red, and then follows the hints.
test "any homework, however it's worked, has the model's values and ending" (
  first: (u8, List<u8>),
  rest: List<(u8, List<u8>)>,
) {
  steps = [first] + rest.first_items(60)
  var present = List<Int>(), values = List<List<Int>>(), words = List<Text>()
  for (byte, _) in steps {
    value = Int(byte) % 32
    words.push(if present.has(value) { "d{value}" } else { "{value}" })
    if present.has(value) { present.retain(other => other != value) } else { present.push(value) }
    values.push(present.sorted())
  }

  var homework = Homework.new(parse(none, words.join(" ")))
  var book = Tree.empty, differences = List<Int>()
  for at, (byte, choices) in steps {
    for choice in choices.first_items(4) {
      moves = homework.attempt.position.tree.moves()
      if not homework.attempt.is_solved() { homework.make(moves[choice % moves.size]) }
    }

    while hint_for(homework.attempt.position.tree) is some(hint) { homework.make(hint.move) }
    own = copy homework.attempt.position.tree
    expect homework.step == at + 1 and own.values() == values[at]
    expect homework.attempt.has_textbook_tree()
      == (own == repair_of(homework.attempt.problem.changed).tree)

    value = Int(byte) % 32
    book =
      repair_of(if values[at].has(value) { book.inserted(value) } else { book.deleted(value) }).tree
    if own != book { differences.push(at + 1) }
    expect (homework.ending() is none) == (at + 1 < steps.size)
    if at + 1 < steps.size { homework.run(:next) }
  }

  expect homework.run(:next) fails Ignored {}
  is_same = homework.attempt.position.tree == book
  expect homework.ending() == if is_same { Ending.same } else { Ending.different(differences[0]) }
}
