// What's said of a tree with a red node, until the student asks for a hint.
import ../advice { advice_for }
import ../coach
import ../commands { commands_for }
import ../helpers { every_tree, learned, spread }
import ../model { first_repair }
import ../syllabus { Case, Lesson }
import ../tree { Move, Tree }
import ./player { Player, list_of, unwrapped }

const finish_the_zigzag = "If you're halfway through a zigzag, finish it first. "
  + "Repairing the node that just turned red would undo it."

const start_at_the_bottom = "Start at the lowest red node, and work from the bottom up."

// These two draw nothing, so a test can afford to call them for thousands of trees.
fn Player.make(edit self, move: Move) {
  for command in commands_for(move, @attempt().position.cursor) { @screen.run(command, 0s) }
}

fn Player.advice(self) -> Text {
  advice_for(@screen.desk, @screen.stage()).map(run => run.text).join("")
}

fn cases_before(lesson: Lesson) -> List<Case> {
  Case.all.filter(case => Int(case.lesson) < Int(lesson))
}

// Inserting these in order makes the tree again.
fn top_down(tree: Tree) -> List<Int> {
  :node(left, value, right) = tree else return []
  [value] + top_down(left) + top_down(right)
}

test "homework's tip says to finish a zigzag whose first half turned a node red" {
  var player = Player.with_homework("25", from: "50 20 60 10 30")
  halfway = unwrapped(player.press("←l"))
  expect player.tree() == "50(30(20(10,25),-),60)" and player.red_labels() == ["[30]", "(50)"]
  expect halfway.contains(finish_the_zigzag) and not halfway.contains(start_at_the_bottom)

  undone = player.press("u")
  expect undone.contains(start_at_the_bottom) and not undone.contains("zigzag")
  expect unwrapped(player.press("l")) == halfway
  expect not player.press("↑r").contains("zigzag") and player.tree() == "30(20(10,25),50(-,60))"
}

test "the tip is the usual one if a zigzag's first half turned nothing red" {
  var player = Player.with_homework("35", from: "50 20 60 10 30")
  screen = player.press("←l")
  expect player.tree() == "50(30(20(10,-),35),60)" and player.red_labels() == ["(50)"]
  expect screen.contains(start_at_the_bottom) and not screen.contains("zigzag")
}

test "a lesson's tip says to finish a zigzag too, and seeing it isn't a fumble" {
  var player = Player.new(learned(cases_before(:zigzags)), 6)
  screen = unwrapped(player.press("→→r"))
  expect screen.contains("Inserted 79.") and player.red_labels() == ["(74)", "[78]"]
  expect screen.contains(finish_the_zigzag) and not screen.contains("lowest red node")

  _ = player.press("↑l")
  expect player.tree() == "43(30(12,40(37,-)),78(74(62,-),86(79,95)))"
  expect player.counted() == [(:right_left, :clean)]
}

test "on the textbook's way, the tip names the lowest red node unless its repair would lead back" {
  set_time_limit(120s)
  trees = [5, 6, 7, 8, 9].flat_map(size => every_tree(0, size))
  var circles = 0
  for tree in trees.filter(tree => tree.is_balanced()) {
    for value in 0..=2 * tree.values().size {
      step = if value % 2 == 0 { "{value}" } else { "d{value}" }
      var player = Player.with_homework(step, from: list_of(top_down(spread(tree))))
      for hint in copy player.attempt().problem.repair {
        before = copy player.attempt().position.tree
        player.make(hint.move)
        repaired = first_repair(player.attempt().position.tree) else break
        if repaired == before { circles += 1 }
        expect player.advice()
          == if repaired == before { finish_the_zigzag } else { start_at_the_bottom }
      }
    }
  }

  expect circles > 0
}

test "in every lesson, the tip says to finish a zigzag exactly when h would" {
  set_time_limit(120s)
  lesson = each(Lesson.all)
  var seed: u64 = 0, halfway_trees = 0
  while halfway_trees < 3 {
    var player = Player.new(learned(cases_before(lesson)), seed)
    for move in player.attempt().position.tree.moves() {
      player.make(move)
      if not player.attempt().is_solved() {
        tip = player.advice()
        player.screen.run(:act(:hint), 0s)
        is_halfway = player.advice().contains("halfway through a zigzag")
        expect tip == if is_halfway { finish_the_zigzag } else { coach.lesson_tip(lesson) }
        if is_halfway { halfway_trees += 1 }
      }

      player.screen.run(:act(:undo), 0s)
    }

    seed += 1
  }
}
