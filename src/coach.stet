// What the program says to the student.
import extra/tui
import ./app { Verdict }
import ./attempt { Attempt, Position, Refusal }
import ./commands { Command, commands_for }
import ./desk { Desk, Work }
import ./hints { Hint, hint_for }
import ./homework { Ending }
import ./problems { Problem, rebalanced }
import ./progress { Progress, passes_to_learn }
import ./syllabus { Case, Lesson }
import ./tree { Move, Side, Tree }

pub const textbook_heading = "The textbook's tree:"
pub const balanced = "Balanced!"

const go_on = "Press Enter to go on."

pub fn title(work: Work) -> Text {
  match work {
    :lessons(app) => lesson_title(app.progress)
    :homework(homework) => "Step {homework.step} of {homework.assignment.steps.size}"
  }
}

fn lesson_title(progress: Progress) -> Text {
  lesson = progress.lesson()
  cases = Case.all.filter(case => case.lesson == lesson)
  passes = cases.sum(case => progress.standing(case).passes)
  learned = pips(passes, cases.size * passes_to_learn)
  "Lesson {Int(lesson) + 1} of {Lesson.all.size}: {lesson.title}  {learned}"
}

pub fn pips(done: Int, total: Int) -> Text { "●".repeat(done) + "○".repeat(total - done) }

pub fn warn_unsaved(reason: Str) -> Text { "Progress isn't saved: {reason}" }

pub fn count_reds(tree: Tree) -> Text {
  "{tree.red_count().with_noun("node is", "nodes are")} red."
}

pub fn list_keys(desk: Desk, columns: Int) -> Text {
  // Only one of these two can act at a time, and there's no room for both.
  aid = if desk.shown().is_solved() { "t textbook" } else { "h hint" }
  others = if desk.work is :lessons(_) { "s skip  p progress" } else { "s solve" }
  (keys, fewer) = if desk.textbook is not none {
    ("←→↓↑ walk  t or Esc back to your tree  q quit", "t back  q quit")
  } else {
    ("←→↓↑ walk  l/r rotate  u undo  {aid}  {others}  ? help  q quit", "? help  q quit")
  }

  if tui.display_width(keys) <= columns { keys } else { fewer }
}

// What's said of an unbalanced tree until the student asks for a hint.
pub fn tip(work: Work) -> Str {
  if hint_for(work.attempt().position.tree)?.reason == :halfway { return zigzag_tip }
  match work {
    :lessons(app) => lesson_tip(app.progress.lesson())
    :homework(_) => homework_tip
  }
}

pub table lesson_tip(lesson: Lesson) -> Str {
  :singles       => "Walk to the lowest red node, and rotate it toward its shorter side."
  :zigzags       => "Look at the lowest red node's taller child. If it leans the other way, rotate that child first."
  :deletions     => "After a deletion, the red node's taller child may be level. Then one rotation is enough."
  :cascades      => "A repair can make its subtree shorter, and turn a node above it red. Work from the bottom up."
  :long_cascades => "One deletion can need repairs all the way to the root. Work from the bottom up."
}

const homework_tip = "Start at the lowest red node, and work from the bottom up."

const zigzag_tip = "If you're halfway through a zigzag, finish it first. "
  + "Repairing the node that just turned red would undo it."

fn value_of(node: Tree) -> Int { node.value() else panic("there's no node to talk about") }

pub fn announce_change(problem: Problem) -> Text {
  match problem.change {
    :insert(value) => "Inserting {value}…"
    :delete(value) => "Deleting {value}…"
  }
}

pub fn describe_change(problem: Problem) -> Text {
  match problem.change {
    :insert(value) => "Inserted {value}."
    :delete(value) => if successor_of(value, problem.before) is some(successor) {
      "Deleted {value}, and {successor} took its place."
    } else {
      "Deleted {value}."
    }
  }
}

// The value that replaces this one when it's deleted, if its node has two children.
fn successor_of(target: Int, tree: Tree) -> Int? {
  :node(left, value, right) = tree else return none
  if target != value {
    return successor_of(target, if target < value { left } else { right })
  }

  if left is :empty { none } else { right.values().first() }
}

// A line that's too long is never cut inside a number, which would then read as another.
pub fn describe_node(node: Tree, columns: Int) -> Text {
  (left, right) = (node.child(:left).height(), node.child(:right).height())
  line = "On {value_of(node)}: left height {left}, right height {right}"
  if line.size <= columns { return line }
  end = line.bytes[..columns].find_last_where(byte => not byte.is_digit()) else return ""
  "{line[..end]}…"
}

pub fn describe_refusal(refusal: Refusal, selected: Tree, work: Work) -> Text {
  value = value_of(selected)
  match refusal {
    :at_root => "{value} is the root."
    :at_leaf => "{value} has no children."
    :no_child(side) => "{value} has no {side.name} child."
    :nothing_to_lift(direction) =>
      "Rotating {direction.name} lifts the {direction.opposite().name} child, and {value} has none."
    :nothing_to_undo => "There's no rotation to undo."
    :already_balanced if work is :homework(_) => "It's balanced already."
    :not_balanced if work is :homework(_) =>
      "It isn't balanced yet. Press h for a hint, or s to have it solved."
    :already_balanced => "It's balanced already. Press Enter, or u to try another way."
    :not_balanced => "It isn't balanced yet. Press h for a hint, or s to skip it."
    :balance_first => "Balance the tree first."
  }
}

pub fn instruct(hint: Hint, position: Position) -> Text {
  target = value_of(position.tree.at(hint.move.route))
  keys = keys_for(hint.move, position.cursor)
  "Hint: rotate {hint.move.direction.name} at {target}. Press {keys}"
}

// The keys that make a move from where the cursor is, as in "↑×3 ← r".
fn keys_for(move: Move, cursor: [Side]) -> Text {
  keys = commands_for(move, cursor).map(command => key_name(command))
  var words = List<Text>()
  for run in keys.chunks_by(key => key) {
    words.push(if run.size > 2 { "{run[0]}×{run.size}" } else { run.join(" ") })
  }

  words.join(" ")
}

table key_name(command: Command) -> Str {
  :act(:walk_up)              => "↑"
  :act(:walk_down(:left))     => "←"
  :act(:walk_down(:right))    => "→"
  :act(:walk_to_taller_child) => "↓"
  :act(:rotate(:left))        => "l"
  :act(:rotate(:right))       => "r"
  :act(:undo)                 => "u"
  :act(:hint)                 => "h"
  :skip                       => "s"
  :next                       => "Enter"
}

pub fn explain(hint: Hint, tree: Tree) -> Text {
  (red, side) = (tree.at(hint.red_route()), hint.heavy_side())
  (parent, child) = (value_of(red), value_of(red.child(side)))
  reason = match hint.reason {
    :straight => "Its child {child} leans {side.name} too, so lift {child} above {parent}."
    :level => "Its child {child} is level, so lift {child} above {parent}."
    :zigzag =>
      "Its child {child} leans {side.opposite().name}, which makes a zigzag. Straighten that first."
    :halfway => "Its child {child} is red too, as it can be halfway through a zigzag. "
      + "Lift {child} above {parent}."
    :lopsided => "That's lopsided, so lift {child} above {parent} first."
  }

  "{parent} is {red.lean(side)} taller on the {side.name}. {reason}"
}

// Lists the rotations of an attempt that's by the textbook, as in "left at 10, right at 30".
pub fn list_rotations(textbook: Attempt) -> Text {
  var rotations = List<Text>()
  for at, hint in textbook.problem.repair {
    rotations.push("{hint.move.direction.name} at {value_of(textbook.history[at].selected())}")
  }

  "Its rotations: {if rotations.is_empty() { "none" } else { rotations.join(", ") }}."
}

// The first thing that's said of a balanced tree.
pub fn judge(attempt: Attempt) -> Text {
  if attempt.problem.par() == 0 { "No rotation needed." } else { compare_trees(attempt) }
}

// The rest of what's said of it.
pub fn sum_up(work: Work) -> Text {
  attempt = work.attempt()
  if attempt.problem.par() == 0 {
    outlook(work)
  } else {
    "{compare_counts(attempt)} {outlook(work)}"
  }
}

fn compare_trees(attempt: Attempt) -> Text {
  claim (result == "Same tree as the textbook's.")
    == (attempt.position.tree == rebalanced(attempt.problem.changed))

  if attempt.has_textbook_tree() {
    "Same tree as the textbook's."
  } else {
    "Balanced, but the textbook's tree is different. Press t to see it."
  }
}

fn compare_counts(attempt: Attempt) -> Text {
  rotations = attempt.rotations.with_noun("rotation", "rotations")
  "You took {rotations}, and the textbook takes {attempt.problem.par()}."
}

fn outlook(work: Work) -> Text {
  match work {
    :lessons(app) if app.verdict is some(verdict) => "{go_on}\n{look_ahead(verdict, app.case)}"
    :homework(homework) if homework.ending() is some(ending) =>
      "All steps done.\n{describe_ending(ending)}"
    else => go_on
  }
}

fn look_ahead(verdict: Verdict, case: Case) -> Text {
  var text = "That was a {case.title}."
  if verdict.outcome is not :clean { text.add(" You'll see more of those.") }
  if verdict.opened is some(lesson) { text.add(" A new lesson is open: {lesson.title}!") }
  text
}

fn describe_ending(ending: Ending) -> Text {
  match ending {
    :same => "This is the textbook's tree for the whole list."
    :different(step) =>
      "This isn't the textbook's tree for the whole list. First difference: step {step}."
  }
}
