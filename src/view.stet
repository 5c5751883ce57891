// What the screen shows, and what each key does.
import extra/term_ui as ui
import extra/tui { Frame, Key, Run, Style }
import ./app { App }
import ./attempt { Attempt }
import ./coach
import ./commands { Command }
import ./desk { Desk, Work }
import ./drawing { Marks, alarm_style, hint_style }
import ./homework { Homework }
import ./layout { Room, Spot }
import ./motion { Motion }
import ./pages { Page, pips }
import ./progress { Progress, passes_to_learn }
import ./syllabus { Case, Lesson }

const bold = Style { bold: true }
const muted = Style { dim: true }
const success_style = Style { color: :green, bold: true }
const textbook_style = Style { color: :blue, bold: true }

// Advice takes three rows of 80 columns, and can be three paragraphs in any width.
const advice_cells = 240
const advice_paragraphs = 3

// With fewer rows, a warning takes the title's place, so that the board keeps one row for the
// cursor and one to count what's out of view.
const rows_for_title_and_warning = 9

const go_on = "Press Enter to go on."

const frame_time = 25ms

const bindings: List<(Key, Command)> = [
  (:up, :act(:walk_up)),
  (:left, :act(:walk_down(:left))),
  (:right, :act(:walk_down(:right))),
  (:down, :act(:walk_to_taller_child)),
  (:char('l'), :act(:rotate(:left))),
  (:char('r'), :act(:rotate(:right))),
  (:char('u'), :act(:undo)),
  (:char('h'), :act(:hint)),
  (:char('s'), :skip),
  (:enter, :next),
  (:char(' '), :next),
]

pub data Screen {
  desk: Desk,
  motion: Motion = :announcing(0s),
  page: Page? = none,
  save_error: Text? = none,
}

// This runs again after every key or timer, so change the state only inside a handler.
pub fn show(edit screen: Screen) {
  for (key, command) in bindings {
    if ui.is_pressed(key) { screen.run(command, ui.elapsed()) }
  }

  is_looking = screen.desk.textbook is not none
  if ui.is_pressed(:char('t')) or (is_looking and ui.is_pressed(:escape)) {
    screen.toggle_textbook(ui.elapsed())
  }

  if not is_looking and ui.is_pressed(:char('?')) { screen.page = :help }
  if not is_looking and screen.desk.work is :lessons(_) and ui.is_pressed(:char('p')) {
    screen.page = :progress
  }

  if ui.is_pressed(:char('q')) { ui.quit() }

  if screen.motion is not :still and ui.every("frame", frame_time) {
    screen.motion.advance(screen.desk.shown().problem, ui.elapsed())
  }

  desk = screen.desk
  is_announcing = screen.motion is :announcing(_)
  ui.with_size((columns, rows) => {
    if screen.save_error is none or rows >= rows_for_title_and_warning { title_line(desk.work) }
    if screen.save_error is some(reason) {
      ui.label("Progress isn't saved: {reason}", style: alarm_style)
    }

    if is_announcing {
      ui.label(coach.announce_change(desk.shown().problem), style: bold)
    } else {
      task_line(desk)
    }

    now = ui.elapsed()
    ui.canvas((edit frame) => draw_board(edit frame, screen, now))
    if is_announcing { ui.label("") } else { cursor_line(desk, columns) }
    advice_area(screen, columns, rows)
    key_line(desk, columns)
  })

  if screen.page is some(page) and not pages.show(page, screen.desk.work) { screen.page = none }
}

// Every exercise that counts joins the unsaved ones, so this rises with each skip.
spec fn unsaved_skips(work: Work) -> Int {
  :lessons(app) = work else return 0
  app.unsaved.count(finished => finished.outcome is :skipped)
}

fn Screen.run(edit self, command: Command, now: Duration) {
  // A new problem starts with a pause, and no command counts a skip until that's over.
  claim if @desk.shown().problem != (old @desk).shown().problem { @motion == :announcing(now) }
  claim if old @motion is :announcing(_) {
    unsaved_skips(@desk.work) == unsaved_skips(old @desk.work)
  }

  // Nothing else is held back.
  claim if command is not :skip
      or old @motion is not :announcing(_)
      or old @desk.work is :homework(_) {
    Desk.run(_, command) called
  }

  // A repeated or held s would otherwise count fumbles for exercises that were never seen.
  if command is :skip and @motion is :announcing(_) and @desk.work is :lessons(_) { return }

  (problem, position) = (copy @desk.shown().problem, copy @desk.shown().position)
  @desk.run(command)
  if @desk.shown().problem != problem {
    @motion = :announcing(now)
  } else if @desk.shown().position.tree != position.tree {
    @motion = :sliding(position, now)
  } else {
    @motion.end_announcement(problem, now)
  }
}

// One tree replaces the other at once, since a slide would look like a change to the student's.
fn Screen.toggle_textbook(edit self, now: Duration) {
  @desk.toggle_textbook()
  if @desk.refusal is none {
    @motion = :still
  } else {
    @motion.end_announcement(@desk.shown().problem, now)
  }
}

fn title_line(work: Work) {
  title = match work {
    :lessons(app) => lesson_title(app.progress)
    :homework(homework) => "Step {homework.step} of {homework.assignment.steps.size}"
  }

  ui.row(style: Style { reverse: true }, () => ui.label(" {title}"))
}

fn lesson_title(progress: Progress) -> Text {
  lesson = progress.lesson()
  cases = Case.all.filter(case => case.lesson == lesson)
  passes = cases.sum(case => progress.standing(case).passes)
  learned = pips(passes, cases.size * passes_to_learn)
  "Lesson {Int(lesson) + 1} of {Lesson.all.size}: {lesson.title}  {learned}"
}

fn task_line(desk: Desk) {
  reds = desk.shown().position.tree.red_count()
  state = if desk.textbook is not none {
    Run { text: "The textbook's tree:", style: textbook_style }
  } else if reds == 0 {
    Run { text: "Balanced!", style: success_style }
  } else {
    Run { text: "{reds.with_noun("node is", "nodes are")} red.", style: alarm_style }
  }

  ui.styled_text(
    [Run { text: "{coach.describe_change(desk.shown().problem)} " }, state],
    wraps: false,
  )
}

// The last row says what's out of view.
fn draw_board(edit frame: Frame, screen: Screen, now: Duration) {
  room = Room {
    columns: frame.columns,
    rows: max(frame.rows - 1, 1),
    usual_height: screen.desk.shown().problem.changed.height(),
  }

  (spots, marks) = (screen.spots(room, now), screen.marks())

  var board = Frame.new((room.columns, room.rows))
  drawing.draw_tree(edit board, spots, marks)
  frame.put_frame(0, 0, board)
  frame.put(0, room.rows, drawing.describe_hidden(spots, marks, room.columns, room.rows), bold)
}

fn Screen.spots(self, room: Room, now: Duration) -> List<Spot> {
  attempt = @desk.shown()
  match @motion {
    :still => layout.arrange(attempt.position, room)
    :announcing(_) => layout.arrange(motion.before_change(attempt.problem), room)
    :sliding(from, since) => motion.slide(from, attempt.position, room, now - since)
  }
}

fn Screen.marks(self) -> Marks {
  attempt = @desk.shown()
  if @motion is :announcing(_) {
    :delete(value) = attempt.problem.change else return Marks {}
    return Marks { leaving: value }
  }

  var marks = Marks { selected: attempt.position.selected().value() }
  if attempt.hint() is some(hint) {
    marks.hinted = attempt.position.tree.at(hint.move.route).value()
  }

  marks
}

fn cursor_line(desk: Desk, columns: Int) {
  selected = desk.shown().position.selected()
  if selected is :empty {
    // The board says that the tree is empty, which is also why no key acts on it.
    ui.label("")
  } else if desk.refusal is some(refusal) {
    ui.label(coach.describe_refusal(refusal, selected, desk.work), style: Style {
      color: :magenta,
      bold: true,
    })
  } else {
    ui.label(coach.describe_node(selected, columns), style: Style { color: :cyan })
  }
}

fn advice_area(screen: Screen, columns: Int, rows: Int) {
  (runs, width) = (advice(screen), max(columns, 1))

  // A fixed height keeps the tree still while the advice changes. Only what's said of a finished
  // repair can take more, as it may when a lesson opens.
  var height = max(advice_cells.ceil_div(width), advice_paragraphs)
  if screen.desk.shown().is_solved() { height = max(height, tui.wrap(runs, width).size) }

  // The paragraphs are one element, which is cut from the end if it's short of rows. Several would
  // each be cut, and the first is the one that says what to press.
  ui.column(height: :fixed(min(height, rows / 4)), () => ui.styled_text(runs))
}

fn advice(screen: Screen) -> List<Run> {
  attempt = screen.desk.shown()
  if screen.desk.textbook is not none { return [Run { text: coach.list_rotations(attempt) }] }
  if attempt.hint() is some(hint) {
    instruction = coach.instruct(hint, attempt.position)
    return headed(instruction, hint_style, coach.explain(hint, attempt.position.tree))
  }

  match screen.desk.work {
    :lessons(app) if attempt.is_solved() and app.verdict is some(verdict) =>
      summary(attempt, "{go_on}\n{coach.look_ahead(verdict, app.case)}")
    // The tree on the screen is still the one from before the step.
    :homework(_) if screen.motion is :announcing(_) => []
    :homework(homework) if attempt.is_solved() => homework_summary(homework)
    else => [Run { text: coach.tip(screen.desk.work) }]
  }
}

fn homework_summary(homework: Homework) -> List<Run> {
  ending = homework.ending() else return summary(homework.attempt, go_on)
  summary(homework.attempt, "All steps done.\n{coach.describe_ending(ending)}")
}

// What's said of a balanced tree.
fn summary(attempt: Attempt, outlook: Str) -> List<Run> {
  if attempt.problem.par() == 0 { return headed("No rotation needed.", success_style, outlook) }
  headed(coach.compare_trees(attempt), success_style, "{coach.compare_counts(attempt)} {outlook}")
}

fn headed(heading: Str, style: Style, rest: Str) -> List<Run> {
  [Run { text: "{heading}\n", style }, Run { text: rest }]
}

fn key_line(desk: Desk, columns: Int) {
  // Only one of these two can act at a time, and there's no room for both.
  aid = if desk.shown().is_solved() { "t textbook" } else { "h hint" }
  others = if desk.work is :lessons(_) { "s skip  p progress" } else { "s solve" }
  (keys, fewer) = if desk.textbook is not none {
    ("←→↓↑ walk  t or Esc back to your tree  q quit", "t back  q quit")
  } else {
    ("←→↓↑ walk  l/r rotate  u undo  {aid}  {others}  ? help  q quit", "? help  q quit")
  }

  ui.label(if tui.display_width(keys) <= columns { keys } else { fewer }, style: muted)
}
