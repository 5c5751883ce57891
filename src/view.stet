// What the screen shows, and what each key does.
import extra/term_ui as ui
import extra/tui { Frame, Key, Run, Style }
import ./app { App, Command }
import ./coach
import ./drawing { Marks, alarm_style, hint_style }
import ./layout { Room, Spot }
import ./motion { Motion }
import ./pages { Page, pips }
import ./progress { Progress, passes_to_learn }
import ./syllabus { Case, Lesson }

const bold = Style { bold: true }
const muted = Style { dim: true }
const success_style = Style { color: :green, bold: true }

// Advice is two paragraphs, which take three rows of 80 columns.
const advice_cells = 240

const frame_time = 25ms

const commands: List<(Key, Command)> = [
  (:up, :walk_up),
  (:left, :walk_down(:left)),
  (:right, :walk_down(:right)),
  (:down, :walk_to_taller_child),
  (:char('l'), :rotate(:left)),
  (:char('r'), :rotate(:right)),
  (:char('u'), :undo),
  (:char('h'), :hint),
  (:char('s'), :skip),
  (:enter, :next),
  (:char(' '), :next),
]

pub data Screen {
  app: App,
  motion: Motion = :announcing(0s),
  page: Page? = none,
  save_error: Text? = none,
}

// This runs again after every key or timer, so change the state only inside a handler.
pub fn show(edit screen: Screen) {
  for (key, command) in commands {
    if ui.is_pressed(key) { screen.run(command, ui.elapsed()) }
  }

  if ui.is_pressed(:char('?')) { screen.page = :help }
  if ui.is_pressed(:char('p')) { screen.page = :progress }
  if ui.is_pressed(:char('q')) { ui.quit() }

  if screen.motion is not :still and ui.every("frame", frame_time) {
    screen.motion.advance(screen.app.attempt.problem, ui.elapsed())
  }

  app = screen.app
  is_announcing = screen.motion is :announcing(_)
  ui.with_size((columns, rows) => {
    lesson_line(app.progress)
    if screen.save_error is some(reason) {
      ui.label("Progress isn't saved: {reason}", style: alarm_style)
    }

    if is_announcing {
      ui.label(coach.announce_change(app.attempt.problem), style: bold)
    } else {
      task_line(app)
    }

    now = ui.elapsed()
    ui.canvas((edit frame) => draw_board(edit frame, screen, now))
    if is_announcing { ui.label("") } else { cursor_line(app) }

    // A fixed height keeps the tree still while the advice changes.
    advice_rows = min(max(advice_cells.ceil_div(max(columns, 1)), 2), rows / 4)
    ui.column(height: :fixed(advice_rows), () => advice(app))
    key_line(columns)
  })

  if screen.page is some(page) and not pages.show(page, screen.app.progress) { screen.page = none }
}

fn Screen.run(edit self, command: Command, now: Duration) {
  before = copy @app.attempt
  @app.run(command)
  if @app.attempt.problem != before.problem {
    @motion = :announcing(now)
  } else if @app.attempt.position.tree != before.position.tree {
    @motion = :sliding(before.position, now)
  } else {
    @motion.end_announcement(before.problem, now)
  }
}

fn lesson_line(progress: Progress) {
  lesson = progress.lesson()
  cases = Case.all.filter(case => case.lesson == lesson)
  passes = cases.sum(case => progress.standing(case).passes)
  title = "Lesson {Int(lesson) + 1} of {Lesson.all.size}: {lesson.title}"
  learned = pips(passes, cases.size * passes_to_learn)
  ui.row(style: Style { reverse: true }, () => ui.label(" {title}  {learned}"))
}

fn task_line(app: App) {
  reds = app.attempt.position.tree.red_count()
  state = if reds == 0 {
    Run { text: "Balanced!", style: success_style }
  } else {
    Run { text: "{reds.with_noun("node is", "nodes are")} red.", style: alarm_style }
  }

  ui.styled_text(
    [Run { text: "{coach.describe_change(app.attempt.problem)} " }, state],
    wraps: false,
  )
}

// The last row says what's out of view.
fn draw_board(edit frame: Frame, screen: Screen, now: Duration) {
  room = Room {
    columns: frame.columns,
    rows: max(frame.rows - 1, 1),
    usual_height: screen.app.attempt.problem.changed.height(),
  }

  (spots, marks) = (screen.spots(room, now), screen.marks())

  var board = Frame.new((room.columns, room.rows))
  drawing.draw_tree(edit board, spots, marks)
  frame.put_frame(0, 0, board)
  frame.put(0, room.rows, drawing.describe_hidden(spots, marks, room.columns, room.rows), bold)
}

fn Screen.spots(self, room: Room, now: Duration) -> List<Spot> {
  attempt = @app.attempt
  match @motion {
    :still => layout.arrange(attempt.position, room)
    :announcing(_) => layout.arrange(motion.before_change(attempt.problem), room)
    :sliding(from, since) => motion.slide(from, attempt.position, room, now - since)
  }
}

fn Screen.marks(self) -> Marks {
  attempt = @app.attempt
  if @motion is :announcing(_) {
    :delete(value) = attempt.problem.change else return Marks {}
    return Marks { leaving: value }
  }

  var marks = Marks { selected: attempt.position.selected().value() }
  if attempt.hint() is some(hint) {
    marks.hinted = attempt.position.tree.at(hint.move.route).value()
  }

  marks
}

fn cursor_line(app: App) {
  selected = app.attempt.position.selected()
  if app.refusal is some(refusal) {
    ui.label(coach.describe_refusal(refusal, selected), style: Style {
      color: :magenta,
      bold: true,
    })
  } else {
    ui.label(coach.describe_node(selected), style: Style { color: :cyan })
  }
}

fn advice(app: App) {
  attempt = app.attempt
  if attempt.hint() is some(hint) {
    instruction = coach.instruct(hint, attempt.position)
    two_paragraphs(instruction, hint_style, coach.explain(hint, attempt.position.tree))
  } else if attempt.is_solved() and app.verdict is some(verdict) {
    outlook = coach.look_ahead(verdict, app.case)
    two_paragraphs(coach.sum_up(attempt), success_style, outlook)
  } else {
    ui.text(coach.tip(app.progress.lesson()))
  }
}

// They're one element, which is cut from the end if it's short of rows. Two would each be cut, and
// the first is the one that says what to press.
fn two_paragraphs(first: Str, style: Style, second: Str) {
  ui.styled_text([Run { text: "{first}\n", style }, Run { text: second }])
}

fn key_line(columns: Int) {
  keys = "←→↓↑ walk  l/r rotate  u undo  h hint  s skip  p progress  ? help  q quit"
  ui.label(if tui.display_width(keys) <= columns { keys } else { "? help  q quit" }, style: muted)
}
