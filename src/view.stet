// Lays the screen out, from the title to the line of keys.
import extra/term_ui as ui
import extra/tui { Run, Style }
import ./board
import ./coach
import ./desk { Desk, Work }
import ./drawing { alarm_style, hint_style }
import ./keys
import ./pages
import ./screen { Screen }

const bold = Style { bold: true }
const muted = Style { dim: true }
const success_style = Style { color: :green, bold: true }
const textbook_style = Style { color: :blue, bold: true }

// Advice takes three rows of 80 columns, and can be three paragraphs in any width.
const advice_cells = 240
const advice_paragraphs = 3

// With fewer rows, a warning takes the title's place, so that the board keeps one row for the
// cursor and one to count what's out of view.
const rows_for_title_and_warning = 9

const frame_time = 25ms

// This runs again after every key or timer, so change the state only inside a handler.
pub fn show(edit screen: Screen) {
  keys.handle(edit screen)
  if screen.motion is not :still and ui.every("frame", frame_time) {
    screen.motion.advance(screen.desk.shown().problem, ui.elapsed())
  }

  desk = screen.desk
  is_announcing = screen.motion is :announcing(_)
  ui.with_size((columns, rows) => {
    if screen.save_error is none or rows >= rows_for_title_and_warning { title_line(desk.work) }
    if screen.save_error is some(reason) {
      ui.label(coach.warn_unsaved(reason), style: alarm_style)
    }

    if is_announcing {
      ui.label(coach.announce_change(desk.shown().problem), style: bold)
    } else {
      task_line(desk)
    }

    now = ui.elapsed()
    ui.canvas((edit frame) => board.draw(edit frame, screen, now))
    if is_announcing { ui.label("") } else { cursor_line(desk, columns) }
    advice_area(screen, columns, rows)
    ui.label(coach.list_keys(desk, columns), style: muted)
  })

  if screen.page is some(page) and not pages.show(page, screen.desk.work) { screen.page = none }
}

fn title_line(work: Work) {
  ui.row(style: Style { reverse: true }, () => ui.label(" {coach.title(work)}"))
}

fn task_line(desk: Desk) {
  reds = desk.shown().position.tree.red_count()
  state = if desk.textbook is not none {
    Run { text: coach.textbook_heading, style: textbook_style }
  } else if reds == 0 {
    Run { text: coach.balanced, style: success_style }
  } else {
    Run { text: coach.count_reds(reds), style: alarm_style }
  }

  ui.styled_text(
    [Run { text: "{coach.describe_change(desk.shown().problem)} " }, state],
    wraps: false,
  )
}

fn cursor_line(desk: Desk, columns: Int) {
  selected = desk.shown().position.selected()
  if selected is :empty {
    // The board says that the tree is empty, which is also why no key acts on it.
    ui.label("")
  } else if desk.refusal is some(refusal) {
    ui.label(coach.describe_refusal(refusal, selected, desk.work), style: Style {
      color: :magenta,
      bold: true,
    })
  } else {
    ui.label(coach.describe_node(selected, columns), style: Style { color: :cyan })
  }
}

fn advice_area(screen: Screen, columns: Int, rows: Int) {
  (runs, width) = (advice(screen), max(columns, 1))

  // A fixed height keeps the tree still while the advice changes. Only what's said of a finished
  // repair can take more, as it may when a lesson opens.
  var height = max(advice_cells.ceil_div(width), advice_paragraphs)
  if screen.desk.shown().is_solved() { height = max(height, tui.wrap(runs, width).size) }

  // The paragraphs are one element, which is cut from the end if it's short of rows. Several would
  // each be cut, and the first is the one that says what to press.
  ui.column(height: :fixed(min(height, rows / 4)), () => ui.styled_text(runs))
}

fn advice(screen: Screen) -> List<Run> {
  attempt = screen.desk.shown()
  if screen.desk.textbook is not none { return [Run { text: coach.list_rotations(attempt) }] }
  if attempt.hint() is some(hint) {
    instruction = coach.instruct(hint, attempt.position)
    return headed(instruction, hint_style, coach.explain(hint, attempt.position.tree))
  }

  match screen.desk.work {
    // The tree on the screen is still the one from before the step.
    :homework(_) if screen.motion is :announcing(_) => []
    _ if attempt.is_solved() =>
      headed(coach.judge(attempt), success_style, coach.sum_up(screen.desk.work))
    else => [Run { text: coach.tip(screen.desk.work) }]
  }
}

fn headed(heading: Str, style: Style, rest: Str) -> List<Run> {
  [Run { text: "{heading}\n", style }, Run { text: rest }]
}
