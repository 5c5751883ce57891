// Lays the screen out, from the title to the line of keys.
import extra/term_ui as ui
import extra/tui { Run, Style }
import ./advice { advice_for }
import ./board
import ./coach
import ./desk { Desk, Work }
import ./drawing { alarm_style, success_style }
import ./keys
import ./pages
import ./screen { Screen, Stage }

const bold = Style { bold: true }
const muted = Style { dim: true }
const textbook_style = Style { color: :blue, bold: true }

// Advice takes three rows of 80 columns, and can be three paragraphs in any width.
const advice_cells = 240
const advice_paragraphs = 3

// Advice gets at most one row in four, so that most of a short window goes to the tree. In 8 rows,
// that and the four single lines leave the board the two that it needs.
const rows_per_advice_row = 4

// With fewer rows, a warning takes the title's place, so that the board keeps one row for the
// cursor and one to count what's out of view.
const rows_for_title_and_warning = 9

const frame_time = 25ms

// This runs again after every key or timer, so change the state only inside a handler.
pub fn show(edit screen: Screen) {
  keys.handle(edit screen)
  if screen.motion is not :still and ui.every("frame", frame_time) {
    screen.motion.advance(screen.desk.shown().problem, ui.elapsed())
  }

  desk = screen.desk
  stage = screen.stage()
  ui.with_size((columns, rows) => {
    if screen.save_error is none or rows >= rows_for_title_and_warning { title_line(desk.work) }
    if screen.save_error is some(reason) {
      ui.label(coach.warn_unsaved(reason), style: alarm_style)
    }

    task_line(desk, stage)
    now = ui.elapsed()
    ui.canvas((edit frame) => board.draw(edit frame, screen, now))
    if stage is :announcing { ui.label("") } else { cursor_line(desk, columns) }
    advice_area(desk, stage, columns, rows)
    ui.label(coach.list_keys(desk, columns), style: muted)
  })

  if stage is not :textbook { pages.offer(edit screen.page, desk.work) }
}

fn title_line(work: Work) {
  ui.row(style: Style { reverse: true }, () => ui.label(" {coach.title(work)}"))
}

fn task_line(desk: Desk, stage: Stage) {
  attempt = desk.shown()
  state = match stage {
    :announcing => return ui.label(coach.announce_change(attempt.problem), style: bold)
    :repairing => Run { text: coach.count_reds(attempt.position.tree), style: alarm_style }
    :balanced => Run { text: coach.balanced, style: success_style }
    :textbook => Run { text: coach.textbook_heading, style: textbook_style }
  }

  ui.styled_text([Run { text: "{coach.describe_change(attempt.problem)} " }, state], wraps: false)
}

fn cursor_line(desk: Desk, columns: Int) {
  selected = desk.shown().position.selected()
  if selected is :empty {
    // The board says that the tree is empty, which is also why no key acts on it.
    ui.label("")
  } else if desk.refusal is some(refusal) {
    ui.label(coach.describe_refusal(refusal, selected, desk.work), style: Style {
      color: :magenta,
      bold: true,
    })
  } else {
    ui.label(coach.describe_node(selected, columns), style: Style { color: :cyan })
  }
}

fn advice_area(desk: Desk, stage: Stage, columns: Int, rows: Int) {
  (runs, width) = (advice_for(desk, stage), max(columns, 1))

  // A fixed height keeps the tree still while the advice changes. Only what's said of a finished
  // repair can take more, as it may when a lesson opens.
  var height = max(advice_cells.ceil_div(width), advice_paragraphs)
  if stage is :balanced | :textbook { height = max(height, tui.wrap(runs, width).size) }

  // The paragraphs are one element, which is cut from the end if it's short of rows. Several would
  // each be cut, and the first is the one that says what to press.
  ui.column(height: :fixed(min(height, rows / rows_per_advice_row)), () => ui.styled_text(runs))
}
