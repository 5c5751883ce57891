// The two pages that open over the tree: how to play, and how the student is doing.
import extra/term_ui as ui
import extra/tui { Style }
import ./coach { pips }
import ./desk { Work }
import ./progress { Progress, passes_to_learn }
import ./syllabus { Case }

pub table Page | key: Char | title: Str {
  help         | '?'       | "How to play"
  progress     | 'p'       | "Progress"
}

const wheel_lines = 3

const rules = "The number under a node is its height. A node is red, with a !, if its two sides "
  + "differ in height by more than one. Rotate until none is red. Any rotations that get there "
  + "will do."

// These lines aren't wrapped, so they're kept short.
const diagram_and_keys = """

      (y)     r at y    (x)
    ╭──┴──╮    ───>   ╭──┴──╮
   (x)    C    <───   A    (y)
  ╭─┴─╮       l at x      ╭─┴─╮
  A   B                   B   C

  ← →  go to the left or right child
  ↓ ↑  go to the taller child, or up
  l r  rotate left or right
  u    undo a rotation
  h    show a hint
  t    show the textbook's tree, once yours is balanced
  """

const lesson_help = """
  s    skip this tree
  p    show your progress

  To work your own homework, start with --steps "30 10 20 d30".
  """

const homework_help = """
  s    solve this step with the textbook's rotations, in place of yours

  Once the tree is balanced, Enter or Space makes the next of your steps.
  Homework doesn't count toward the lessons, and isn't saved.
  """

// Offers the pages that this kind of work has, and shows the one that's open, if any.
pub fn offer(edit open: Page?, work: Work) {
  match work {
    :lessons(app) => {
      offer_page(edit open, :help, Page.all, () => how_to_play(lesson_help))
      offer_page(edit open, :progress, Page.all, () => report(app.progress))
    }
    :homework(_) => offer_page(edit open, :help, [:help], () => how_to_play(homework_help))
  }
}

// The page's own key opens it, and the key of any page that's on offer closes it.
fn offer_page(edit open: Page?, page: Page, on_offer: [Page], lines: fn()) {
  if ui.is_pressed(:char(page.key)) { open = page }
  if open != page { return }

  ui.dialog(page.name, page.title, width: :fixed(76), () => {
    scrolling(() => {
      lines()
      ui.label("")
      ui.text("Esc closes this.", style: Style { dim: true })
    })

    for key in [tui.Key.escape, :enter, :char(' '), :char('q')] {
      if ui.is_pressed(key) { open = none }
    }

    for other in on_offer {
      if ui.is_pressed(:char(other.key)) { open = none }
    }
  })
}

// A dialog scrolls by itself, but not by the arrows, so its lines go in a column that does.
fn scrolling(lines: fn()) {
  name = "lines"
  ui.scroll(name, takes_focus: false, height: :fit, lines)
  ui.on_event(event => {
    match event {
      :key(:down, :plain) => ui.scroll_by(name, 1)
      :key(:up, :plain) => ui.scroll_by(name, -1)
      // The column takes the wheel that's over it. This is for the dialog's border.
      :mouse(mouse) if mouse.act is :scroll_down => ui.scroll_by(name, wheel_lines)
      :mouse(mouse) if mouse.act is :scroll_up => ui.scroll_by(name, -wheel_lines)
      else => return false
    }

    true
  })
}

fn how_to_play(last_lines: Str) {
  ui.text(rules)
  for line in diagram_and_keys.lines() + last_lines.lines() { ui.label(line) }
}

fn report(progress: Progress) {
  ui.label("Lesson  Case                      Learned  Chance of coming next", style: Style {
    bold: true,
  })

  for case in Case.all {
    standing = progress.standing(case)
    is_open = progress.is_open(case.lesson)
    chance = if is_open { describe_chance(progress, case) } else { "not open yet" }
    learned = pips(standing.passes, passes_to_learn)
    style = Style { dim: not is_open, color: if standing.trouble > 0 { :yellow } else { :usual } }
    ui.label(
      "{Int(case.lesson) + 1}       {case.title.pad_end(26)}{learned}       {chance}",
      style: style,
    )
  }

  ui.label("")
  ui.text(
    "Solve each case twice with no hint to open the next lesson. A hint, a skip or extra "
      + "rotations bring a case around more often."
  )
}

fn describe_chance(progress: Progress, case: Case) -> Text {
  percent = 100.0 * F64(progress.weight(case)) / F64(progress.total_weight())
  note = if progress.standing(case).trouble > 0 { "  needs practice" } else { "" }
  "{percent.to_fixed(0).pad_start(3)}%{note}"
}
