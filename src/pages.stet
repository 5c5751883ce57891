// The two pages that open over the tree: how to play, and how the student is doing.
import extra/term_ui as ui
import extra/tui { Style }
import ./progress { Progress, passes_to_learn }
import ./syllabus { Case }

pub type Page = help | progress

const rules = "The number under a node is its height. A node is red, with a !, if its two sides "
  + "differ in height by more than one. Rotate until none is red. Any rotations that get there "
  + "will do."

// These lines aren't wrapped, so they're kept short.
const diagram_and_keys = """

      (y)     r at y    (x)
    ╭──┴──╮    ───>   ╭──┴──╮
   (x)    C    <───   A    (y)
  ╭─┴─╮       l at x      ╭─┴─╮
  A   B                   B   C

  ← →  go to the left or right child
  ↓ ↑  go to the taller child, or up
  l r  rotate left or right
  u    undo a rotation
  h    show a hint
  s    skip this tree
  t    show the textbook's tree, once yours is balanced
  p    show your progress
  """

// Returns false once the student closes it.
pub fn show(page: Page, progress: Progress) -> Bool {
  var is_open = true
  title = if page is :help { "How to play" } else { "Progress" }
  ui.dialog(page.name, title, width: :fixed(76), () => {
    match page {
      :help => how_to_play()
      :progress => report(progress)
    }

    ui.label("")
    ui.label("Esc closes this.", style: Style { dim: true })
    for key in [tui.Key.escape, :enter, :char(' '), :char('?'), :char('p'), :char('q')] {
      if ui.is_pressed(key) { is_open = false }
    }
  })

  is_open
}

fn how_to_play() {
  ui.text(rules)
  for line in diagram_and_keys.lines() { ui.label(line) }
}

pub fn pips(done: Int, total: Int) -> Text { "●".repeat(done) + "○".repeat(total - done) }

fn report(progress: Progress) {
  ui.label("Lesson  Case                      Learned  Chance of coming next", style: Style {
    bold: true,
  })

  for case in Case.all {
    standing = progress.standing(case)
    is_open = progress.is_open(case.lesson)
    chance = if is_open { describe_chance(progress, case) } else { "not open yet" }
    learned = pips(standing.passes, passes_to_learn)
    style = Style { dim: not is_open, color: if standing.trouble > 0 { :yellow } else { :usual } }
    ui.label(
      "{Int(case.lesson) + 1}       {case.title.pad_end(26)}{learned}       {chance}",
      style: style,
    )
  }

  ui.label("")
  ui.text(
    "Solve each case twice with no hint to open the next lesson. A hint, a skip or extra "
      + "rotations bring a case around more often."
  )
}

fn describe_chance(progress: Progress, case: Case) -> Text {
  percent = 100.0 * F64(progress.weight(case)) / F64(progress.total_weight())
  note = if progress.standing(case).trouble > 0 { "  needs practice" } else { "" }
  "{percent.to_fixed(0).pad_start(3)}%{note}"
}
