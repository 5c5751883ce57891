// Plays the built program, PROGRAM, on a terminal of its own. It tangles one of the largest trees,
// follows the hints out of it, and checks that the result was saved. Then it works the longest
// homework, which ends with 400 nodes.
import exec
import io
import net
import settings
import tasks
import extra/tui

// With every earlier case learned and the last one in trouble, most exercises are the largest kind.
const progress = `
  {"cases": [
    ["left_left", {"passes": 2}], ["right_right", {"passes": 2}],
    ["left_right", {"passes": 2}], ["right_left", {"passes": 2}],
    ["delete_line", {"passes": 2}], ["delete_level", {"passes": 2}],
    ["delete_zigzag", {"passes": 2}], ["two_repairs", {"passes": 2}],
    ["three_repairs", {"trouble": 2}]
  ]}
  `

// Plays the program's output on `screen`, which is a terminal emulator, until its text is ready.
fn wait_until(terminal: net.Conn, edit screen: tui.Pane, is_ready: fn(Str) -> Bool) -> Text {
  while not is_ready(screen.frame(0).text()) {
    output = tasks.limit_waits(10s, () => terminal.next()) catch _ { none }
    _ = screen.push(output else panic("it stopped at {screen.frame(0).text()}"))
  }

  screen.frame(0).text()
}

// The bytes for the keys that the hint on this screen names, once all of it has been drawn.
fn hinted_keys(screen: Str) -> Text? {
  line = try screen.lines().first_where(line => line.starts_with("Hint: "))
  var keys = ""
  for word in (try line.cut_text("Press ").1).words() {
    (key, times) = word.cut_text("×")
    keys.add(key.repeat(times?.to_int() else 1))
  }

  if not (keys.ends_with("l") or keys.ends_with("r")) { return none }
  keys.replace("↑", "\x1b[A").replace("→", "\x1b[C").replace("←", "\x1b[D")
}

// Skips exercises until one is taller than any but the largest kind can be.
fn find_largest(terminal: net.Conn, edit screen: tui.Pane) {
  loop {
    shown =
      wait_until(terminal, edit screen, text => text.contains(" red.") and text.contains("On "))
    if shown.contains("height 6") { return }
    terminal.add("s".bytes)
    _ = wait_until(
      terminal,
      edit screen,
      text => not text.contains(" red.") and not text.contains("On "),
    )
  }
}

fn follow_hints(terminal: net.Conn, edit screen: tui.Pane) {
  loop {
    terminal.add("h".bytes)
    shown = wait_until(terminal, edit screen, text => {
      hinted_keys(text) is not none or text.contains("Balanced!")
    })

    terminal.add((hinted_keys(shown) else return).bytes)
    _ = wait_until(terminal, edit screen, text => not text.contains("Hint: "))
  }
}

fn start(command: exec.Command) -> exec.Child {
  options = exec.Start {
    input: :terminal,
    output: :terminal,
    rows: 24,
    columns: 80,
    settings: [exec.EnvVar { name: "XDG_STATE_HOME", value: "." }],
    input_permit: exec.any_input(),
  }

  :started(child) = exec.start(command, options) else panic("it didn't start")
  child
}

fn quit(child: exec.Child, terminal: net.Conn) {
  terminal.add("q".bytes)

  // Read to the end, since it can't end while the terminal's buffer is full.
  while tasks.limit_waits(10s, () => terminal.next()) is not none {}
  if not exec.wait_for_end(child) is :exited(0) { panic("it didn't end cleanly") }
}

fn play_lesson() {
  program = settings.program("PROGRAM") else panic("PROGRAM isn't set")
  child = start(program)
  terminal = Exec.stream(child, :input) else panic("it has no terminal")
  var screen = tui.Pane.new(80, 24, 0)
  find_largest(terminal, edit screen)

  // This makes a chain of all 32 nodes, and walks to the end of it, where the last → is refused.
  terminal.add(("r".repeat(32) + "\x1b[C").repeat(32).bytes)
  _ = wait_until(terminal, edit screen, text => {
    text.contains("30 nodes are red.") and text.contains("has no right child")
  })

  follow_hints(terminal, edit screen)
  quit(child, terminal)
}

// The values from `low` up to `high`, in an order that makes a balanced tree with no rotations.
fn middle_first(low: Int, high: Int) -> Text {
  if low == high { return "" }
  middle = (low + high) / 2
  "{middle} {middle_first(low, middle)}{middle_first(middle + 1, high)}"
}

fn play_homework() {
  program = Env.get("PROGRAM") else panic("PROGRAM isn't set")
  (from, steps) = (middle_first(600, 800), List.filled_by(200, at => "{800 + at}").join(" "))
  child = start("{program} --from={exec.any_argument(from)} --steps={exec.any_argument(steps)}")
  terminal = Exec.stream(child, :input) else panic("it has no terminal")
  var screen = tui.Pane.new(80, 24, 0)
  _ = wait_until(terminal, edit screen, text => text.contains("Step 1 of 200"))
  terminal.add("s\r".repeat(199).bytes)
  _ = wait_until(terminal, edit screen, text => text.contains("Inserted 999."))

  terminal.add("rrrrr".bytes)
  follow_hints(terminal, edit screen)
  _ = wait_until(terminal, edit screen, text => text.contains("All steps done."))
  terminal.add("s".bytes)
  _ = wait_until(terminal, edit screen, text => {
    text.contains("This is the textbook's tree") and text.contains("You took 1 rotation,")
  })

  quit(child, terminal)
}

fn main() {
  io.make_folders("rotations")
  io.save("rotations/progress.json", progress)

  play_lesson()
  saved = io.read_text("rotations/progress.json")
  if not saved.contains(`["three_repairs",{"passes":0,"trouble":4}]`) { panic("it saved {saved}") }

  play_homework()
  if io.read_text("rotations/progress.json") != saved { panic("homework changed the progress") }
}
