// A student at the real view, for the tests in this folder. A Session runs it with no terminal.
import uuid
import extra/term_ui as ui
import extra/tui { Frame }
import ../app { App }
import ../assignment
import ../attempt { Attempt, Outcome }
import ../desk { Desk }
import ../helpers { learned, read_nodes, written }
import ../homework { Homework }
import ../progress { Progress }
import ../screen { Screen }
import ../syllabus { Case }
import ../tree { Side }
import ../view

pub const same_tree = "Same tree as the textbook's."
pub const different_tree = "Balanced, but the textbook's tree is different. Press t to see it."

pub data Player { screen: Screen, session: ui.Session }

pub table Keystroke | key: Str {
  up                | "↑"
  down              | "↓"
  left              | "←"
  right             | "→"
  rotate_left       | "l"
  rotate_right      | "r"
  undo              | "u"
}

pub fn Player.new(take progress: Progress, seed: u64, size: (Int, Int) = (80, 24)) -> Player {
  Player {
    screen: Screen { desk: Desk.new(:lessons(App.new(progress, seed, uuid.nil))) },
    session: ui.Session.new(size),
  }
}

pub fn Player.with_homework(steps: Str, from: Str? = none, size: (Int, Int) = (80, 24)) -> Player {
  Player {
    screen: Screen { desk: Desk.new(:homework(Homework.new(assignment.parse(from, steps)))) },
    session: ui.Session.new(size),
  }
}

// A student who has just been given one of the largest trees, which has 32 nodes.
pub fn Player.with_largest(size: (Int, Int)) -> Player {
  var seed: u64 = 0
  while App.new(learned(Case.all), seed, uuid.nil).case != :three_repairs { seed += 1 }
  Player.new(learned(Case.all), seed, size)
}

// Makes a chain that runs down through these sides, and goes back up to the root.
pub fn Player.tangle(edit self, sides: [Side]) {
  for side in sides {
    for _ in 0..32 { @screen.desk.run(:act(:rotate(side))) }
    @screen.desk.run(:act(:walk_down(side)))
  }

  for _ in sides { @screen.desk.run(:act(:walk_up)) }
}

pub fn Player.attempt(self) -> read Attempt { @screen.desk.shown() }

pub fn Player.app(self) -> App {
  if @screen.desk.work is :lessons(app) { app } else { panic("this is homework") }
}

pub fn Player.tree(self) -> Text { written(@attempt().position.tree) }

// The exercises that have counted so far, since nothing here saves them.
pub fn Player.counted(self) -> List<(Case, Outcome)> {
  @app().unsaved.map(finished => (finished.case, finished.outcome))
}

pub fn Player.frame(edit self) -> Frame {
  edit screen = @screen
  @session.render((edit provider) => with ui.View = edit provider { view.show(edit screen) })
}

pub fn Player.red_labels(edit self) -> List<Text> {
  read_nodes(@frame()).filter(node => node.is_painted_red).map(node => node.label)
}

// Returns the text on the screen after this long.
pub fn Player.wait(edit self, time: Duration) -> Text {
  @session.advance(time)
  @frame().text()
}

// Returns the text on the screen just after these keys. The arrows are written as they're shown.
pub fn Player.tap(edit self, keys: Str) -> Text {
  @session.send_keys(
    keys.replace("↑", "\x1b[A").replace("↓", "\x1b[B").replace("→", "\x1b[C").replace("←", "\x1b[D")
  )
  @wait(0s)
}

// The same, once the tree has come to rest.
pub fn Player.press(edit self, keys: Str) -> Text {
  var text = @tap(keys)
  while @screen.motion is not :still { text = @wait(1s) }
  text
}

// Asks for a hint, and presses the keys that the screen says to.
pub fn Player.follow_hint(edit self) -> Text {
  screen = @press("h").lines().map(line => line.trim()).join(" ")
  instruction = screen.cut_text("Hint: ").1 else panic("there's no hint")
  var keys = ""
  for word in (instruction.cut_text("Press ").1 else panic("there are no keys")).words() {
    (key, times) = word.cut_text("×")
    keys.add(key.repeat(times?.to_int() else 1))
    if key == "l" or key == "r" { break }
  }

  @press(keys)
}

// The screen's words, whichever rows they were wrapped onto.
pub fn unwrapped(screen: Str) -> Text { screen.words().list().join(" ") }

pub fn list_of(values: [Int]) -> Text { values.map(value => "{value}").join(" ") }
