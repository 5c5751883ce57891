// What each key does. The keys that open, scroll and close a page are in pages.
import extra/term_ui as ui
import extra/tui { Key }
import ./commands { Command }
import ./screen { Screen }

const bindings: List<(Key, Command)> = [
  (:up, :act(:walk_up)),
  (:left, :act(:walk_down(:left))),
  (:right, :act(:walk_down(:right))),
  (:down, :act(:walk_to_taller_child)),
  (:char('l'), :act(:rotate(:left))),
  (:char('r'), :act(:rotate(:right))),
  (:char('u'), :act(:undo)),
  (:char('h'), :act(:hint)),
  (:char('s'), :skip),
  (:enter, :next),
  (:char(' '), :next),
]

pub fn handle(edit screen: Screen) {
  for (key, command) in bindings {
    if ui.is_pressed(key) { screen.run(command, ui.elapsed()) }
  }

  is_looking = screen.desk.textbook is not none
  if ui.is_pressed(:char('t')) or (is_looking and ui.is_pressed(:escape)) {
    screen.toggle_textbook(ui.elapsed())
  }

  if ui.is_pressed(:char('q')) { ui.quit() }
}
