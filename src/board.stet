// The part of the screen that has the tree, as it is at one moment.
import extra/tui { Frame, Style }
import ./drawing { Marks }
import ./layout { Room, Spot }
import ./motion
import ./screen { Screen }

const hidden_style = Style { bold: true }

// The last row says what's out of view.
pub fn draw(edit frame: Frame, screen: Screen, now: Duration) {
  room = Room {
    columns: frame.columns,
    rows: max(frame.rows - 1, 1),
    usual_height: screen.desk.shown().problem.changed.height(),
  }

  (spots, marks) = (spots_on(screen, room, now), marks_on(screen))

  var board = Frame.new((room.columns, room.rows))
  drawing.draw_tree(edit board, spots, marks)
  frame.put_frame(0, 0, board)
  frame.put(
    0,
    room.rows,
    drawing.describe_hidden(spots, marks, room.columns, room.rows),
    hidden_style,
  )
}

fn spots_on(screen: Screen, room: Room, now: Duration) -> List<Spot> {
  attempt = screen.desk.shown()
  match screen.motion {
    :still => layout.arrange(attempt.position, room)
    :announcing(_) => layout.arrange(motion.before_change(attempt.problem), room)
    :sliding(from, since) => motion.slide(from, attempt.position, room, now - since)
  }
}

fn marks_on(screen: Screen) -> Marks {
  attempt = screen.desk.shown()
  if screen.motion is :announcing(_) {
    :delete(value) = attempt.problem.change else return Marks {}
    return Marks { leaving: value }
  }

  var marks = Marks { selected: attempt.position.selected().value() }
  if attempt.hint() is some(hint) {
    marks.hinted = attempt.position.tree.at(hint.move.route).value()
  }

  marks
}
