// How the tree moves between one position and the next. No key has to wait for it, except that an
// exercise can't be skipped while it's being announced.
import ./attempt { Position }
import ./layout { Room, Spot, arrange, labels, labels_on }
import ./problems { Problem }

const announcement_time = 1s
const slide_time = 400ms

// Times are measured from the start of the program.
pub type Motion =
  | still
  // A new problem's tree is shown as it was before the insertion or deletion.
  | announcing(since: Duration)
  | sliding(from: Position, since: Duration)

pub fn before_change(problem: Problem) -> Position { Position { tree: problem.before, cursor: [] } }

pub fn Motion.advance(edit self, problem: Problem, now: Duration) {
  match self {
    :announcing(since) => if now - since >= announcement_time { @end_announcement(problem, now) }
    :sliding(_, since) => if now - since >= slide_time { self = :still }
    :still => {}
  }
}

pub fn Motion.end_announcement(edit self, problem: Problem, now: Duration) {
  if self is :announcing(_) { self = :sliding(before_change(problem), now) }
}

// Where the nodes are, this long into a slide.
pub fn slide(from: Position, to: Position, room: Room, elapsed: Duration) -> List<Spot> {
  // The heights and the red nodes are the new tree's from the first frame.
  claim labels_on(result) == labels(to.tree)

  time = min(elapsed.float_seconds() / slide_time.float_seconds(), 1.0)
  eased = time * time * (3.0 - 2.0 * time)

  // The first node has nowhere to slide from.
  starts = arrange(if from.tree is :empty { to } else { from }, room)
  arrange(to, room).map(end => {
    // A new leaf grows out of its parent.
    start = starts.first_where(spot => spot.value == end.value)
      else starts.first_where(spot => spot.value == end.parent)
      else panic("a node came from nowhere")
    Spot {
      ..end,
      column: between(start.column, end.column, eased),
      row: between(start.row, end.row, eased),
    }
  })
}

fn between(start: Int, end: Int, fraction: F64) -> Int {
  start + ((F64(end - start) * fraction).round().to_int() else panic("the distance isn't finite"))
}
