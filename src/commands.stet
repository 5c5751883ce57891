// What a student can ask for, in a lesson or in homework.
import ./tree { Move, Side }

// These act on one attempt, and mean the same wherever it's shown.
pub type Action = walk_up | walk_down(Side) | walk_to_taller_child | rotate(Side) | undo | hint

// A lesson and homework each give `skip` and `next` a meaning of their own.
pub type Command = act(Action) | skip | next

// The failure of a command that means nothing just now. Unlike a refusal, the student isn't told.
pub data Ignored {}

pub fn Action.is_walk(self) -> Bool { self is :walk_up | :walk_down(_) | :walk_to_taller_child }

// The commands that make a move from where the cursor is, by the shortest walk.
pub fn commands_for(move: Move, cursor: [Side]) -> List<Command> {
  shared = shared_steps(move.route, cursor)
  var commands = List.filled(cursor.size - shared, Command.act(:walk_up))
  commands.append(move.route[shared..].map(side => Command.act(:walk_down(side))))
  commands.push(:act(:rotate(move.direction)))
  commands
}

pub fn shared_steps(route: [Side], other: [Side]) -> Int {
  claim 0 <= result <= min(route.size, other.size) and route[..result] == other[..result]

  var shared = 0
  while shared < other.size and route.get(shared) == other[shared] { shared += 1 }
  shared
}
