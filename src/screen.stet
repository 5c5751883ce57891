// The state behind the screen, and when a command starts or ends a pause or a slide.
import ./commands { Command }
import ./desk { Desk, Work }
import ./motion { Motion }
import ./pages { Page }

pub data Screen {
  desk: Desk,
  motion: Motion = :announcing(0s),
  page: Page? = none,
  save_error: Text? = none,
}

// What the student is looking at.
pub type Stage =
  // The tree from before the change, during the pause.
  | announcing
  // Their own tree, while a node is red.
  | repairing
  // Their own tree, once none is.
  | balanced
  // The textbook's tree, in place of theirs.
  | textbook

pub fn Screen.stage(self) -> Stage {
  match (@desk.textbook, @motion) {
    (some(_), _) => :textbook
    (none, :announcing(_)) => :announcing
    (none, :still | :sliding(_, _)) => if @desk.shown().is_solved() {
      :balanced
    } else {
      :repairing
    }
  }
}

// Every exercise that counts joins the unsaved ones, so this rises with each skip.
spec fn unsaved_skips(work: Work) -> Int {
  :lessons(app) = work else return 0
  app.unsaved.count(finished => finished.outcome is :skipped)
}

pub fn Screen.run(edit self, command: Command, now: Duration) {
  // A new problem starts with a pause, and no command counts a skip until that's over.
  claim if @desk.shown().problem != (old @desk).shown().problem { @motion == :announcing(now) }
  claim if old @motion is :announcing(_) {
    unsaved_skips(@desk.work) == unsaved_skips(old @desk.work)
  }

  // Nothing else is held back.
  claim if command is not :skip
      or old @motion is not :announcing(_)
      or old @desk.work is :homework(_) {
    Desk.run(_, command) called
  }

  // A repeated or held s would otherwise count fumbles for exercises that were never seen.
  if command is :skip and @motion is :announcing(_) and @desk.work is :lessons(_) { return }

  (problem, position) = (copy @desk.shown().problem, copy @desk.shown().position)
  @desk.run(command)
  if @desk.shown().problem != problem {
    @motion = :announcing(now)
  } else if @desk.shown().position.tree != position.tree {
    @motion = :sliding(position, now)
  } else {
    @motion.end_announcement(problem, now)
  }
}

// One tree replaces the other at once, since a slide would look like a change to the student's.
pub fn Screen.toggle_textbook(edit self, now: Duration) {
  @desk.toggle_textbook()
  if @desk.refusal is none {
    @motion = :still
  } else {
    @motion.end_announcement(@desk.shown().problem, now)
  }
}
