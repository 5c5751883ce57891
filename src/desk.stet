// What's in front of the student: their own work, or the textbook's tree laid over it.
import ./app { App }
import ./attempt { Attempt, Refusal }
import ./commands { Command, Ignored }
import ./homework { Homework }
import ./tree { is_avl }

pub type Work = lessons(App) | homework(Homework)

pub fn Work.attempt(self) -> read Attempt {
  match self {
    :lessons(app) => app.attempt
    :homework(homework) => homework.attempt
  }
}

pub fn Work.has_unsaved(self) -> Bool {
  match self {
    :lessons(app) => not app.unsaved.is_empty()
    :homework(_) => false
  }
}

pub type Desk {
  pub work: Work,
  // The textbook's attempt at the same problem, while the student is looking at it.
  pub readonly textbook: Attempt? = none,
  // Why the last key did nothing.
  pub readonly refusal: Refusal? = none,
}

pub fn Desk.new(take work: Work) -> Desk { Desk { work } }

// The attempt that's on the screen.
pub fn Desk.shown(self) -> read Attempt {
  if @textbook is some(textbook) { textbook } else { @work.attempt() }
}

pub fn Desk.toggle_textbook(edit self) {
  spec own = (old @work).attempt()

  // The student's tree, cursor and progress are left as they are.
  claim identical(@work, old @work)
  claim (@textbook is not none) == (old @textbook is none and is_avl(own.position.tree))
  claim if @textbook is some(textbook) { textbook.position.tree == own.problem.answer }

  @refusal = none
  if @textbook is not none {
    @textbook = none
  } else if @work.attempt().is_solved() {
    var textbook = Attempt.by_the_textbook(@work.attempt().problem)
    textbook.walk_to_root()
    @textbook = textbook
  } else {
    @refusal = :balance_first
  }
}

pub fn Desk.run(edit self, command: Command) {
  // No command changes the textbook's tree, or reaches the work beneath it.
  claim @textbook?.position.tree == (old @textbook)?.position.tree
  claim if old @textbook is not none { identical(@work, old @work) }

  // Otherwise a lesson gets every command, once, and homework never turns into a lesson.
  claim App.run.calls.size == if old @textbook is none and old @work is :lessons(_) { 1 } else { 0 }
  claim before App.run(_, given) { given == command }
  claim (@work is :homework(_)) == (old @work is :homework(_))

  @carry_out(command) catch failure {
    // A command that's ignored leaves even the last refusal on the screen.
    if failure is Refusal(refusal) { @refusal = refusal }
    return
  }

  @refusal = none
}

fn Desk.carry_out(edit self, command: Command) fails Refusal | Ignored {
  if edit @textbook is some(textbook) {
    match command {
      :act(action) if action.is_walk() => textbook.act(action)
      else => fail Ignored {}
    }
  } else {
    match edit @work {
      :lessons(app) => app.run(command)
      :homework(homework) => homework.run(command)
    }
  }
}
