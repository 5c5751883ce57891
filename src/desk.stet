// What's in front of the student: their own work, or the textbook's tree laid over it.
import ./app { App, Command }
import ./attempt { Attempt, Refusal }
import ./tree { is_avl }

pub type Desk {
  pub app: App,
  // The textbook's attempt at the same problem, while the student is looking at it.
  pub readonly textbook: Attempt? = none,
  // Why the last key did nothing.
  pub readonly refusal: Refusal? = none,
}

pub fn Desk.new(take app: App) -> Desk { Desk { app } }

// The attempt that's on the screen.
pub fn Desk.shown(self) -> read Attempt {
  if @textbook is some(textbook) { textbook } else { @app.attempt }
}

pub fn Desk.toggle_textbook(edit self) {
  spec own = old @app.attempt

  // The student's tree, cursor and progress are left as they are.
  claim identical(@app, old @app)
  claim (@textbook is not none) == (old @textbook is none and is_avl(own.position.tree))
  claim if @textbook is some(textbook) { textbook.position.tree == own.problem.answer }

  @refusal = none
  if @textbook is not none {
    @textbook = none
  } else if @app.attempt.is_solved() {
    var textbook = Attempt.by_the_textbook(@app.attempt.problem)
    textbook.walk_to_root()
    @textbook = textbook
  } else {
    @refusal = :balance_first
  }
}

pub fn Desk.run(edit self, command: Command) {
  // No command changes the textbook's tree, or reaches the work beneath it.
  claim @textbook?.position.tree == (old @textbook)?.position.tree
  claim if old @textbook is not none { identical(@app, old @app) }

  if edit @textbook is some(textbook) {
    {
      match command {
        :walk_up => textbook.walk_up()
        :walk_down(side) => textbook.walk_down(side)
        :walk_to_taller_child => textbook.walk_to_taller_child()
        :rotate(_) | :undo | :hint | :skip | :next => return
      }

      @refusal = none
    } catch refusal {
      @refusal = refusal
    }

    return
  }

  @app.run(command)
  @refusal = @app.refusal
}
