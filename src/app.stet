// A practice session: one exercise after another, each counted once toward the student's progress.
import random { Rng }
import uuid { Uuid }
import ./attempt { Attempt, Outcome, Refusal }
import ./exercises
import ./progress { Finished, Progress }
import ./syllabus { Lesson }
import ./tree { Side }

pub type Command =
  | walk_up
  | walk_down(Side)
  | walk_to_taller_child
  | rotate(Side)
  | undo
  | hint
  | skip
  | next

// How an exercise was counted, and the lesson that this opened, if any.
pub data Verdict { outcome: Outcome, opened: Lesson? }

pub type App {
  pub readonly progress: Progress,
  pub readonly attempt: Attempt,
  // It stays if the student undoes the repair to try another way, so that it isn't counted twice.
  pub readonly verdict: Verdict? = none,
  // Why the last command did nothing.
  pub readonly refusal: Refusal? = none,
  // These are in `progress`, but not yet known to be on the disk.
  pub readonly unsaved: List<Finished> = [],
  // No other session has this id, even one with the same seed.
  pub readonly session: Uuid,
  rng: Rng,
}

pub fn App.new(take progress: Progress, seed: u64, session: Uuid) -> App {
  var rng = random.new(seed)
  attempt = draw_exercise(progress, edit rng)
  App { progress, attempt, session, rng }
}

fn draw_exercise(progress: Progress, edit rng: Rng) -> Attempt {
  case = progress.choose_case(edit rng)
  Attempt.new(exercises.generate(case, edit rng))
}

pub fn App.run(edit self, command: Command) {
  @refusal = none
  @carry_out(command) catch refusal { @refusal = refusal }
  if @attempt.is_solved() { @count_exercise() }
}

// Takes the progress that was saved, which may include another window's.
pub fn App.mark_saved(edit self, take saved: Progress) {
  @progress = saved
  @unsaved.clear()
}

fn App.carry_out(edit self, command: Command) {
  match command {
    :walk_up => @attempt.walk_up()
    :walk_down(side) => @attempt.walk_down(side)
    :walk_to_taller_child => @attempt.walk_to_taller_child()
    :rotate(direction) => @attempt.rotate(direction)
    :undo => @attempt.undo()
    :hint => @attempt.ask_for_hint()
    :next if @verdict is none => fail Refusal.not_balanced
    :next | :skip => @move_on()
  }
}

fn App.move_on(edit self) {
  @count_exercise()
  @attempt = draw_exercise(@progress, edit @rng)
  @verdict = none
}

fn App.count_exercise(edit self) {
  if @verdict is not none { return }
  (outcome, lesson_before) = (@attempt.outcome(), @progress.lesson())
  number = @progress.last_number(@session) + 1
  finished = Finished { session: @session, number, case: @attempt.exercise.case, outcome }
  @progress.count(finished)
  @unsaved.push(finished)
  lesson = @progress.lesson()
  @verdict = Verdict { outcome, opened: if lesson != lesson_before { lesson } else { none } }
}
