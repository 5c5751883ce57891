// A practice session: one exercise after another, each counted once toward the student's progress.
part proofs/app

import random { Rng }
import uuid { Uuid }
import ./attempt { Attempt, Outcome, Refusal, only_walked }
import ./commands { Command, commands_for, shared_steps }
import ./exercises { Exercise }
import ./hints { Guide, followed, hint_for }
import ./progress { Finished, Progress, are_numbered_in_order, is_recorded, keeps_passes }
import ./syllabus { Case, Lesson }
import ./tree { is_avl, lifts_a_child, on_the_way, rotation, subtree }

// How an exercise was counted, and the lesson that this opened, if any.
pub data Verdict { outcome: Outcome, opened: Lesson? }

pub type App {
  pub readonly progress: Progress,
  // The exercise that's under way.
  pub readonly case: Case,
  pub readonly attempt: Attempt,
  // It stays if the student undoes the repair to try another way, so that it isn't counted twice.
  pub readonly verdict: Verdict? = none,
  // These are in `progress`, but not yet known to be on the disk.
  pub readonly unsaved: List<Finished> = [],
  // No other session has this id, even one with the same seed.
  pub readonly session: Uuid,
  rng: Rng,
}
  claim not is_avl(@attempt.problem.changed)
  // As soon as no node is red, the repair is accepted.
  claim if is_avl(@attempt.position.tree) { @verdict is not none }
  claim are_numbered_in_order(@unsaved)
  claim every finished in @unsaved {
    finished.session == @session and @progress.has_counted(finished)
  }
  // Nothing that happens in a session, whether a command or a save, takes back what was learned.
  claim every method { keeps_passes(@progress, old @progress) }
  claim every method {
    every lesson: Lesson {
      if (old @progress).is_open(lesson) { @progress.is_open(lesson) }
    }
  }

spec fn is_untouched(attempt: Attempt) -> Bool { attempt == Attempt.new(attempt.problem) }

pub fn App.new(take progress: Progress, seed: u64, session: Uuid) -> App {
  claim is_untouched(result.attempt) and result.verdict is none and result.unsaved.is_empty()
  claim result.progress == progress and progress.is_open(result.case.lesson)

  var rng = random.new(seed)
  exercise = draw_exercise(progress, edit rng)
  App { progress, case: exercise.case, attempt: Attempt.new(exercise.problem), session, rng }
}

fn draw_exercise(progress: Progress, edit rng: Rng) -> Exercise {
  claim any Progress.choose_case(drawn_from, _) returned case {
    identical(drawn_from, progress) and result.case == case
  }

  case = progress.choose_case(edit rng)
  exercises.generate(case, edit rng)
}

// The exercise that was under way is in the progress, and is waiting to be saved under a new
// number.
spec fn has_one_more(after: App, before: App, outcome: Outcome) -> Bool {
  case = before.case
  last = after.unsaved.last() else return false
  is_recorded(after.progress, before.progress, case, outcome)
    and after.unsaved == before.unsaved + [last]
    and last == Finished { session: before.session, number: last.number, case, outcome }
    and after.progress.has_counted(last)
    and not before.progress.has_counted(last)
}

pub fn App.run(edit self, command: Command) fails Refusal {
  spec before = old @attempt
  spec was_counted = old @verdict is not none
  spec moves_on = command is :skip or (command is :next and was_counted)

  // Walking leaves the tree alone, and any legal rotation is made, until the tree is balanced.
  claim if command is :act(:walk_up | :walk_down(_) | :walk_to_taller_child) {
    only_walked(@attempt, before)
  }

  claim if command is :act(:walk_up) and before.position.cursor.last() is some(side) {
    @attempt.position.cursor + [side] == before.position.cursor
  }

  claim if command is :act(:walk_down(side))
      and subtree(before.position.tree, before.position.cursor + [side]) is not :empty {
    @attempt.position.cursor == before.position.cursor + [side]
  }

  claim if command is :act(:rotate(direction)) {
    if not is_avl(before.position.tree)
        and rotation(before.position.tree, before.position.cursor, direction) is some(after) {
      @attempt.position.tree == after and succeeds
    } else {
      @attempt == before and fails
    }
  }

  claim if command is :act(:hint) {
    @attempt.position == before.position and (@attempt.shows_hint or is_avl(before.position.tree))
  }

  claim if command is :act(:undo) and before.history.last() is some(earlier) {
    @attempt.position == earlier.value
  }

  // A command that's refused leaves the student's work as it was.
  claim if fails { @attempt == before }

  // Only a rotation or a hint counts against the student, and nothing takes either back.
  claim if not moves_on {
    @attempt.rotations
        == before.rotations + if command is :act(:rotate(_)) and succeeds { 1 } else { 0 }
      and @attempt.has_had_hint == (before.has_had_hint or (command is :act(:hint) and succeeds))
  }

  // Once the repair is accepted, Enter goes on to a new exercise. Nothing else does but a skip.
  claim if moves_on {
    is_untouched(@attempt) and @verdict is none and succeeds and @progress.is_open(@case.lesson)
  } else {
    @attempt.problem == before.problem and @case == old @case
  }

  // An exercise counts when it's first balanced or skipped, under its own case, and never again.
  claim if not was_counted and command is :skip {
    has_one_more(self, old self, before.outcome())
  } else if not was_counted and is_avl(@attempt.position.tree) {
    has_one_more(self, old self, @attempt.outcome()) and @verdict?.outcome == @attempt.outcome()
  } else {
    identical(@progress, old @progress)
      and @unsaved == old @unsaved
      and (moves_on or @verdict == old @verdict)
  }

  match command {
    :act(action) => @attempt.act(action)
    :next => if @verdict is none { fail Refusal.not_balanced }
    :skip => {}
  }

  if @verdict is none and (command is :skip or @attempt.is_solved()) {
    number = @progress.last_number(@session) + 1
    finished = Finished { session: @session, number, case: @case, outcome: @attempt.outcome() }
    @verdict = count_exercise(edit @progress, finished)
    @unsaved.push(finished)
  }

  if command is :next | :skip { @move_on() }
}

// Takes the progress that was saved, which may include another window's.
pub fn App.mark_saved(edit self, take saved: Progress) {
  proved require keeps_passes(saved, @progress)
  claim @case == old @case and @attempt == old @attempt and @verdict == old @verdict

  @progress = saved
  @unsaved.clear()
}

fn App.move_on(edit self) {
  // The result has been counted, so it's in the weights that the next exercise is drawn by.
  proved require @verdict is not none
  claim any draw_exercise(drawn_from, _) returned drawn {
    identical(drawn_from, @progress) and @case == drawn.case and @attempt.problem == drawn.problem
  }

  exercise = draw_exercise(@progress, edit @rng)
  @case = exercise.case
  @attempt = Attempt.new(exercise.problem)
  @verdict = none
}

fn count_exercise(edit progress: Progress, finished: Finished) -> Verdict {
  lesson_before = progress.lesson()
  progress.count(finished)
  lesson = progress.lesson()
  opened = if lesson != lesson_before { lesson } else { none }
  Verdict { outcome: finished.outcome, opened }
}
