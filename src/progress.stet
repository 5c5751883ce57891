// What the student has learned so far, and which case comes next.
part proofs/progress

import json { Json }
import random { Rng }
import uuid { Uuid }
import ./attempt { Outcome }
import ./syllabus { Case, Lesson }

// A case is learned once it has been solved this many times with no hint.
pub const passes_to_learn = 2

// A fumble takes two clean solves to work off. The limit keeps one case from crowding out the rest.
const trouble_per_fumble = 2
const max_trouble = 4

type Passes = Int where 0 <= it <= passes_to_learn
type Trouble = Int where 0 <= it <= max_trouble

pub data Standing { passes: Passes = 0, trouble: Trouble = 0 }

pub data Progress {
  cases: Map<Case, Standing> = Map(),
  // The number of each session's last exercise that's in `cases`. A save that's reported as failed
  // may have happened, and this is how its retry can tell.
  last_counted: Map<Uuid, Size> = Map(),
}

pub Progress is Json { is_saved = true }

// Each session numbers its exercises from 1.
pub data Finished { session: Uuid, number: Size, case: Case, outcome: Outcome }

pub fn Standing.is_learned(self) -> Bool { @passes == passes_to_learn }

// How often a case comes around, compared with the others.
pub fn Standing.weight(self) -> Int {
  // Even a case that's mastered comes up for review.
  claim result >= 1

  if @trouble > 0 { return 6 + 3 * @trouble }
  if @is_learned() { 1 } else { 6 }
}

pub fn Standing.after(self, outcome: Outcome) -> Standing {
  // Any repair with no hint counts toward the next lesson, however long it was, and no other does.
  claim result.passes
    == if outcome is :hinted | :skipped or @is_learned() { @passes } else { @passes + 1 }

  is_unaided = outcome is :clean | :roundabout
  Standing {
    passes: if is_unaided { min(@passes + 1, passes_to_learn) } else { @passes },
    trouble: if outcome is :clean {
      max(@trouble - 1, 0)
    } else {
      min(@trouble + trouble_per_fumble, max_trouble)
    },
  }
}

pub fn Progress.standing(self, case: Case) -> Standing { @cases.get(case) else Standing {} }

// One result is added to its own case, and the others are as they were.
pub spec fn is_recorded(after: Progress, before: Progress, case: Case, outcome: Outcome) -> Bool {
  after.standing(case) == before.standing(case).after(outcome) and every other: Case {
    other == case or after.standing(other) == before.standing(other)
  }
}

// Nothing that was learned is lost.
pub spec fn keeps_passes(after: Progress, before: Progress) -> Bool {
  every case: Case { after.standing(case).passes >= before.standing(case).passes }
}

pub fn Progress.record(edit self, case: Case, outcome: Outcome) {
  spec before = (old self).standing(case)
  claim is_recorded(self, old self, case, outcome)

  // A fumble makes its case weigh more, up to the limit, and more than any that isn't in trouble.
  claim if outcome is not :clean {
    (@standing(case).weight() > before.weight() or before.trouble == max_trouble)
      and @standing(case).weight() >= before.weight()
      and every untroubled: Standing {
        if untroubled.trouble == 0 { @standing(case).weight() > untroubled.weight() }
      }
  }

  claim if outcome is :clean { @standing(case).weight() <= before.weight() }

  // The same goes for the weights that the next case is drawn by.
  claim if outcome is not :clean and (old self).is_open(case.lesson) {
    (@weight(case) > (old self).weight(case) or before.trouble == max_trouble)
      and every other: Case {
        if @standing(other).trouble == 0 { @weight(case) > @weight(other) }
      }
  }

  // No lesson is ever taken away.
  claim every lesson: Lesson {
    if (old self).is_open(lesson) { @is_open(lesson) }
  }

  @cases[case] = @standing(case).after(outcome)
}

pub fn Progress.last_number(self, session: Uuid) -> Size { @last_counted.get(session) else 0 }

pub fn Progress.has_counted(self, finished: Finished) -> Bool {
  finished.number <= @last_number(finished.session)
}

// Records an exercise, unless it has been recorded already.
pub fn Progress.count(edit self, finished: Finished) {
  if @has_counted(finished) { return }
  @record(finished.case, finished.outcome)
  @last_counted[finished.session] = finished.number
}

pub spec fn are_numbered_in_order(exercises: [Finished]) -> Bool {
  every later in 0..exercises.size {
    every earlier in 0..later { exercises[earlier].number < exercises[later].number }
  }
}

// A case's standing after each of its exercises that `before` hasn't counted, once each.
pub spec fn replayed(before: Progress, exercises: [Finished], case: Case) -> Standing {
  last = exercises.last() else return before.standing(case)
  standing = replayed(before, exercises[..exercises.size - 1], case)
  if last.case == case and not before.has_counted(last) {
    standing.after(last.outcome)
  } else {
    standing
  }
}

pub fn Progress.after(self, exercises: [Finished]) -> Progress {
  proved require are_numbered_in_order(exercises)

  // No new exercise is left out, and none that was counted is counted again.
  claim every case: Case { result.standing(case) == replayed(self, exercises, case) }

  // They all stay counted, whatever is added later, and so do other sessions'.
  claim every finished in exercises { result.has_counted(finished) }
  claim every session: Uuid { result.last_number(session) >= @last_number(session) }
  claim every session: Uuid {
    if exercises.all(finished => finished.session != session) {
      result.last_number(session) == @last_number(session)
    }
  }

  claim keeps_passes(result, self)

  var progress = self
  for at, finished in exercises {
    invariant every case: Case {
      progress.standing(case) == replayed(self, exercises[..at], case)
    }

    invariant keeps_passes(progress, self)
    invariant every session: Uuid { progress.last_number(session) >= @last_number(session) }
    invariant every session: Uuid {
      if exercises.all(other => other.session != session) {
        progress.last_number(session) == @last_number(session)
      }
    }

    invariant every index, other in exercises {
      progress.has_counted(other) == (index < at or @has_counted(other))
    }

    progress.count(finished)
  }

  progress
}

// Gives each case the passes that it has in `known`, where those are more.
pub fn Progress.with_passes_of(self, known: Progress) -> Progress {
  claim result.last_counted == @last_counted
  claim every case: Case {
    result.standing(case).passes == max(@standing(case).passes, known.standing(case).passes)
      and result.standing(case).trouble == @standing(case).trouble
  }

  var progress = self
  for at, case in Case.all {
    invariant every other: Case {
      progress.standing(other)
        == if Int(other) < at {
          @standing(other).with_passes_of(known.standing(other))
        } else {
          @standing(other)
        }
    }

    progress.cases[case] = @standing(case).with_passes_of(known.standing(case))
  }

  progress
}

fn Standing.with_passes_of(self, known: Standing) -> Standing {
  Standing { ..self, passes: max(@passes, known.passes) }
}

// A lesson opens when every case of the earlier ones is learned.
pub fn Progress.is_open(self, lesson: Lesson) -> Bool {
  claim result == every case: Case {
    if Int(case.lesson) < Int(lesson) { @standing(case).passes == passes_to_learn }
  }

  Case.all.all(case => Int(case.lesson) >= Int(lesson) or @standing(case).is_learned())
}

// The furthest lesson that's open.
pub fn Progress.lesson(self) -> Lesson {
  claim every lesson: Lesson { @is_open(lesson) == (Int(lesson) <= Int(result)) }

  Lesson.all.last_where(lesson => @is_open(lesson)) else panic("the first lesson is always open")
}

// How many tickets a case has in the draw.
pub fn Progress.weight(self, case: Case) -> Int {
  claim result >= 0 and (result > 0) == @is_open(case.lesson)
  claim if @is_open(case.lesson) { result == @standing(case).weight() }

  if @is_open(case.lesson) { @standing(case).weight() } else { 0 }
}

pub fn Progress.total_weight(self) -> Int {
  claim result == tickets_before(self, Case.all.size)

  Case.all.sum(case => @weight(case))
}

// Draws one of the open lessons' cases, each in proportion to its weight.
pub fn Progress.choose_case(self, edit rng: Rng) -> Case {
  claim @is_open(result.lesson)
  claim Rng.below.calls.size == 1
  claim any Rng.below(_, tickets) returned ticket {
    tickets == @total_weight() and result == @holder(ticket)
  }

  @holder(rng.below(@total_weight()))
}

// The tickets are numbered from 0, and each case holds a run of them that's as long as its weight.
fn Progress.holder(self, ticket: Int) -> Case {
  proved require 0 <= ticket < @total_weight()
  claim tickets_before(self, Int(result))
    <= ticket
    < tickets_before(self, Int(result)) + @weight(result)

  var handed_out = 0
  for case in Case.all {
    handed_out += @weight(case)
    if ticket < handed_out { return case }
  }

  panic("there's no such ticket")
}

// How many tickets the first `count` cases hold.
spec fn tickets_before(progress: Progress, count: Int) -> Int {
  claim result >= 0

  if not 0 < count <= Case.all.size { return 0 }
  tickets_before(progress, count - 1) + progress.weight(Case.all[count - 1])
}
