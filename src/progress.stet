// What the student has learned so far, and which case comes next.
import json { Json }
import random { Rng }
import uuid { Uuid }
import ./attempt { Outcome }
import ./syllabus { Case, Lesson }

// A case is learned once it has been solved this many times with no hint.
pub const passes_to_learn = 2

// A fumble takes two clean solves to work off. The limit keeps one case from crowding out the rest.
const trouble_per_fumble = 2
const max_trouble = 4

type Passes = Int where 0 <= it <= passes_to_learn
type Trouble = Int where 0 <= it <= max_trouble

pub data Standing { passes: Passes = 0, trouble: Trouble = 0 }

pub data Progress {
  cases: Map<Case, Standing> = Map(),
  // The number of each session's last exercise that's in `cases`. A save that's reported as failed
  // may have happened, and this is how its retry can tell.
  last_counted: Map<Uuid, Size> = Map(),
}

pub Progress is Json { is_saved = true }

// Each session numbers its exercises from 1.
pub data Finished { session: Uuid, number: Size, case: Case, outcome: Outcome }

pub fn Standing.is_learned(self) -> Bool { @passes == passes_to_learn }

// How often a case comes around, compared with the others.
pub fn Standing.weight(self) -> Int {
  // Even a case that's mastered comes up for review.
  claim result >= 1

  if @trouble > 0 { return 6 + 3 * @trouble }
  if @is_learned() { 1 } else { 6 }
}

pub fn Standing.after(self, outcome: Outcome) -> Standing {
  // Any repair with no hint counts toward the next lesson, however long it was, and no other does.
  claim result.passes
    == if outcome is :hinted | :skipped or @is_learned() { @passes } else { @passes + 1 }

  is_unaided = outcome is :clean | :roundabout
  Standing {
    passes: if is_unaided { min(@passes + 1, passes_to_learn) } else { @passes },
    trouble: if outcome is :clean {
      max(@trouble - 1, 0)
    } else {
      min(@trouble + trouble_per_fumble, max_trouble)
    },
  }
}

pub fn Progress.standing(self, case: Case) -> Standing { @cases.get(case) else Standing {} }

// One result is added to its own case, and the others are as they were.
pub spec fn is_recorded(after: Progress, before: Progress, case: Case, outcome: Outcome) -> Bool {
  after.standing(case) == before.standing(case).after(outcome) and every other: Case {
    other == case or after.standing(other) == before.standing(other)
  }
}

pub fn Progress.record(edit self, case: Case, outcome: Outcome) {
  spec before = (old self).standing(case)
  claim is_recorded(self, old self, case, outcome)

  // A fumble makes its case weigh more, up to the limit, and more than any that isn't in trouble.
  claim if outcome is not :clean {
    (@standing(case).weight() > before.weight() or before.trouble == max_trouble)
      and @standing(case).weight() >= before.weight()
      and every untroubled: Standing {
        if untroubled.trouble == 0 { @standing(case).weight() > untroubled.weight() }
      }
  }

  claim if outcome is :clean { @standing(case).weight() <= before.weight() }

  // No lesson is ever taken away.
  claim every lesson: Lesson {
    if (old self).is_open(lesson) { @is_open(lesson) }
  }

  @cases[case] = @standing(case).after(outcome)
}

pub fn Progress.last_number(self, session: Uuid) -> Size { @last_counted.get(session) else 0 }

pub fn Progress.has_counted(self, finished: Finished) -> Bool {
  finished.number <= @last_number(finished.session)
}

// Records an exercise, unless it has been recorded already.
pub fn Progress.count(edit self, finished: Finished) {
  if @has_counted(finished) { return }
  @record(finished.case, finished.outcome)
  @last_counted[finished.session] = finished.number
}

pub fn Progress.after(self, exercises: [Finished]) -> Progress {
  var progress = self
  for finished in exercises { progress.count(finished) }
  progress
}

// A lesson opens when every case of the earlier ones is learned.
pub fn Progress.is_open(self, lesson: Lesson) -> Bool {
  Case.all.all(case => Int(case.lesson) >= Int(lesson) or @standing(case).is_learned())
}

// The furthest lesson that's open.
pub fn Progress.lesson(self) -> Lesson {
  Lesson.all.last_where(lesson => @is_open(lesson)) else panic("the first lesson is always open")
}

pub fn Progress.weight(self, case: Case) -> Int {
  if @is_open(case.lesson) { @standing(case).weight() } else { 0 }
}

pub fn Progress.total_weight(self) -> Int { Case.all.sum(case => @weight(case)) }

// Draws one of the open lessons' cases, each in proportion to its weight.
pub fn Progress.choose_case(self, edit rng: Rng) -> Case {
  at = rng.weighted(Case.all.map(case => F64(@weight(case))))
    else panic("the first lesson is always open")
  Case.all[at]
}
