import ./helpers { learned }

fn draws(progress: Progress) -> List<Case> {
  var rng = random.new(7), cases = List<Case>()
  for _ in 0..1000 { cases.push(progress.choose_case(edit rng)) }
  cases
}

fn times_drawn(progress: Progress, case: Case) -> Int {
  draws(progress).count(drawn => drawn == case)
}

test "a beginner gets only single rotations" {
  expect Set.of(draws(Progress {})) == Set.of([Case.left_left, Case.right_right])
}

test "the lessons open in order" {
  lessons = [0, 1, 2, 3, 4, 6, 7, 8, 9].map(count => Int(learned(Case.all[..count]).lesson()))
  expect lessons == [0, 0, 1, 1, 2, 2, 3, 4, 4]
}

test "a long way round counts toward the next lesson, but a hint or a skip doesn't" {
  outcome = each(Outcome.all)
  var progress = learned([:left_left])
  for _ in 0..2 { progress.record(:right_right, outcome) }
  expect progress.is_open(:zigzags) == (outcome is :clean | :roundabout)
}

test "a fumbled case is drawn far more often, until two clean solves work it off" {
  case = each(Case.all)
  var progress = learned(Case.all)
  usual = times_drawn(progress, case)
  progress.record(case, each(Outcome.hinted, Outcome.skipped, Outcome.roundabout))
  expect usual > 0 and times_drawn(progress, case) > 4 * usual

  progress.record(case, :clean)
  expect times_drawn(progress, case) > 3 * usual
  progress.record(case, :clean)
  expect times_drawn(progress, case) == usual
}

test "only an open lesson's case is drawn" (progress: Progress, seed: u64) {
  var rng = random.new(seed)
  expect progress.is_open(progress.choose_case(edit rng).lesson)
}

test "a fumbled case has 12 tickets, one that's being learned 6, and a mastered one 1" {
  var progress = learned(Case.all[..3])
  progress.record(:right_right, :hinted)
  holders = List.filled_by(progress.total_weight(), ticket => progress.holder(ticket))
  expect Case.all.map(case => holders.count(holder => holder == case))
    == [1, 12, 1, 6, 0, 0, 0, 0, 0]
}

test "no run of fumbles takes more than four clean solves to work off" {
  var progress = learned(Case.all), weights = List<Int>()
  for _ in 0..10 { progress.record(:left_left, :skipped) }
  for _ in 0..5 {
    weights.push(progress.weight(:left_left))
    progress.record(:left_left, :clean)
  }

  expect weights == [18, 15, 12, 9, 1]
}
