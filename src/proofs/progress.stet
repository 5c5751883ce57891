// Why a fumbled case comes around more often.
part of progress

// A case is drawn by every ticket in its run, and by no other.
pub proof fn tickets_match_weights(progress: Progress, case: Case, ticket: Int) {
  require 0 <= ticket < progress.total_weight()

  spec first = tickets_before(progress, Int(case))
  claim (progress.holder(ticket) == case) == (first <= ticket < first + progress.weight(case))
  claim first + progress.weight(case) <= progress.total_weight()

  drawn = Int(progress.holder(ticket))
  runs_follow_each_other(progress, Int(case) + 1, Case.all.size)
  runs_follow_each_other(progress, min(Int(case), drawn) + 1, max(Int(case), drawn))
}

proof fn runs_follow_each_other(progress: Progress, fewer: Int, more: Int) {
  claim if 0 <= fewer <= more <= Case.all.size {
    tickets_before(progress, fewer) <= tickets_before(progress, more)
  }

  if 0 <= fewer < more { runs_follow_each_other(progress, fewer, more - 1) }
}

// A case is likelier to be drawn after a fumble than it would have been after a clean solve. That
// holds even at the limit on trouble, and even if the result opens a lesson, whose cases then share
// the draw.
pub proof fn a_fumble_raises_the_chance(
  before: Progress,
  case: Case,
  fumble: Outcome,
  fumbled: Progress,
  solved: Progress,
) {
  require before.is_open(case.lesson) and fumble is not :clean
  require is_recorded(fumbled, before, case, fumble), is_recorded(solved, before, case, :clean)
  claim fumbled.weight(case) * solved.total_weight() > solved.weight(case) * fumbled.total_weight()

  // The case weighs more, the others weigh no more, and there's always another to share with.
  prove fumbled.weight(case) > solved.weight(case) > 0

  others_weigh_no_more(fumbled, solved, case, Case.all.size)
  prove solved.total_weight() > solved.weight(case)
}

proof fn others_weigh_no_more(one: Progress, two: Progress, case: Case, count: Int) {
  require 0 <= count <= Case.all.size
  require every other: Case { other == case or one.weight(other) <= two.weight(other) }

  spec lead = if Int(case) < count { one.weight(case) - two.weight(case) } else { 0 }
  claim tickets_before(one, count) <= tickets_before(two, count) + lead

  if count > 0 { others_weigh_no_more(one, two, case, count - 1) }
}
