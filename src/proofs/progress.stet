// Why a fumbled case comes around more often.
part of progress

// A case is drawn by every ticket in its run, and by no other.
pub proof fn tickets_match_weights(progress: Progress, case: Case, ticket: Int) {
  require 0 <= ticket < progress.total_weight()

  spec first = tickets_before(progress, Int(case))
  claim (progress.holder(ticket) == case) == (first <= ticket < first + progress.weight(case))
  claim first + progress.weight(case) <= progress.total_weight()

  drawn = Int(progress.holder(ticket))
  runs_follow_each_other(progress, Int(case) + 1, Case.all.size)
  runs_follow_each_other(progress, min(Int(case), drawn) + 1, max(Int(case), drawn))
}

proof fn runs_follow_each_other(progress: Progress, fewer: Int, more: Int) {
  claim if 0 <= fewer <= more <= Case.all.size {
    tickets_before(progress, fewer) <= tickets_before(progress, more)
  }

  if 0 <= fewer < more { runs_follow_each_other(progress, fewer, more - 1) }
}

// A case is likelier to be drawn after a fumble than it would have been after a clean solve. That
// holds even at the limit on trouble, and even if the result opens a lesson, whose cases then share
// the draw.
pub proof fn a_fumble_raises_the_chance(
  before: Progress,
  case: Case,
  fumble: Outcome,
  fumbled: Progress,
  solved: Progress,
) {
  require before.is_open(case.lesson) and fumble is not :clean
  require is_recorded(fumbled, before, case, fumble), is_recorded(solved, before, case, :clean)
  claim fumbled.weight(case) * solved.total_weight() > solved.weight(case) * fumbled.total_weight()

  prove fumbled.weight(case) > solved.weight(case) > 0
  prove every other: Case {
    other == case or fumbled.weight(other) <= solved.weight(other)
  }

  others_weigh_no_more(fumbled, solved, case, Case.all.size)
  prove solved.weight(:left_left) > 0 and solved.weight(:right_right) > 0
  runs_follow_each_other(solved, 2, Case.all.size)
  runs_follow_each_other(solved, 2, Int(case))
  runs_follow_each_other(solved, Int(case) + 1, Case.all.size)
  prove solved.total_weight() > solved.weight(case) by { unfold tickets_before(solved, 2) 3 }
  larger_share(
    fumbled.weight(case),
    fumbled.total_weight(),
    solved.weight(case),
    solved.total_weight(),
  )
}

proof fn others_weigh_no_more(one: Progress, two: Progress, case: Case, count: Int) {
  require 0 <= count <= Case.all.size
  require every other: Case { other == case or one.weight(other) <= two.weight(other) }

  spec lead = if Int(case) < count { one.weight(case) - two.weight(case) } else { 0 }
  claim tickets_before(one, count) <= tickets_before(two, count) + lead

  if count > 0 { others_weigh_no_more(one, two, case, count - 1) }
}

proof fn larger_share(share: Int, total: Int, other_share: Int, other_total: Int) {
  require 0 < other_share < share and other_share < other_total
  require total - share <= other_total - other_share
  claim share * other_total > other_share * total
}
