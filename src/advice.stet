// Chooses what's said under the tree. The words are coach's.
import extra/tui { Run, Style }
import ./coach
import ./desk { Desk, Work }
import ./drawing { hint_style, success_style }
import ./screen { Stage }

pub fn advice_for(desk: Desk, stage: Stage) -> List<Run> {
  match stage {
    :announcing => during_pause(desk.work)
    :repairing => hint_or_tip(desk.work)
    :balanced => headed(coach.judge(desk.work.attempt()), success_style, coach.sum_up(desk.work))
    :textbook => plain(coach.list_rotations(desk.shown()))
  }
}

fn during_pause(work: Work) -> List<Run> {
  match work {
    :lessons(_) => plain(coach.tip(work))
    // A step may turn nothing red, and then there's nothing to give a tip about.
    :homework(_) => []
  }
}

fn hint_or_tip(work: Work) -> List<Run> {
  attempt = work.attempt()
  hint = attempt.hint() else return plain(coach.tip(work))
  instruction = coach.instruct(hint, attempt.position)
  headed(instruction, hint_style, coach.explain(hint, attempt.position.tree))
}

fn plain(text: Str) -> List<Run> { [Run { text }] }

fn headed(heading: Str, style: Style, rest: Str) -> List<Run> {
  [Run { text: "{heading}\n", style }, Run { text: rest }]
}
