import ./commands { Action }
import ./helpers { learned, solve }
import ./syllabus { Case }

test "a repair is counted once, even if it's undone and made again" {
  var app = App.new(Progress {}, 1, uuid.nil)
  case = app.case
  solve(edit app)
  app.run(:act(:undo))
  solve(edit app)
  app.run(each(Command.next, Command.skip))
  expect app.progress.standing(case) == progress.Standing { passes: 1, trouble: 0 }
  expect app.verdict is none and not app.attempt.is_solved()
}

test "a hint or a skip after the repair doesn't make it a fumble" {
  var app = App.new(Progress {}, 1, uuid.nil)
  case = app.case
  solve(edit app)
  for command in [Command.act(:undo), :act(:hint), :skip] { app.run(command) }
  expect app.progress.standing(case) == progress.Standing { passes: 1, trouble: 0 }
}

test "only a skip leaves an unsolved exercise, and it's a fumble" {
  var app = App.new(Progress {}, 1, uuid.nil)
  (case, problem) = (app.case, app.attempt.problem)
  expect app.run(:next) fails :not_balanced
  expect app.attempt.problem == problem
  expect app.run(:skip) succeeds
  expect app.attempt.problem != problem
  expect app.progress.standing(case).trouble > 0
}

test "a student who makes no mistakes meets every lesson in order, and learns every case" {
  var app = App.new(Progress {}, each(1, 2, 3), uuid.nil), opened = List<Lesson>()
  for _ in 0..80 {
    solve(edit app)
    expect app.verdict?.outcome == :clean
    if app.verdict?.opened is some(lesson) { opened.push(lesson) }
    app.run(:next)
  }

  expect opened == Lesson.all[1..]
  expect Case.all.all(case => app.progress.standing(case).is_learned())
}

// The proof is about calls that return, and this shows that they do.
test "after any commands, the hints finish the repair and Enter goes on" (
  seed: u64,
  commands: List<Command>,
  last_actions: List<Action>,
) {
  var app = App.new(learned(Case.all), seed, uuid.nil)
  for command in commands.first_items(40) {
    app.run(command) catch _ {}
  }

  // Most commands are a skip or Enter, so it takes these to tangle the tree.
  for action in last_actions.first_items(40) {
    app.run(:act(action)) catch _ {}
  }

  follow_hints(edit app)
  expect app.attempt.is_solved()

  counted = app.unsaved
  expect app.run(:next) succeeds
  expect not app.attempt.is_solved() and app.unsaved == counted
}
