// Plays a student who does what the hints say, through the same calls that the screen makes. The
// program never runs these functions. They're here for their claims.
part of app

// However tangled the tree is, and wherever the cursor is, the hints finish the repair.
pub fn follow_hints(edit app: App) {
  claim app.attempt.problem == old app.attempt.problem and app.case == old app.case
  claim is_avl(app.attempt.position.tree)
  claim if not is_avl(old app.attempt.position.tree) { app.verdict is not none }

  // The list only says how many hints to ask for, since each is read from the app.
  spec start = app.attempt.position.tree
  repair = Guide.hints.repair(app.attempt.position.tree)
  for done in 0..repair.size {
    invariant followed(start, repair[..done]) == app.attempt.position.tree

    follow_hint(edit app)
  }
}

// Asks for a hint, and gives the commands that it names.
fn follow_hint(edit app: App) {
  spec start = old app.attempt.position
  claim app.attempt.problem == old app.attempt.problem and app.case == old app.case
  claim if hint_for(start.tree) is some(hint) {
    app.attempt.position.tree == rotation(start.tree, hint.move.route, hint.move.direction)
  }

  claim if is_avl(app.attempt.position.tree) { app.verdict is not none }

  app.run(:act(:hint)) catch _ { return }
  hint = app.attempt.hint() else return
  commands = commands_for(hint.move, app.attempt.position.cursor)

  spec route = hint.move.route
  spec shared = shared_steps(route, start.cursor)
  spec climb = start.cursor.size - shared
  proof lifts_a_child(start.tree, route, hint.move.direction)
  for at, command in commands {
    invariant if at < commands.size {
      app.attempt.position.tree == start.tree
        and app.attempt.position.cursor
          == if at <= climb {
            start.cursor[..start.cursor.size - at]
          } else {
            route[..shared + at - climb]
          }
    } else {
      app.attempt.position.tree == rotation(start.tree, route, hint.move.direction)
    }

    spec depth = shared + at - climb

    // The commands climb to the node that both routes share, go down from there, and then rotate.
    prove if at < climb { command is :act(:walk_up) }

    // Each step down takes the route's next side.
    prove if climb <= at < commands.size - 1 {
      command == :act(:walk_down(route[depth]))
        and route[..depth] + [route[depth]] == route[..depth + 1]
    }

    // The last command finds the cursor at the end of the route.
    prove if at == commands.size - 1 {
      command == :act(:rotate(hint.move.direction)) and depth == route.size
    }

    proof on_the_way(start.tree, route, (depth + 1).clamp(0, route.size))
    app.run(command) catch _ {}
  }
}
