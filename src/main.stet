// rotations
//
// Runs the trainer on the terminal until the student quits.
import cli
import io
import screen_io { ScreenIo }
import terminal
import uuid
import extra/term_ui as ui
import ./app { App }
import ./assignment { Assignment }
import ./desk { Desk, Work }
import ./homework { Homework }
import ./screen { Screen }
import ./storage { Place }
import ./view

claim never uses files except [storage.default_place, storage.load, storage.save]

// Practice rebalancing AVL trees by hand.
data Options {
  progress: cli.File?,  // keep progress in FILE, in place of the usual one
  seed: u64?,           // draw the same exercises as another run with this seed and progress
  steps: cli.AnyText?,  // work your own list, such as "30 10 20 d30", where d deletes
  from: cli.AnyText?,   // start --steps from these values, inserted with no rotations
} where from is none or steps is not none, "--from needs --steps"

Options is cli.Cli {
  progress as "--progress FILE", seed as "--seed N", steps as "--steps LIST", from as "--from LIST"
}

// How long the program has to finish after a signal such as SIGTERM.
const time_to_stop = 5s

const save_delay = 50ms
const retry_delay = 5s

type Failure { message: LogLine }

fn save(place: Place, edit app: App) {
  // An exercise waits to be saved until a save has succeeded.
  claim if fails { identical(app, old app) } else { app.unsaved.is_empty() }
  claim if succeeds and not (old app).unsaved.is_empty() {
    any storage.save(_, _, exercises) returned saved {
      exercises == (old app).unsaved and identical(app.progress, saved)
    }
  }

  if app.unsaved.is_empty() { return }
  app.mark_saved(storage.save(place, app.progress, app.unsaved))
}

fn save_work(place: Place, edit work: Work) {
  claim if succeeds { not work.has_unsaved() }

  match edit work {
    :lessons(app) => save(place, edit app)
    // It has nothing to save.
    :homework(_) => {}
  }
}

// Practice goes on after a failure, and the save is tried again.
fn autosave(place: Place, edit state: Screen) {
  delay = if state.save_error is none { save_delay } else { retry_delay }
  if state.desk.work.has_unsaved() and ui.every("save after {delay}", delay) {
    state.save_error = none
    save_work(place, edit state.desk.work) catch e {
      // The path would push the reason off the screen. It's printed if the last save fails too.
      state.save_error = if e is io.Error(failure) { "{failure.reason}" } else { "{e}" }
    }
  }
}

// Takes over the terminal, runs the view until it ends, and then puts the terminal back.
fn run_on_screen(
  edit state: Screen,
  show: concurrent fn(edit Screen, edit ui.ViewProvider),
) -> ui.Ending {
  (ending, received) = terminal.full_screen(time_to_stop, screen => with ScreenIo = screen.io() {
    ui.run(edit state, (edit draft, edit provider) => show(edit draft, edit provider))
  }) catch e {
    fail Failure { message: "can't use the terminal: {e}" }
  }

  // If a signal stopped the program, it exits by that signal once main has returned.
  if received is some(signal) { Signals.exit_with_signal(signal) }
  ending
}

fn practice(options: Options) -> ui.Ending {
  place = progress_place(options) catch e {
    fail Failure { message: "can't find a place to keep progress: {e}" }
  }

  progress = storage.load(place.file) catch e {
    fail Failure { message: "can't read the progress in {place.file.display()}: {e}" }
  }

  seed = options.seed else Random.bytes(8).load_le64(0)
  var state = Screen {
    desk: Desk.new(:lessons(App.new(progress, seed, uuid.v4(Random.bytes(16))))),
  }

  ending = run_on_screen(edit state, (edit draft, edit provider) => with ui.View = edit provider {
    view.show(edit draft)
    autosave(place, edit draft)
  })

  save_work(place, edit state.desk.work) catch e {
    fail Failure { message: "can't save progress: {e}" }
  }

  ending
}

fn progress_place(options: Options) -> Place {
  if options.progress is some(file) { Place { file: file.path() } } else { storage.default_place() }
}

fn do_homework(take list: Assignment) -> ui.Ending {
  // Saved progress is neither read nor written.
  claim never uses files

  var state = Screen { desk: Desk.new(:homework(Homework.new(list))) }
  run_on_screen(edit state, (edit draft, edit provider) => with ui.View = edit provider {
    view.show(edit draft)
  })
}

fn run(options: Options) -> ui.Ending {
  claim if options.steps is not none { practice never called }
  claim never uses files except [practice]

  steps = options.steps else return practice(options)
  do_homework(assignment.parse(options.from?.text(), steps.text()))
}

fn main() -> u8 {
  claim never uses files except [run]

  options = cli.read<Options>("rotations") catch e { return cli.report(e) }
  ending = run(options) catch e {
    return match e {
      assignment.Mistake(mistake) => io.report(2, "rotations: {mistake.message()}")
      Failure(failure) => io.report(1, "rotations: {failure.message}")
    }
  }

  match ending {
    :quit => 0
    :interrupted => 130  // as a shell reports Ctrl-C
  }
}
