// rotations
//
// Runs the trainer on the terminal until the student quits.
import cli
import io
import screen_io { ScreenIo }
import terminal
import extra/term_ui as ui
import ./app { App }
import ./progress { Progress }
import ./view { Screen }

// Practice rebalancing AVL trees by hand.
data Options {
  seed: u64?,  // draw the same exercises as another run with this seed and progress
}

Options is cli.Cli { seed as "--seed N" }

// How long the program has to finish after a signal such as SIGTERM.
const time_to_stop = 5s

// Takes over the terminal, runs the view until it ends, and then puts the terminal back.
fn run_on_screen(edit state: Screen) -> ui.Ending {
  (ending, received) = terminal.full_screen(time_to_stop, screen => with ScreenIo = screen.io() {
    ui.run(edit state, (edit draft, edit provider) => with ui.View = edit provider {
      view.show(edit draft)
    })
  })

  // If a signal stopped the program, it exits by that signal once main has returned.
  if received is some(signal) { Signals.exit_with_signal(signal) }
  ending
}

fn main() -> u8 {
  options = cli.read<Options>("rotations") catch e { return cli.report(e) }
  seed = options.seed else Random.bytes(8).load_le64(0)
  var state = Screen { app: App.new(Progress {}, seed) }
  ending = run_on_screen(edit state) catch e {
    return io.report(1, "rotations: can't use the terminal: {e}")
  }

  match ending {
    :quit => 0
    :interrupted => 130  // as a shell reports Ctrl-C
  }
}
