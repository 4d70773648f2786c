// tape
//
// Runs the drill on the terminal until she quits.
import cli
import io
import screen_io { ScreenIo }
import terminal
import extra/term_ui as ui
import ./drill { Drill }
import ./puzzles { Level }
import ./view

// A drill in feet and inches: work out the missing measurement on a floor plan.
data Options {
  level: Level = :halves,  // the finest fractions to begin with
  seed: Int?,              // ask the same questions whenever this number is given
}

Options is cli.Cli { level as "--level" }

// How long the program has to finish after a signal such as SIGTERM.
const time_to_stop = 5s

// Takes over the terminal, runs the view until it ends, and then puts the terminal back.
fn run_on_screen(edit state: Drill) -> ui.Ending {
  (ending, received) = terminal.full_screen(time_to_stop, screen => with ScreenIo = screen.io() {
    // The mouse does nothing here, so it's left to the terminal for selecting text.
    ui.run(
      edit state,
      ui.Options { uses_mouse: false },
      (edit draft, edit provider) => with ui.View = edit provider { view.show(edit draft) },
    )
  })

  // If a signal stopped the program, it exits by that signal once main has returned.
  if received is some(signal) { Signals.exit_with_signal(signal) }
  ending
}

fn main() -> u8 {
  options = cli.read<Options>("tape") catch e { return cli.report(e) }
  var state = Drill(options.seed else Random.below(1 << 32), options.level)
  ending = run_on_screen(edit state) catch e {
    return io.report(1, "tape: can't use the terminal: {e}")
  }

  match ending {
    :quit => 0
    :interrupted => 130  // as a shell reports Ctrl-C
  }
}
