// pendulum
//
// Runs the magnet pendulum exhibit on the terminal until the visitor quits.
import cli
import io
import screen_io { ScreenIo }
import terminal
import extra/term_ui as ui
import ./exhibit { Exhibit }
import ./inks
import ./view

// Maps where a pendulum comes to rest among magnets. The keys are listed on the screen.
data Options is cli.Cli {}

// How long the program has to finish after a signal such as SIGTERM.
const time_to_stop = 5s

// Takes over the terminal, runs the view until it ends, and then puts the terminal back.
fn run_on_screen(edit exhibit: Exhibit) -> ui.Ending {
  (ending, received) = terminal.full_screen(time_to_stop, screen => with ScreenIo = screen.io() {
    exhibit.palette = inks.palette_for(ScreenIo.palette())
    options = ui.Options { uses_mouse: false, uses_alt: false }
    ui.run(edit exhibit, options, (edit draft, edit provider) => with ui.View = edit provider {
      view.show(edit draft)
    })
  })

  // If a signal stopped the program, it exits by that signal once main has returned.
  if received is some(signal) { Signals.exit_with_signal(signal) }
  ending
}

fn main() -> u8 {
  _ = cli.read<Options>("pendulum") catch e { return cli.report(e) }
  var exhibit = Exhibit {}
  ending = run_on_screen(edit exhibit) catch e {
    return io.report(1, "pendulum: can't use the terminal: {e}")
  }

  match ending {
    :quit => 0
    :interrupted => 130  // as a shell reports Ctrl-C
  }
}
