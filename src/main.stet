// The Invisible Mend: a game of inspecting secondhand tweed.
import cli
import io
import screen_io { ScreenIo }
import terminal
import extra/term_ui as ui
import ./draft { Draft, houndstooth }
import ./view

// Inspect old tweeds for loom faults, wear and mends, and make an offer for each.
data Options is cli.Cli {}

// How long the program has to finish after a signal such as SIGTERM.
const time_to_stop = 5s

// Takes over the terminal, runs the view until it ends, and then puts the terminal back.
fn run_on_screen(edit plan: Draft) -> ui.Ending {
  (ending, received) = terminal.full_screen(time_to_stop, screen => with ScreenIo = screen.io() {
    options = ui.Options { uses_mouse: false }
    ui.run(edit plan, options, (edit state, edit provider) => with ui.View = edit provider {
      view.show(state)
    })
  })

  // If a signal stopped the program, it exits by that signal once main has returned.
  if received is some(signal) { Signals.exit_with_signal(signal) }
  ending
}

fn main() -> u8 {
  _ = cli.read<Options>("invisible-mend") catch e { return cli.report(e) }
  var plan = houndstooth
  ending = run_on_screen(edit plan) catch e {
    return io.report(1, "invisible-mend: can't use the terminal: {e}")
  }

  match ending {
    :quit => 0
    :interrupted => 130  // as a shell reports Ctrl-C
  }
}
