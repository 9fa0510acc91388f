// The Invisible Mend: a game of inspecting secondhand tweed.
import cli
import io
import screen_io { ScreenIo }
import terminal
import extra/term_ui as ui
import ./app { App }
import ./bundle
import ./view
import ./widgets { pounds }

// Inspect old tweeds for loom faults, wear and mends, and make an offer for each.
data Options {
  seed: u32?,  // play the bundle that has this number
}

Options is cli.Cli { seed as "--seed N" }

// A bundle that's chosen at random has a number that's short enough to pass on.
const random_seeds = 1_000_000

// How long the program has to finish after a signal such as SIGTERM.
const time_to_stop = 5s

// Takes over the terminal, runs the view until it ends, and then puts the terminal back.
fn run_on_screen(edit state: App) -> ui.Ending {
  palette = terminal.palette(:output)
  (ending, received) = terminal.full_screen(time_to_stop, screen => with ScreenIo = screen.io() {
    // Without Alt, Esc and a key that comes right behind it are two keys.
    options = ui.Options { uses_mouse: false, uses_alt: false }
    ui.run(edit state, options, (edit draft, edit provider) => with ui.View = edit provider {
      view.show(edit draft, palette)
    })
  })

  // If a signal stopped the program, it exits by that signal once main has returned.
  if received is some(signal) { Signals.exit_with_signal(signal) }
  ending
}

fn main() -> u8 {
  options = cli.read<Options>("invisible-mend") catch e { return cli.report(e) }
  var state = App.new(options.seed else u32(Random.below(random_seeds)))
  ending = run_on_screen(edit state) catch e {
    return io.report(1, "invisible-mend: can't use the terminal: {e}")
  }

  match ending {
    :quit => {
      profit = pounds(bundle.profit(state.lots_so_far()))
      Console.print("Profit: {profit}. To see this bundle again, pass --seed {state.seed}")
      0
    }
    :interrupted => 130  // as a shell reports Ctrl-C
  }
}
