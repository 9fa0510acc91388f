// Chooses the screen to show, and draws what all of them have.
import extra/term_ui as ui
import ./app { App }
import ./chalk
import ./lot { Lot }
import ./offer_view
import ./table_view
import ./widgets { is_typed }

// How often the light and the clock move.
const tick = 200ms

// The clock turns red with this much left.
const warning_time = 20s

// This runs again after every key or timer, so apart from keeping time, it changes the state only
// inside a handler.
pub fn show(edit state: App) {
  _ = ui.every("tick", tick)  // This only makes the view run again.
  state.keep_time(ui.elapsed())
  header(state.lot)
  match state.screen {
    :table => table_view.show(edit state)
    :offer => offer_view.show(edit state)
  }

  if is_typed("q") { ui.quit() }
}

fn header(lot: Lot) {
  ui.row(gap: 2, () => {
    ui.label("The Invisible Mend: {lot.tweed.title()}", style: chalk.strong, width: :fill)
    if lot.is_open() {
      style = if lot.time_left <= warning_time { chalk.alarm } else { chalk.strong }
      ui.label(clock_text(lot.time_left), style: style)
    }
  })
}

// This rounds up, so that 0:00 means that there's no time left.
fn clock_text(time: Duration) -> Text {
  seconds = time.round_up(1s).seconds()
  "{seconds / 60}:{(seconds % 60).zero_pad(2)}"
}
