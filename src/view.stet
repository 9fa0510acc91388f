// Chooses the screen to show, and draws what all of them have.
import extra/term_ui as ui
import ./app { App }
import ./chalk
import ./offer_view
import ./table_view
import ./widgets { is_typed }

// How often the light moves.
const tick = 200ms

// This runs again after every key or timer, so change the state only inside a handler.
pub fn show(edit state: App) {
  _ = ui.every("tick", tick)  // This only makes the view run again.
  ui.label("The Invisible Mend: {state.lot.tweed.title()}", style: chalk.strong)
  match state.screen {
    :table => table_view.show(edit state)
    :offer => offer_view.show(edit state)
  }

  if is_typed("q") { ui.quit() }
}
