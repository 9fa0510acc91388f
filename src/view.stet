// Chooses the screen to show, and draws what all of them have.
import colors { ColorSupport }
import extra/term_ui as ui
import ./app { App }
import ./bundle { bundle_size }
import ./guide_view
import ./ledger_view
import ./marking_view
import ./offer_view
import ./review_view
import ./styles
import ./widgets { card, is_typed, key_hints, pounds }

// How often the light and the clock move.
const tick = 200ms

// The clock turns red with this much left.
const warning_time = 20s

// This runs again after every key or timer, so apart from keeping time, it changes the state only
// inside a handler.
pub fn show(edit state: App, palette: ColorSupport) {
  // The guide's page changes only while the guide is open.
  claim state.guide.page.number == old state.guide.page.number or old state.screen is :guide

  _ = ui.every("tick", tick)  // This only makes the view run again.
  state.keep_time(ui.elapsed())
  header(state)
  if state.is_leaving { return leaving_question(edit state) }

  match state.screen {
    :guide => guide_view.show(edit state, palette)
    :table => match state.lot.outcome {
      none => marking_view.show(edit state, palette)
      some(outcome) => review_view.show(edit state, outcome, palette)
    }
    :time_up => time_up_notice(edit state)
    :offer => offer_view.show(edit state)
    :ledger => ledger_view.show(edit state)
  }

  if is_typed("q") {
    if state.is_mid_bundle() { state.is_leaving = true } else { ui.quit() }
  }
}

// This appears by itself, perhaps as the player reaches for a mark, so it takes no digits.
fn time_up_notice(edit state: App) {
  card("Time's up", () => ui.text("The seller folds the cloth away. Press o to make your offer."))
  key_hints([("o", "offer"), ("p", "pass")])
  if is_typed("o") { state.open_offer() }
  if is_typed("p") { state.pass() }
}

// Q is right beside the keys that make marks, and a bundle takes a quarter of an hour.
fn leaving_question(edit state: App) {
  card("Leave the shop?", () => ui.text("You haven't finished this bundle."))
  key_hints([("y", "leave"), ("Esc", "stay")])
  if is_typed("y") { ui.quit() }
  if is_typed("n") or ui.is_pressed(:escape) { state.is_leaving = false }
}

fn header(state: App) {
  if state.screen is :guide | :ledger {
    return ui.row(gap: 2, () => {
      ui.label("The Invisible Mend: bundle {state.seed}", style: styles.strong, width: :fill)
      if state.is_clock_running() { clock(state.lot.time_left) }
    })
  }

  lot = state.lot
  ui.row(gap: 2, () => {
    title = "Cloth {state.done.size + 1} of {bundle_size}: {lot.tweed.title()}"
    ui.label(title, style: styles.strong, width: :fill)
    ui.label("profit {pounds(bundle.profit(state.lots_so_far()))}")
    if lot.is_open() {
      clock(lot.time_left)
    } else {
      ui.label("named {lot.named_count()}/{lot.cloth.flaws.size}", style: styles.strong)
    }
  })
}

fn clock(time_left: Duration) {
  style = if time_left <= warning_time { styles.alarm } else { styles.strong }
  ui.label(clock_text(time_left), style: style)
}

// This rounds up, so that 0:00 means that there's no time left.
fn clock_text(time: Duration) -> Text {
  seconds = time.round_up(1s).seconds()
  "{seconds / 60}:{(seconds % 60).zero_pad(2)}"
}
