// What the screen shows, and what each key does.
import extra/term_ui as ui
import extra/tui { Color, Frame, Style }
import ./draft { Draft }
import ./grid { Spot }
import ./tweeds { Tweed }

// This runs again after every key or timer, so change the state only inside a handler.
pub fn show(tweed: Tweed) {
  ui.label("The Invisible Mend: {tweed.title()}", style: Style { bold: true })
  ui.canvas((edit frame) => paint(edit frame, tweed.draft()))
  if ui.is_pressed(:char('q'), help: "quit") { ui.quit() }
  ui.key_help()
}

// A cell is twice as tall as it's wide, so it shows two crossings, one above the other.
fn paint(edit frame: Frame, plan: Draft) {
  for row in 0..frame.rows {
    for column in 0..frame.columns {
      color = color_at(plan, column, 2 * row)
      background = color_at(plan, column, 2 * row + 1)
      frame.put(column, row, "▀", Style { color, background })
    }
  }
}

fn color_at(plan: Draft, pick: Int, end: Int) -> Color {
  spot = Spot.at(pick, end) else return :black
  color = plan.crossing(spot).upper().dye.color
  :rgb(color.red, color.green, color.blue)
}
