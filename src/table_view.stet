// What the table has both before and after the deal: the cloth, the line under it, and the keys
// for looking it over.
import colors { ColorSupport }
import extra/term_ui as ui
import extra/tui { Key }
import ./app { App }
import ./grid { Spot }
import ./paint { Scene }
import ./sheen
import ./styles
import ./widgets { is_typed }
import ./yarn { Crossing }
import ./zoom { Zoom }

// With Shift, the cursor takes this many steps at once.
const stride: i8 = 6

table Direction | arrow: Key | letter: Char | capital: Char | right: i8 | down: i8 {
  west          | :left      | 'h'          | 'H'           | -1        | 0
  south         | :down      | 'j'          | 'J'           | 0         | 1
  north         | :up        | 'k'          | 'K'           | 0         | -1
  east          | :right     | 'l'          | 'L'           | 1         | 0
}

pub fn cloth(state: App, palette: ColorSupport) {
  revealed = state.lot.revealed_flaws()
  scene = Scene {
    fabric: state.lot.cloth.fabric,
    zoom: state.zoom,
    focus: state.cursor,
    palette,
    has_cursor: true,
    light: sheen.light_at(state.now),
    marks: state.lot.marks,
    revealed,
    piece: state.lot.piece?.area(),
  }

  ui.canvas((edit frame) => paint.draw(edit frame, scene))
}

// Gives the zoom, and then the threads at the cursor if they can be made out, and any note.
pub fn status_line(state: App, note: Text? = none) {
  ui.row(gap: 2, () => {
    ui.label(zoom_gauge(state.zoom))
    if state.zoom.scale > 1 {
      ui.spacer()
      ui.label(crossing_text(state.lot.cloth.fabric.at(state.cursor), state.cursor))
    }

    if note is some(text) {
      ui.label(text, style: styles.strong, align: :right, width: :fill)
    }
  })
}

fn zoom_gauge(zoom: Zoom) -> Text {
  dots = Zoom.all.map(level => if Int(level) <= Int(zoom) { "●" } else { "○" }).join("")
  "{dots} {zoom.title}"
}

fn crossing_text(crossing: Crossing, spot: Spot) -> Text {
  warp = "{crossing.warp.dye.name} end {spot.end + 1}"
  weft = "{crossing.weft.dye.name} pick {spot.pick + 1}"
  if crossing.is_hole() { return "{warp} and {weft} are gone here" }
  if crossing.top is :warp { "{warp} over {weft}" } else { "{warp} under {weft}" }
}

pub fn shared_keys(edit state: App) {
  looking_keys(edit state)
  if ui.is_pressed(:tab) { state.visit_next() }
  if is_typed("?") { state.open_guide() }
}

fn looking_keys(edit state: App) {
  // Moving and zooming leave Tab's tour alone: both its stops and the player's place among them.
  claim identical(state.lot, old state.lot) and identical(state.tour, old state.tour)

  for way in Direction.all {
    if ui.is_pressed(way.arrow) or ui.is_pressed(:char(way.letter)) {
      state.move_cursor(way.right, way.down)
    }

    if ui.is_pressed(way.arrow, mods: :shift) or ui.is_pressed(:char(way.capital)) {
      state.move_cursor(way.right * stride, way.down * stride)
    }
  }

  if is_typed("+=") { state.zoom = state.zoom.closer() }
  if is_typed("-_") { state.zoom = state.zoom.farther() }
}
