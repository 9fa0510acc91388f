// What the screen shows, and what each key does.
import extra/term_ui as ui
import extra/tui { Key, Run }
import ./app { App }
import ./appraisal { Mark }
import ./cause { Kind }
import ./chalk
import ./grid { Spot }
import ./paint { Scene }
import ./sheen
import ./widgets { is_typed, key_hints, pounds }
import ./yarn { Crossing }
import ./zoom { Zoom }

// How often the light moves.
const tick = 200ms

// With Shift, the cursor takes this many steps at once.
const stride: i8 = 6

table Direction | arrow: Key | letter: Char | capital: Char | right: i8 | down: i8 {
  west          | :left      | 'h'          | 'H'           | -1        | 0
  south         | :down      | 'j'          | 'J'           | 0         | 1
  north         | :up        | 'k'          | 'K'           | 0         | -1
  east          | :right     | 'l'          | 'L'           | 1         | 0
}

// This runs again after every key or timer, so change the state only inside a handler.
pub fn show(edit state: App) {
  ui.label("The Invisible Mend: {state.lot.tweed.title()}", style: chalk.strong)
  _ = ui.every("tick", tick)  // This only makes the view run again.
  cloth_on_table(state)
  tally(state.lot.marks)
  key_hints([
    ("arrows", "move"),
    ("+ -", "zoom"),
    ("x", "erase"),
    ("Tab", "next mark"),
    ("q", "quit"),
  ])
  looking_keys(edit state)
  marking_keys(edit state)
  if is_typed("q") { ui.quit() }
}

fn cloth_on_table(state: App) {
  scene = Scene {
    fabric: state.lot.cloth.fabric,
    zoom: state.zoom,
    cursor: state.cursor,
    light: sheen.light_at(ui.elapsed()),
    marks: state.lot.marks,
  }

  ui.canvas((edit frame) => paint.draw(edit frame, scene))
  ui.row(gap: 2, () => {
    ui.label(zoom_gauge(state.zoom))
    ui.spacer()
    if state.zoom.scale > 1 {
      ui.label(crossing_text(scene.fabric.at(state.cursor), state.cursor))
    }
  })
}

// Shows the key for each kind of mark, what that kind costs, and what the marks add up to.
fn tally(marks: [Mark]) {
  ui.row(gap: 2, () => {
    for kind in Kind.all {
      count = marks.count(mark => mark.kind == kind)
      runs: List<Run> = [
        Run { text: " {key_for(kind)} ", style: chalk.mark_style(kind) },
        Run { text: " {kind.title} {count}×{pounds(kind.cost)}" },
      ]
      ui.styled_text(runs, wraps: false)
    }

    ui.spacer()
    ui.label("estimate {pounds(appraisal.estimate(marks))}", style: chalk.strong)
  })
}

fn key_for(kind: Kind) -> Text { "{Int(kind) + 1}" }

fn marking_keys(edit state: App) {
  for kind in Kind.all {
    if is_typed(key_for(kind)) { state.mark(kind) }
  }

  if is_typed("x") { state.erase() }
  if ui.is_pressed(:tab) { state.visit_next_mark() }
}

fn zoom_gauge(zoom: Zoom) -> Text {
  dots = Zoom.all.map(level => if Int(level) <= Int(zoom) { "●" } else { "○" }).join("")
  "{dots} {zoom.title}"
}

fn crossing_text(crossing: Crossing, spot: Spot) -> Text {
  warp = "{crossing.warp.dye.name} end {spot.end + 1}"
  weft = "{crossing.weft.dye.name} pick {spot.pick + 1}"
  if crossing.top is :warp { "{warp} over {weft}" } else { "{warp} under {weft}" }
}

fn looking_keys(edit state: App) {
  for way in Direction.all {
    if ui.is_pressed(way.arrow) or ui.is_pressed(:char(way.letter)) {
      state.move_cursor(way.right, way.down)
    }

    if ui.is_pressed(way.arrow, mods: :shift) or ui.is_pressed(:char(way.capital)) {
      state.move_cursor(way.right * stride, way.down * stride)
    }
  }

  if is_typed("+=") { state.zoom = state.zoom.closer() }
  if is_typed("-_") { state.zoom = state.zoom.farther() }
}
