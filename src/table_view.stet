// The screen with the cloth on the table, where the player looks it over and marks it.
import colors { ColorSupport }
import extra/term_ui as ui
import extra/tui { Key, Run }
import ./app { App }
import ./appraisal { Mark }
import ./bundle
import ./cause { Kind }
import ./chalk
import ./grid { Spot }
import ./lot { Outcome }
import ./paint { Scene }
import ./review
import ./sheen
import ./tailor { Order }
import ./widgets { is_typed, key_for, key_hints, kind_badge, pounds }
import ./yarn { Crossing }
import ./zoom { Zoom }

// With Shift, the cursor takes this many steps at once.
const stride: i8 = 6

table Direction | arrow: Key | letter: Char | capital: Char | right: i8 | down: i8 {
  west          | :left      | 'h'          | 'H'           | -1        | 0
  south         | :down      | 'j'          | 'J'           | 0         | 1
  north         | :up        | 'k'          | 'K'           | 0         | -1
  east          | :right     | 'l'          | 'L'           | 1         | 0
}

pub fn show(edit state: App, palette: ColorSupport) {
  cloth_on_table(state, palette)
  looking_keys(edit state)
  if ui.is_pressed(:tab) { state.visit_next() }
  if is_typed("?") { state.screen = :guide }
  if state.lot.outcome is some(outcome) {
    review_lines(state, outcome)
    next = if state.waiting.is_empty() { "add it all up" } else { "next cloth" }
    key_hints([
      ("arrows", "move"),
      ("+ -", "zoom"),
      ("Tab", "next flaw"),
      ("n", next),
      ("?", "guide"),
      ("q", "quit"),
    ])
    if is_typed("n") { state.next_cloth() }
  } else {
    tally(state.lot.marks)
    order_book(bundle.open_orders(state.done), state.lot.piece?.order)
    key_hints([
      ("arrows", "move"),
      ("+ -", "zoom"),
      ("x", "erase"),
      ("Tab", "next mark"),
      ("o", "offer"),
      ("?", "guide"),
      ("q", "quit"),
    ])
    marking_keys(edit state)
  }
}

fn review_lines(state: App, outcome: Outcome) {
  proved require not state.lot.is_open()

  (headline, explanation) = review.remarks(state.lot, state.cursor)
  ui.text(review.verdict(state.lot, outcome), style: chalk.strong)
  ui.label(headline)
  ui.label(explanation, style: chalk.quiet)
}

fn cloth_on_table(state: App, palette: ColorSupport) {
  revealed = state.lot.revealed_flaws()
  scene = Scene {
    fabric: state.lot.cloth.fabric,
    zoom: state.zoom,
    focus: state.cursor,
    palette,
    has_cursor: true,
    light: sheen.light_at(state.now),
    marks: state.lot.marks,
    revealed,
    piece: state.lot.piece?.area(),
  }

  ui.canvas((edit frame) => paint.draw(edit frame, scene))
  ui.row(gap: 2, () => {
    ui.label(zoom_gauge(state.zoom))
    if state.zoom.scale > 1 {
      ui.spacer()
      ui.label(crossing_text(scene.fabric.at(state.cursor), state.cursor))
    }

    // After the deal, the cloth needs every other row to show whole at 80 by 24.
    if state.zoom is :afar and not state.lot.is_open() and state.lot.piece is some(piece) {
      ui.label(
        review.piece_verdict(state.lot, piece),
        style: chalk.strong,
        align: :right,
        width: :fill,
      )
    }
  })
}

// Shows the key for each kind of mark, what that kind costs, and what the marks add up to.
fn tally(marks: [Mark]) {
  ui.row(gap: 2, () => {
    for kind in Kind.all {
      count = marks.count(mark => mark.kind == kind)
      runs: List<Run> = [
        kind_badge(kind),
        Run { text: " {kind.title} {count}×{pounds(kind.cost)}" },
      ]
      ui.styled_text(runs, wraps: false)
    }

    ui.spacer()
    ui.label("estimate {pounds(appraisal.estimate(marks))}", style: chalk.strong)
  })
}

// Shows each open order's key and fee, and which one is chalked.
fn order_book(open: [Order], chalked: Order?) {
  ui.row(gap: 2, () => {
    if open.is_empty() { ui.label("Every order is filled.", style: chalk.quiet) }
    for order in open {
      text = " {order.name} {pounds(order.fee)}"
      runs: List<Run> = if chalked == order {
        [Run { text: "{order.key}{text} (chalked)", style: chalk.piece_style }]
      } else {
        [Run { text: order.key, style: chalk.strong }, Run { text }]
      }

      ui.styled_text(runs, wraps: false)
    }

    ui.spacer()
    if chalked is not none { key_hints([("0", "rub out")]) }
  })
}

fn marking_keys(edit state: App) {
  for kind in Kind.all {
    if is_typed(key_for(kind)) { state.mark(kind) }
  }

  for order in Order.all {
    if is_typed(order.key) { state.chalk(order) }
  }

  if is_typed("x") { state.erase() }
  if is_typed("0") { state.rub_out() }
  if is_typed("o") { state.open_offer() }
}

fn zoom_gauge(zoom: Zoom) -> Text {
  dots = Zoom.all.map(level => if Int(level) <= Int(zoom) { "●" } else { "○" }).join("")
  "{dots} {zoom.title}"
}

fn crossing_text(crossing: Crossing, spot: Spot) -> Text {
  warp = "{crossing.warp.dye.name} end {spot.end + 1}"
  weft = "{crossing.weft.dye.name} pick {spot.pick + 1}"
  if crossing.is_hole() { return "{warp} and {weft} are gone here" }
  if crossing.top is :warp { "{warp} over {weft}" } else { "{warp} under {weft}" }
}

fn looking_keys(edit state: App) {
  // Moving and zooming leave Tab's tour alone: both its stops and the player's place among them.
  claim identical(state.lot, old state.lot) and identical(state.tour, old state.tour)

  for way in Direction.all {
    if ui.is_pressed(way.arrow) or ui.is_pressed(:char(way.letter)) {
      state.move_cursor(way.right, way.down)
    }

    if ui.is_pressed(way.arrow, mods: :shift) or ui.is_pressed(:char(way.capital)) {
      state.move_cursor(way.right * stride, way.down * stride)
    }
  }

  if is_typed("+=") { state.zoom = state.zoom.closer() }
  if is_typed("-_") { state.zoom = state.zoom.farther() }
}
