// The screen for the pocket guide, which is also the first thing that the player sees.
import colors { ColorSupport }
import extra/term_ui as ui
import extra/tui { Run }
import ./app { App }
import ./appraisal { sound_value }
import ./cause { Cause, Kind, how_to_tell }
import ./cells { has_few_colors }
import ./guide { topics }
import ./paint { Scene }
import ./sheen
import ./styles
import ./tailor { Order }
import ./widgets { is_enter_pressed, is_typed, key_hints, kind_badge, pounds }
import ./zoom { Zoom }

// Every screen fits in a window of this size.
const least_columns = 80
const least_rows = 24

// The guide has all of the window but the header.
const header_rows = 1

table in_brief(kind: Kind) -> Str {
  :loom_fault => "runs along one sound thread, from edge to edge"
  :wear       => "leaves threads thin and pale, or gone"
  :mend       => "is a neat square of new yarn, with a clear twist"
}

pub fn show(edit state: App, palette: ColorSupport) {
  // No key here changes the cursor, the zoom, or the cloth with its marks and its chalk.
  claim state.cursor == old state.cursor and state.zoom == old state.zoom
  claim identical(state.lot, old state.lot)

  ui.with_size((columns, rows) => {
    if state.guide.page.topic() is :introduction { warnings(palette, columns, header_rows + rows) }
    pictures(state, palette)
    match state.guide.page.topic() {
      :introduction => introduction()
      :flaw(cause) => flaw_caption(cause)
      :slub => {
        ui.label("A slub is no flaw at all.", style: styles.strong)
        ui.text("It shimmers like a snag, but it's thick, and goes over and under in turn.")
      }
      :orders => orders()
    }

    line_of_keys(state)
  })

  if ui.is_pressed(:right) or is_typed("l") { state.guide.turn(1) }
  if ui.is_pressed(:left) or is_typed("h") { state.guide.turn(-1) }
  if is_typed("c") { state.guide.toggle_cloth() }
  if is_enter_pressed() or ui.is_pressed(:escape) or is_typed("?") { state.show_table() }
}

// These are labels with no padding, so that they fit in 50 columns, and paragraphs give way first.
fn warnings(palette: ColorSupport, columns: Int, rows: Int) {
  if has_few_colors(palette) {
    ui.label("Too few colors: some flaws won't show from afar.", style: styles.alarm)
  }

  if columns < least_columns or rows < least_rows {
    ui.label(
      "Small window: under {least_columns} by {least_rows}, amounts may be cut.",
      style: styles.alarm,
    )
  }
}

fn pictures(state: App, palette: ColorSupport) {
  (page, light) = (state.guide.page, sheen.light_at(state.now))
  specimen = Scene {
    fabric: page.specimen.value,
    zoom: :glass,
    focus: page.focus,
    light,
    palette,
    piece: page.piece()?.area(),
  }

  ui.row(gap: 2, () => {
    if state.guide.is_cloth_held_up() {
      fabric = state.lot.cloth.fabric
      picture(Scene { fabric, zoom: :glass, focus: state.cursor, light, palette }, "your cloth")
    } else {
      picture(Scene { ..specimen, zoom: :in_hand }, Zoom.in_hand.title)
    }

    picture(specimen, specimen.zoom.title)
  })
}

fn picture(scene: Scene, label: Str) {
  ui.column(width: :fill, () => {
    ui.canvas((edit frame) => paint.draw(edit frame, scene))
    ui.label(label, style: styles.quiet, align: :right)
  })
}

fn line_of_keys(state: App) {
  turn = "page {state.guide.page.number + 1} of {topics.size}"
  var hints: List<(Str, Str)> = [("Enter", "to the cloth"), ("← →", turn)]
  if state.guide.page.can_compare() {
    hints.push(
      ("c", if state.guide.is_cloth_held_up() { "specimen again" } else { "compare with yours" })
    )
  }

  hints.push(("q", "quit"))
  key_hints(hints)
}

fn introduction() {
  ui.column(gap: 1, padding: (2, 0), () => {
    ui.text(
      "You've been offered five old tweeds, and have three minutes with each. A sound length resells for {pounds(sound_value)}. A flaw may shimmer, or show as a still line of the wrong color. Zoom in on each, and mark flaws:"
    )
    ui.column(() => {
      for kind in Kind.all {
        text = " {kind.title.pad_end(10)}  {pounds(-Int(kind.cost))}  {in_brief(kind)}"
        ui.styled_text([kind_badge(kind), Run { text }])
      }
    })

    ui.text(
      "Mark each flaw just once, and then make one offer. Each flaw that you name brings the seller's price down, and each that you miss comes out of your profit. → shows specimens. ← explains orders."
    )
  })
}

fn flaw_caption(cause: Cause) {
  text = " {cause.kind.title}, {pounds(cause.kind.cost)} off: {cause.title}"
  ui.styled_text([kind_badge(cause.kind), Run { text, style: styles.strong }])
  ui.text(how_to_tell(cause))
}

fn orders() {
  ui.column(gap: 1, padding: (2, 0), () => {
    ui.text(
      "A tailor has four orders for clean pieces. An order's key chalks its piece, with the top left corner at the cursor. A cloth holds one, and 0 rubs it out."
    )
    ui.column(() => {
      for order in Order.all {
        size = "{order.picks} picks by {order.ends} ends".pad_start(20)
        ui.styled_text([
          Run { text: " {order.key} ", style: styles.piece },
          Run { text: " {order.name.pad_end(10)}  {pounds(order.fee)}  {size}" },
        ])
      }
    })

    ui.text(
      "If you buy the cloth, the piece is cut. A clean one earns its fee, and fills its order for the rest of the bundle. If any flaw has changed a crossing in it, even a mend, it's spoiled: you lose as much as the fee, and the order stays open. Slubs do no harm."
    )
  })
}
