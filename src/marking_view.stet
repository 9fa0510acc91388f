// The table before the deal, where the player marks the cloth and chalks a piece.
import colors { ColorSupport }
import extra/term_ui as ui
import extra/tui { Run }
import ./app { App }
import ./appraisal { Mark }
import ./bundle
import ./cause { Kind }
import ./styles
import ./table_view
import ./tailor { Order }
import ./widgets { is_typed, key_for, key_hints, kind_badge, pounds }

pub fn show(edit state: App, palette: ColorSupport) {
  table_view.cloth(state, palette)
  table_view.status_line(state)
  tally(state.lot.marks)
  order_book(bundle.open_orders(state.done), state.lot.piece?.order)
  key_hints([
    ("arrows", "move"),
    ("+ -", "zoom"),
    ("x", "erase"),
    ("Tab", "next mark"),
    ("o", "offer"),
    ("?", "guide"),
    ("q", "quit"),
  ])

  table_view.shared_keys(edit state)
  marking_keys(edit state)
}

// Shows the key for each kind of mark, what that kind costs, and what the marks add up to.
fn tally(marks: [Mark]) {
  ui.row(gap: 2, () => {
    for kind in Kind.all {
      count = marks.count(mark => mark.kind == kind)
      runs: List<Run> = [
        kind_badge(kind),
        Run { text: " {kind.title} {count}×{pounds(kind.cost)}" },
      ]
      ui.styled_text(runs, wraps: false)
    }

    ui.spacer()
    ui.label("estimate {pounds(appraisal.estimate(marks))}", style: styles.strong)
  })
}

// Shows each open order's key and fee, and which one is chalked.
fn order_book(open: [Order], chalked: Order?) {
  ui.row(gap: 2, () => {
    if open.is_empty() { ui.label("Every order is filled.", style: styles.quiet) }
    for order in open {
      text = " {order.name} {pounds(order.fee)}"
      runs: List<Run> = if chalked == order {
        [Run { text: "{order.key}{text} (chalked)", style: styles.piece }]
      } else {
        [Run { text: order.key, style: styles.strong }, Run { text }]
      }

      ui.styled_text(runs, wraps: false)
    }

    ui.spacer()
    if chalked is not none { key_hints([("0", "rub out")]) }
  })
}

fn marking_keys(edit state: App) {
  for kind in Kind.all {
    if is_typed(key_for(kind)) { state.mark(kind) }
  }

  for order in Order.all {
    if is_typed(order.key) { state.chalk(order) }
  }

  if is_typed("x") { state.erase() }
  if is_typed("0") { state.rub_out() }
  if is_typed("o") { state.open_offer() }
}
