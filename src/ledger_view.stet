// The screen that sums up a bundle.
import extra/term_ui as ui
import ./app { App }
import ./bundle
import ./lot { Lot }
import ./styles
import ./widgets { card, is_enter_pressed, key_hints, ledger_line, pounds }

pub fn show(edit state: App) {
  lots = state.lots_so_far()
  (made, best) = (bundle.profit(lots), bundle.best_profit(lots))
  card("The day's takings", width: 78, () => {
    ui.column(() => {
      ledger_line("", columns(["named", "worth", "paid", "piece", "profit"]), styles.quiet)
      for lot in lots { ledger_line(lot.tweed.title(), figures(lot)) }
      ui.separator()
      ledger_line("Your profit", pounds(made), styles.strong)
      ledger_line("With a perfect eye and perfect nerve", pounds(best), styles.quiet)
    })

    ui.text(bundle.reputation(made, best))
  })

  key_hints([("Enter", "another bundle"), ("q", "quit")])
  if is_enter_pressed() { state.begin_next_bundle() }
}

fn figures(lot: Lot) -> Text {
  named = "{lot.named_count()}/{lot.cloth.flaws.size}"
  paid = if lot.outcome is some(:bought(price)) { pounds(price) } else { "-" }
  piece = if lot.piece_profit() is some(amount) { pounds(amount) } else { "-" }
  columns([named, pounds(lot.value()), paid, piece, pounds(lot.profit())])
}

fn columns(cells: [Str]) -> Text { cells.map(cell => cell.pad_start(6)).join(" ") }
