// The table after the deal, where the player is shown what she found and what she missed.
import colors { ColorSupport }
import extra/term_ui as ui
import ./app { App }
import ./lot { Outcome }
import ./review
import ./styles
import ./table_view
import ./widgets { is_typed, key_hints }

pub fn show(edit state: App, outcome: Outcome, palette: ColorSupport) {
  proved require not state.lot.is_open()

  table_view.cloth(state, palette)
  table_view.status_line(state, piece_note(state))
  review_lines(state, outcome)
  key_hints([
    ("arrows", "move"),
    ("+ -", "zoom"),
    ("Tab", "next flaw"),
    ("n", if state.waiting.is_empty() { "add it all up" } else { "next cloth" }),
    ("?", "guide"),
    ("q", "quit"),
  ])

  table_view.shared_keys(edit state)
  if is_typed("n") { state.next_cloth() }
}

// The piece's verdict goes in the status line, which has room for it from afar. If it had a line
// of its own, the cloth wouldn't show whole at 80 by 24.
fn piece_note(state: App) -> Text? {
  proved require not state.lot.is_open()

  if state.zoom is not :afar { return none }
  review.piece_verdict(state.lot, try state.lot.piece)
}

fn review_lines(state: App, outcome: Outcome) {
  proved require not state.lot.is_open()

  (headline, explanation) = review.remarks(state.lot, state.cursor)
  ui.text(review.verdict(state.lot, outcome), style: styles.strong)
  ui.label(headline)
  ui.label(explanation, style: styles.quiet)
}
