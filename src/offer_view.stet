// The screen for making an offer. All that it says comes from the player's marks and chalk and
// the seller's mood, and none of it from the cloth's flaws.
import extra/term_ui as ui
import ./app { App }
import ./appraisal { Mark, estimate, sound_value }
import ./cause { Kind }
import ./seller { Mood, share_of, wrong_mark_penalty }
import ./styles
import ./tailor { Order }
import ./widgets { card, is_enter_pressed, is_typed, key_hints, ledger_line, pounds }

pub fn show(edit state: App) {
  card("Your offer", () => {
    reckoning(state.lot.marks)

    // These are one text, so that in a short window they give way before the amount does.
    var words = advice(state.lot.seller.mood, estimate(state.lot.marks))
    if state.lot.piece is some(piece) { words.add("\n\n{stake(piece.order)}") }
    ui.text(words)
    ui.label("You offer £{state.amount.text()}_", style: styles.strong)
  })

  var hints: List<(Str, Str)> = [("0-9", "amount"), ("Enter", "offer it"), ("p", "pass")]
  if state.lot.can_inspect() { hints.push(("Esc", "look again")) }
  key_hints(hints)

  for digit in 0..=9 {
    if is_typed("{digit}") { state.amount.type_digit(digit) }
  }

  if is_typed(".,") { state.amount.type_point() }

  // Some terminals send Ctrl-H for Backspace.
  if ui.is_pressed(:backspace) or ui.is_pressed(:char('h'), mods: :ctrl) {
    state.amount.backspace()
  }

  if is_enter_pressed() { state.make_offer() }
  if is_typed("p") { state.pass() }
  if state.lot.can_inspect() and ui.is_pressed(:escape) { state.show_table() }
}

fn reckoning(marks: [Mark]) {
  ui.column(() => {
    ledger_line("A sound length fetches", pounds(sound_value))
    for kind in Kind.all {
      count = marks.count(mark => mark.kind == kind)
      ledger_line(
        "{kind.title}: {count} marked, at {pounds(kind.cost)}",
        pounds(-count * kind.cost),
      )
    }

    ui.separator()
    ledger_line("By your marks, it's worth", pounds(estimate(marks)), styles.strong)
  })
}

fn advice(mood: Mood, worth: Int) -> Text {
  prospect = if worth > 0 {
    (least, most) = (share_of(worth, mood.least), share_of(worth, mood.most))
    "If each mark names one flaw, and no flaw is marked twice, her lowest price is between {pounds(least)} and {pounds(most)}."
  } else {
    "She won't believe that it's worthless."
  }

  "The seller is {mood.words}. {prospect} Each wrong mark adds {pounds(wrong_mark_penalty)}, and she hears only one offer."
}

fn stake(order: Order) -> Text {
  "You've chalked the {order.name}. If you buy, it earns {pounds(order.fee)} if it's clean, and loses as much if it's spoiled."
}
