// Small pieces that several screens share.
import extra/term_ui as ui
import extra/tui { Run, Style }
import ./cause { Kind }
import ./styles

// Returns true when any one of these characters is typed.
pub fn is_typed(keys: Str) -> Bool { keys.char_list().any(key => ui.is_pressed(:char(key))) }

// Under tmux, the keypad's Enter sends a line feed, which is read as Ctrl-J.
pub fn is_enter_pressed() -> Bool {
  ui.is_pressed(:enter) or ui.is_pressed(:char('j'), mods: :ctrl)
}

// A row of keys, each with what it does.
pub fn key_hints(hints: [(Str, Str)]) {
  var runs = List<Run>()
  for (keys, action) in hints {
    runs.push(Run {
      text: if runs.is_empty() { "{keys}" } else { "  {keys}" },
      style: styles.strong,
    })

    runs.push(Run { text: " {action}", style: styles.quiet })
  }

  ui.styled_text(runs, wraps: false)
}

pub fn key_for(kind: Kind) -> Text { "{Int(kind) + 1}" }

// The key that makes this kind of mark, in the mark's colors.
pub fn kind_badge(kind: Kind) -> Run { Run { text: " {key_for(kind)} ", style: styles.mark(kind) } }

// A box in the middle of the room that the other rows leave.
pub fn card(title: Str, width: Size = 72, children: fn()) {
  ui.spacer()
  ui.row(() => {
    ui.spacer()
    ui.panel(title, width: :fixed(width), gap: 1, padding: (2, 1), children)
    ui.spacer()
  })

  ui.spacer()
}

pub fn ledger_line(item: Str, amount: Str, style: Style = Style {}) {
  ui.row(gap: 1, style: style, () => {
    ui.label(item)
    ui.spacer()
    ui.label(amount)
  })
}

pub fn pounds(amount: Int) -> Text {
  if amount < 0 { "-£{-amount}" } else { "£{amount}" }
}

expect pounds(0) == "£0" and pounds(-35) == "-£35"
