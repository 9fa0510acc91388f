// The colors that mean something in the interface.
import extra/tui { Color, Style }
import ./cause { Kind }

table color_of(kind: Kind) -> Color {
  :loom_fault => :rgb(110, 205, 255)
  :wear       => :rgb(255, 140, 105)
  :mend       => :rgb(145, 230, 140)
}

// A mark is its kind's letter, on a block of its color.
pub fn mark_style(kind: Kind) -> Style {
  Style { color: color_of(kind), background: :black, bold: true, reverse: true }
}

pub const strong = Style { bold: true }
pub const quiet = Style { dim: true }
