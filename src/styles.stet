// The colors and styles that mean something in the interface.
import extra/tui { Color, Style }
import ./cause { Kind }
import ./rgb { Rgb }

pub const cursor_color = Rgb(0xfff04a)
pub const piece_color = Rgb(0xf5a0ff)

pub table color_of(kind: Kind) -> Rgb {
  :loom_fault => Rgb(0x6ecdff)
  :wear       => Rgb(0xff8c69)
  :mend       => Rgb(0x91e68c)
}

pub fn ink(color: Rgb) -> Color { :rgb(color.red, color.green, color.blue) }

// A mark is its kind's letter, on a block of its color.
pub fn mark(kind: Kind) -> Style {
  Style { color: ink(color_of(kind)), background: :black, bold: true, reverse: true }
}

pub const piece = Style { color: ink(piece_color), background: :black, bold: true }
pub const strong = Style { bold: true }
pub const quiet = Style { dim: true }
pub const alarm = Style { color: :red, bold: true, reverse: true }
