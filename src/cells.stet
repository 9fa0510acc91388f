// Shows two pixels in one cell, as well as the terminal's colors allow.
import colors { ColorSupport }
import extra/tui { Style }
import ./rgb { Rgb }
import ./styles { ink }
import ./zoom { Zoom }

// An overlay is anything that's drawn over the cloth, such as the cursor or an outline.
pub type Pixel = cloth(Rgb) | overlay(Rgb)

const shades = [" ", "░", "▒", "▓", "█"]

// With few colors, a cell can't give each of its two pixels a color of its own.
pub table has_few_colors(palette: ColorSupport) -> Bool {
  :true_color or :ansi256        => false
  :ansi16 or :no_color or :plain => true
}

pub fn cell(upper: Pixel, lower: Pixel, zoom: Zoom, palette: ColorSupport) -> (Str, Style) {
  if has_few_colors(palette) { return shaded(upper, lower, zoom) }

  // These colors are too far apart to show a shimmer, but the grays among them aren't.
  if palette is :ansi256 and zoom.span > 1 { return halves(upper.gray(zoom), lower.gray(zoom)) }
  halves(upper.color(), lower.color())
}

fn halves(upper: Rgb, lower: Rgb) -> (Str, Style) {
  ("▀", Style { color: ink(upper), background: ink(lower) })
}

fn shaded(upper: Pixel, lower: Pixel, zoom: Zoom) -> (Str, Style) {
  for pixel in [upper, lower] {
    if pixel is :overlay(color) {
      return ("+", Style { color: ink(color), background: :black, bold: true })
    }
  }

  (above, below) = (shade_of(upper.color(), zoom), shade_of(lower.color(), zoom))
  glyph = if above >= below + 2 {
    "▀"
  } else if below >= above + 2 {
    "▄"
  } else {
    shades[max(above, below)]
  }

  (glyph, Style { color: :white, background: :black })
}

fn shade_of(color: Rgb, zoom: Zoom) -> Int {
  // With a pixel for each crossing, a clear pattern matters more than the tones in between.
  if zoom is :in_hand {
    return if color.lightness() < 135 { 0 } else { 4 }
  }

  [32, 72, 124, 172].count(least => stretched(color, zoom) >= least)
}

fn Pixel.color(self) -> Rgb {
  match self {
    :cloth(color) | :overlay(color) => color
  }
}

fn Pixel.gray(self, zoom: Zoom) -> Rgb {
  :cloth(color) = self else return @color()
  level = stretched(color, zoom)
  Rgb { red: level, green: level, blue: level }
}

// Crossings that are blended together all come out near a middle gray, so this spreads them apart.
fn stretched(color: Rgb, zoom: Zoom) -> u8 {
  gain = if zoom.span > 1 { 2 } else { 1 }
  u8((120 + gain * (color.lightness() - 120)).clamp(0, 255))
}
