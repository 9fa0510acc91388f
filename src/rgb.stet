// Colors, and the ways that light and age change them.

pub data Rgb { red: u8, green: u8, blue: u8 }

// Makes a color from its usual hexadecimal form, such as 0xff8000.
pub fn Rgb.new(hex: u32) -> Rgb {
  Rgb { red: u8.wrap(hex >> 16), green: u8.wrap(hex >> 8), blue: u8.wrap(hex) }
}

// The color under more or less light, where 100 percent leaves it as it is.
pub fn Rgb.lit(self, percent: Int) -> Rgb {
  Rgb {
    red: channel(@red * percent / 100),
    green: channel(@green * percent / 100),
    blue: channel(@blue * percent / 100),
  }
}

// Moves part of the way to another color.
pub fn Rgb.toward(self, other: Rgb, percent: Int) -> Rgb {
  Rgb {
    red: channel(@red + (Int(other.red) - @red) * percent / 100),
    green: channel(@green + (Int(other.green) - @green) * percent / 100),
    blue: channel(@blue + (Int(other.blue) - @blue) * percent / 100),
  }
}

// How light the color looks, from 0 to 255.
pub fn Rgb.lightness(self) -> Int { @lightness_in_hundredths() / 100 }

pub fn Rgb.lightness_in_hundredths(self) -> Int {
  30 * Int(@red) + 59 * Int(@green) + 11 * Int(@blue)
}

// How unlike two colors are, to someone who can't tell their hues apart.
pub fn Rgb.contrast(self, other: Rgb) -> Int { (@lightness() - other.lightness()).abs() }

fn channel(level: Int) -> u8 { u8(level.clamp(0, 255)) }

// Adds colors up, to find their average.
pub data Blend { red: Int = 0, green: Int = 0, blue: Int = 0, count: Int = 0 }

pub fn Blend.add(edit self, color: Rgb) {
  @red += color.red
  @green += color.green
  @blue += color.blue
  @count += 1
}

pub fn Blend.mean(self) -> Rgb {
  require @count > 0

  Rgb { red: u8(@red / @count), green: u8(@green / @count), blue: u8(@blue / @count) }
}

expect Rgb(0x00c864).toward(Rgb(0x640064), 25) == Rgb(0x199664)
expect Rgb(0x640000).contrast(Rgb(0x006400)) == 29
expect Rgb(0xc86400).lit(150) == Rgb(0xff9600)
expect Rgb(0xff8001) == Rgb { red: 255, green: 128, blue: 1 }
