// Colors, and the ways that light and age change them.

pub data Rgb { red: u8, green: u8, blue: u8 }

// Makes a color from its usual hexadecimal form, such as 0xff8000.
pub fn Rgb.new(hex: u32) -> Rgb {
  Rgb { red: u8.wrap(hex >> 16), green: u8.wrap(hex >> 8), blue: u8.wrap(hex) }
}

expect Rgb(0xff8001) == Rgb { red: 255, green: 128, blue: 1 }
