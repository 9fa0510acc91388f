const peat = Pixel.cloth(Rgb(0x533e31))
const oatmeal = Pixel.cloth(Rgb(0xb5a586))
const cursor = Pixel.overlay(Rgb(0xfff04a))

test "a cell's upper half is its text, and its lower half is its background" {
  expected = ("▀", Style { color: :rgb(0x53, 0x3e, 0x31), background: :rgb(0xb5, 0xa5, 0x86) })
  expect cell(peat, oatmeal, :afar, :true_color) == expected
  expect cell(peat, oatmeal, :in_hand, :ansi256) == expected
}

test "with 256 colors, distant cloth is gray and an overlay isn't" {
  (_, style) = cell(:cloth(Rgb(0x807d60)), cursor, :afar, :ansi256)
  expect style.color == :rgb(124, 124, 124) and style.background == :rgb(0xff, 0xf0, 0x4a)
}

test "with fewer colors, the pattern is in the characters" {
  palette = each(ColorSupport.ansi16, :no_color, :plain)
  pairs = [(peat, peat), (oatmeal, oatmeal), (oatmeal, peat), (peat, oatmeal), (peat, cursor)]
  expect pairs.map(((upper, lower)) => cell(upper, lower, :in_hand, palette).0).join("") == " █▀▄+"
  expect pairs.map(((upper, lower)) => cell(upper, lower, :glass, palette).0).join("") == "░▓▀▄+"
}
