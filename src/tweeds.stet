// The pattern book: traditional tweeds, and the colors that they come in.
import ./draft { ColorOrder, Draft, Threading, Treadling }
import ./yarn { Dye }

// The sequences are used for treadlings as well as threadings.
const straight: Threading = [0, 1, 2, 3]
const broken: Threading = [0, 1, 2, 3, 0, 1, 2, 3, 1, 0, 3, 2, 1, 0, 3, 2]
const opposites: Threading = [0, 2]
const paired: Threading = [0, 0, 2, 2]

pub table Pattern | title: Str        | threading: Threading | treadling: Treadling {
  herringbone     | "herringbone"     | broken               | straight
  houndstooth     | "houndstooth"     | straight             | straight
  glen_check      | "glen check"      | straight             | straight
  gun_club        | "gun club check"  | straight             | straight
  overcheck       | "overcheck twill" | straight             | straight
  diamond         | "broken diamond"  | broken               | broken
  hopsack         | "striped hopsack" | paired               | paired
  donegal         | "Donegal"         | opposites            | opposites
}

pub table Colorway | dark: Dye | light: Dye | accent: Dye {
  moorland         | :peat     | :oatmeal   | :rust
  forest           | :moss     | :straw     | :rust
  coast            | :navy     | :mist      | :gorse
  city             | :charcoal | :mist      | :madder
  hillside         | :heather  | :oatmeal   | :lovat
  autumn           | :peat     | :straw     | :lovat
}

// A stripe is a dye, and how many threads of it lie side by side.
fn stripes(runs: [(Dye, Size)]) -> ColorOrder {
  runs.flat_map(((dye, count)) => List.filled(count, dye))
}

// Alternates two dyes in stripes of one width, for this many threads.
fn alternating(first: Dye, second: Dye, width: Int, count: Size) -> ColorOrder {
  require width > 0 and count > 0

  List.filled_by(count, at => if at / width % 2 == 0 { first } else { second })
}

// Returns the order of the colors in the warp and in the weft.
fn color_orders(pattern: Pattern, colors: Colorway) -> (ColorOrder, ColorOrder) {
  (dark, light, accent) = (colors.dark, colors.light, colors.accent)
  match pattern {
    :herringbone | :diamond | :donegal => ([dark], [light])
    :houndstooth => both_ways(alternating(dark, light, 4, 8))
    :glen_check => both_ways(alternating(dark, light, 4, 24) + alternating(dark, light, 2, 24))
    :gun_club => both_ways(stripes([(dark, 4), (light, 4), (accent, 4), (light, 4)]))
    :overcheck => (
      stripes([(dark, 16), (accent, 2), (dark, 18)]),
      stripes([(light, 16), (accent, 2), (light, 18)]),
    )
    :hopsack => (stripes([(dark, 12), (accent, 4), (dark, 8)]), [light])
  }
}

fn both_ways(order: ColorOrder) -> (ColorOrder, ColorOrder) { (order, order) }

pub data Tweed { pattern: Pattern, colors: Colorway, grain: u32 = 0 }

pub fn Tweed.title(self) -> Text {
  "{@colors.dark.name} and {@colors.light.name} {@pattern.title}"
}

pub fn Tweed.draft(self) -> Draft {
  (warp_colors, weft_colors) = color_orders(@pattern, @colors)
  Draft {
    threading: @pattern.threading,
    treadling: @pattern.treadling,
    warp_colors,
    weft_colors,
    fleck: if @pattern is :donegal { @colors.accent } else { none },
    grain: @grain,
  }
}
