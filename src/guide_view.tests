import ./player { Player, prose }

const few_colors = "Too few colors: some flaws won't show from afar."
const small_window = "Small window: under 80 by 24, amounts may be cut."

fn at_the_guide(palette: ColorSupport, size: (Int, Int)) -> Player {
  var player = Player([], size)
  (player.palette, player.state.screen) = (palette, :guide)
  player
}

fn warnings_on(screen: Str) -> List<Str> {
  [few_colors, small_window].filter(warning => screen.contains(warning))
}

test "at 80 by 24, the first page warns of fewer than 256 colors, and keeps all its words" {
  var poor = at_the_guide(each(:ansi16, :no_color, :plain), (80, 24))
  var rich = at_the_guide(each(:ansi256, :true_color), (80, 24))
  (on_poor, on_rich) = (poor.press(""), rich.press(""))
  expect warnings_on(on_poor) == [few_colors] and warnings_on(on_rich) == []
  for line in on_rich.lines().filter(line => not line.contains("▀")) {
    expect on_poor.lines().has(line)
  }

  expect not on_poor.contains("…")
}

test "the warning of a small window comes and goes as it's resized" {
  small = each((79, 24), (80, 23))
  var player = at_the_guide(:true_color, small)
  expect warnings_on(player.press("")) == [small_window]
  player.session.resize((80, 24))
  expect warnings_on(player.press("")) == []
  player.session.resize(small)
  expect warnings_on(player.press("")) == [small_window]
}

test "at 50 by 12 with 16 colors, both warnings show in full, and the game plays on" {
  var player = at_the_guide(:ansi16, (50, 12))
  screen = player.press("")
  expect warnings_on(screen) == [few_colors, small_window]
  expect screen.contains("Enter to the cloth")
  expect player.press("\r").contains("Cloth 1 of 5")
}

type Columns = Int where 50 <= it <= 110
type Rows = Int where 12 <= it <= 36

test "down to 50 by 12, each warning shows in full just while it applies" (
  palette: ColorSupport,
  sizes: [(Columns, Rows); 4],
) {
  var player = at_the_guide(palette, (80, 24))
  for (columns, rows) in sizes {
    player.session.resize((columns, rows))
    screen = player.press("")
    expect screen.contains(few_colors) == (palette is not :ansi256 | :true_color)
    expect screen.contains(small_window) == (columns < 80 or rows < 24)
    expect screen.contains("Enter to the cloth")
    expect warnings_on(player.press("l")) == [] and player.press("h").contains("page 1 of")
  }
}

test "nothing is cut short unless the guide warned of it" (
  seed: u32,
  columns: Columns,
  rows: Rows,
) {
  set_time_limit(120s)
  var player = Player.with_bundle(seed, (columns, rows))
  is_warned = player.press("?").contains(small_window)
  for keys in ["", "\r1L3", "++++", "o", "999\r", "\t", "nop".repeat(4) + "n"] {
    screen = player.press(keys)
    expect is_warned or not screen.contains("…")
  }
}

test "at 80 by 24, the first page points to the one on orders, and all of that fits" {
  var player = at_the_guide(:no_color, (80, 24))
  expect prose(player.press("")).contains("← explains orders.")
  screen = prose(player.press("h"))
  for text in [
    "┏━━",
    "A tailor has four orders",
    "0 rubs it out.",
    "4 cap £15 96 picks by 56 ends",
    "5 waistcoat £30 144 picks by 72 ends",
    "6 skirt £50 168 picks by 88 ends",
    "7 jacket £70 192 picks by 96 ends",
    "Slubs do no harm.",
    "page 12 of 12",
  ] {
    expect screen.contains(text)
  }
}
