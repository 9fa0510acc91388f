import ./player { Player }

const few_colors = "Too few colors: some flaws won't show from afar."
const small_window = "Small window: under 80 by 24, amounts may be cut."

fn at_the_guide(palette: ColorSupport, size: (Int, Int)) -> Player {
  var player = Player([], size)
  (player.palette, player.state.screen) = (palette, :guide)
  player
}

fn warnings_on(screen: Str) -> List<Str> {
  [few_colors, small_window].filter(warning => screen.contains(warning))
}

test "at 80 by 24, the first page warns of fewer than 256 colors, and keeps all its words" {
  var poor = at_the_guide(each(:ansi16, :no_color, :plain), (80, 24))
  var rich = at_the_guide(each(:ansi256, :true_color), (80, 24))
  (on_poor, on_rich) = (poor.press(""), rich.press(""))
  expect warnings_on(on_poor) == [few_colors] and warnings_on(on_rich) == []
  for line in on_rich.lines().filter(line => not line.contains("▀")) {
    expect on_poor.lines().has(line)
  }

  expect not on_poor.contains("…")
}

test "the warning of a small window comes and goes as it's resized" {
  small = each((79, 24), (80, 23))
  var player = at_the_guide(:true_color, small)
  expect warnings_on(player.press("")) == [small_window]
  player.session.resize((80, 24))
  expect warnings_on(player.press("")) == []
  player.session.resize(small)
  expect warnings_on(player.press("")) == [small_window]
}

test "at 50 by 12 with 16 colors, both warnings show in full, and the game plays on" {
  var player = at_the_guide(:ansi16, (50, 12))
  screen = player.press("")
  expect warnings_on(screen) == [few_colors, small_window]
  expect screen.contains("Enter to the cloth")
  expect player.press("\r").contains("Cloth 1 of 5")
}
