import ./frames { Cells, cells_in, painted, pixel_in }
import ./grid { Spot }
import ./keyboard { escape, right_arrow }
import ./picture { table_top }
import ./player { Key, Player, prose, spot_at }

const few_colors = "Too few colors: some flaws won't show from afar."
const small_window = "Small window: under 80 by 24, amounts may be cut."

fn at_the_guide(palette: ColorSupport, size: (Int, Int)) -> Player {
  var player = Player([], size)
  player.palette = palette
  player.state.open_guide()
  player
}

test "the guide has a page for each flaw, and the clock waits for it" {
  var player = Player()
  _ = player.wait(10s)
  expect player.press("?").contains("three minutes with each")
  for cause in Cause.all {
    expect player.press(right_arrow).contains("off: {cause.title}")
  }

  expect player.press("l").contains("A slub is no flaw")
    and player.press("l").contains("A tailor has four orders")
    and player.press("l").contains("page 1 of 12")
  expect player.press("h").contains("page 12 of 12")
  _ = player.wait(1h)
  expect player.press("\r").contains("2:50")
}

test "at 80 by 24, the guide's first page says to look for still lines, and all of it fits" {
  var player = Player()
  screen = player.press("?")
  words = screen.words().list().join(" ")
  expect words.contains("A flaw may shimmer, or show as a still line of the wrong color.")
  for text in ["▀", "You've been offered", "mark flaws:", "→ shows specimens.", "page 1 of 12"] {
    expect words.contains(text)
  }

  expect not screen.contains("…")
}

fn warnings_on(screen: Str) -> List<Str> {
  [few_colors, small_window].filter(warning => screen.contains(warning))
}

test "at 80 by 24, the first page warns of fewer than 256 colors, and keeps all its words" {
  var poor = at_the_guide(each(:ansi16, :no_color, :plain), (80, 24))
  var rich = at_the_guide(each(:ansi256, :true_color), (80, 24))
  (on_poor, on_rich) = (poor.press(""), rich.press(""))
  expect warnings_on(on_poor) == [few_colors] and warnings_on(on_rich) == []
  for line in on_rich.lines().filter(line => not line.contains("▀")) {
    expect on_poor.lines().has(line)
  }

  expect not on_poor.contains("…")
}

test "the warning of a small window comes and goes as it's resized" {
  small = each((79, 24), (80, 23))
  var player = at_the_guide(:true_color, small)
  expect warnings_on(player.press("")) == [small_window]
  player.session.resize((80, 24))
  expect warnings_on(player.press("")) == []
  player.session.resize(small)
  expect warnings_on(player.press("")) == [small_window]
}

test "at 50 by 12 with 16 colors, both warnings show in full, and the game plays on" {
  var player = at_the_guide(:ansi16, (50, 12))
  screen = player.press("")
  expect warnings_on(screen) == [few_colors, small_window]
  expect screen.contains("Enter to the cloth")
  expect player.press("\r").contains("Cloth 1 of 5")
}

type Columns = Int where 50 <= it <= 110
type Rows = Int where 12 <= it <= 36

test "down to 50 by 12, each warning shows in full just while it applies" (
  palette: ColorSupport,
  sizes: [(Columns, Rows); 4],
) {
  var player = at_the_guide(palette, (80, 24))
  for (columns, rows) in sizes {
    player.session.resize((columns, rows))
    screen = player.press("")
    expect screen.contains(few_colors) == (palette is not :ansi256 | :true_color)
    expect screen.contains(small_window) == (columns < 80 or rows < 24)
    expect screen.contains("Enter to the cloth")
    expect warnings_on(player.press("l")) == [] and player.press("h").contains("page 1 of")
  }
}

test "nothing is cut short unless the guide warned of it" (
  seed: u32,
  columns: Columns,
  rows: Rows,
) {
  set_time_limit(120s)
  var player = Player.with_bundle(seed, (columns, rows))
  is_warned = player.press("?").contains(small_window)
  for keys in ["", "\r1L3", "++++", "o", "999\r", "\t", "nop".repeat(4) + "n"] {
    screen = player.press(keys)
    expect is_warned or not screen.contains("…")
  }
}

test "at 80 by 24, the first page points to the one on orders, and all of that fits" {
  var player = at_the_guide(:no_color, (80, 24))
  expect prose(player.press("")).contains("← explains orders.")
  screen = prose(player.press("h"))
  for text in [
    "┏━━",
    "A tailor has four orders",
    "0 rubs it out.",
    "4 cap £15 96 picks by 56 ends",
    "5 waistcoat £30 144 picks by 72 ends",
    "6 skirt £50 168 picks by 88 ends",
    "7 jacket £70 192 picks by 96 ends",
    "Slubs do no harm.",
    "page 12 of 12",
  ] {
    expect screen.contains(text)
  }
}

test "the guide keeps its page in the next bundle" {
  var player = Player.at_start(2)
  expect player.press(right_arrow.repeat(5) + each("", "c")).contains("page 6 of 12")
  expect player.press("\r" + "opn".repeat(5)).contains("The day's takings")
  screen = player.press("\r?")
  expect screen.contains("bundle 3") and screen.contains("page 6 of 12")
  expect screen.contains("in the hand") and not screen.contains("your cloth")
}

// At 80 by 24, each of a specimen's pictures is 39 columns by 19 rows.
fn Player.left_picture(edit self) -> Cells { cells_in(@frame(), (0, 39), (1, 20)) }

fn Player.right_picture(edit self) -> Cells { cells_in(@frame(), (41, 80), (1, 20)) }

// A picture of that size, of the cloth alone under the glass.
fn Player.bare_cloth(self, end: Int, pick: Int) -> Cells {
  (fabric, focus) = (@state.lot.cloth.fabric, spot_at(end, pick))
  painted(Scene { fabric, zoom: :glass, focus, light: 0, palette: @palette }, 39, 19)
}

fn has_own_cloth(screen: Str) -> Bool {
  expect screen.contains("your cloth") != screen.contains("in the hand")
  screen.contains("your cloth")
}

test "c puts the player's cloth beside the specimen, under the glass, and c takes it away" {
  var player = Player.with_bundle(2)
  player.go_to(end: 34, pick: 110)
  expect player.press("+++").contains("are gone here")
  before = player.press("---?lllll")
  (left, right) = (player.left_picture(), player.right_picture())
  expect before.contains("off: moth hole") and not has_own_cloth(before)

  screen = player.press("c")
  expect has_own_cloth(screen) and screen.lines()[21..23] == before.lines()[21..23]
  expect player.left_picture() == player.bare_cloth(end: 34, pick: 110)
  expect pixel_in(player.left_picture(), 19, 19) == styles.ink(table_top)
  expect player.right_picture() == right

  expect player.press("c") == before and player.left_picture() == left
  table = player.press("\r")
  expect table.contains("moss and straw herringbone") and table.contains("from afar")
  expect player.press("+++").contains("end 34 and straw pick 110 are gone here")
}

test "the cloth in the guide has no cursor, mark or outline, and they're still there at the table" {
  var marked = Player.with_bundle(1), plain = Player.with_bundle(1)
  marked.go_to(end: 42, pick: 74)
  plain.go_to(end: 42, pick: 74)
  _ = marked.press("34")
  table = marked.frame().runs()
  expect marked.press("?lllllllc").contains("off: darn") and has_own_cloth(plain.press("?lllllllc"))
  expect marked.frame().runs() == plain.frame().runs()
  expect marked.left_picture() == marked.bare_cloth(end: 42, pick: 74)

  screen = marked.press("\r")
  expect screen.contains("estimate £190") and screen.contains("cap £15 (chalked)")
  expect marked.frame().runs() == table
}

test "at the cloth's corner, the guide shows two pixels of bare table" {
  var player = Player.with_bundle(1)
  player.go_to(end: 1, pick: 1)
  _ = player.press("?lc")
  (cells, bare) = (player.left_picture(), styles.ink(table_top))
  for across in 0..2 {
    for x in 0..39 { expect pixel_in(cells, x, across) == bare }
    for y in 0..38 { expect pixel_in(cells, across, y) == bare }
  }

  expect pixel_in(cells, 2, 2) != bare
}

test "the cloth stays up as pages turn, but not on the first or the last, or once the guide shuts" {
  var player = Player(), plain = Player()
  expect has_own_cloth(player.press("?hhc")) and plain.press("?hh").contains("page 11 of 12")
  for number in [12, 1] {
    expect player.press("l").contains("page {number} of 12")
    _ = plain.press("l")
    expect player.frame().runs() == plain.frame().runs()
  }

  _ = (player.press("c"), plain.press("c"))
  expect player.frame().runs() == plain.frame().runs()
  expect has_own_cloth(player.press("l")) and not has_own_cloth(plain.press("l"))
  screen = player.press(each("\r", escape, "?") + "?")
  expect screen.contains("page 2 of 12") and not has_own_cloth(screen)
}

test "after the deal, the guide shows the cloth with no outlines, and then the next cloth" {
  var player = Player.with_bundle(11)
  expect player.press("op\t\t").contains("You missed this stray end")
  expect player.press("+++").contains("straw end 137")
  expect has_own_cloth(player.press("?llc"))
  expect player.left_picture() == player.bare_cloth(end: 137, pick: 144)

  expect player.press("\rn").contains("charcoal and mist herringbone")
  expect has_own_cloth(player.press("?c"))
  expect player.left_picture() == player.bare_cloth(end: 73, pick: 145)
}

test "the first cloth can be held up as the game starts, with or without colors" {
  var player = Player.at_start(11)
  player.palette = each(ColorSupport.all)
  screen = player.press("{right_arrow}c")
  expect has_own_cloth(screen) and player.left_picture() == player.bare_cloth(end: 73, pick: 145)
  expect screen.contains("▓") == (player.palette is not :true_color | :ansi256)
  expect player.press("\r").contains("moss and straw houndstooth")
}

test "at 80 by 24, the line of keys names c on just the specimens' pages, and all of it fits" {
  var player = at_the_guide(each(:true_color, :no_color), (80, 24))
  expect player.press("").contains("page 1 of 12  q quit")
  for number in 2..=11 {
    for (key, hint) in [("l", "compare with yours"), ("c", "specimen again")] {
      screen = player.press(key)
      expect screen.contains("page {number} of 12  c {hint}  q quit") and not screen.contains("…")
    }

    _ = player.press("c")
  }

  expect player.press("l").contains("page 12 of 12  q quit")
}

test "the clock runs and shows while the guide has the player's cloth, and waits on other pages" {
  var player = Player()
  for (keys, clock) in [
    ("?h", none),
    ("h", none),
    ("c", some("2:50")),
    ("l", none),
    ("l", none),
    ("l", some("2:40")),
    ("q", none),
    ("n", some("2:30")),
    ("c", none),
  ] {
    _ = player.press(keys)
    header = Text(player.wait(10s).lines()[0])
    expect prose(header) == "The Invisible Mend: bundle 0 {clock else ""}".trim_end()
  }

  expect player.press("\r").contains("2:30")
}

test "when the time runs out in the guide, the cloth is folded away until the deal" {
  var player = Player()
  _ = player.wait(1m)
  _ = player.press("?lc")
  expect has_own_cloth(player.wait(2m - 1ms))
  expect player.wait(1ms).contains("Time's up")
  for key in ["c", "l", "?", "c", "\r", escape] {
    screen = player.press(key)
    expect screen.contains("Time's up") and not screen.contains("▀")
  }

  _ = player.press("p?c")
  screen = player.wait(1h)
  expect has_own_cloth(screen) and screen.lines()[0].trim_end() == "The Invisible Mend: bundle 0"
}

type Deals = Int where 0 <= it < 5
type PageNumber = Int where 2 <= it <= 11

data Comparison {
  deals_done: Deals,
  is_after_deal: Bool,
  cursor: Spot,
  zoom: Zoom,
  page: PageNumber,
  palette: ColorSupport,
  size: (Columns, Rows),
}

test "the cloth in the guide is the one under the glass at a table of that size, less the cursor" (
  seed: u32,
  look: Comparison,
) {
  set_time_limit(120s)
  var player = Player.with_bundle(seed, look.size)
  _ = player.press("opn".repeat(look.deals_done))
  (player.state.cursor, player.state.zoom, player.palette) = (look.cursor, :glass, look.palette)
  at_table = copy player.state

  player.state.zoom = look.zoom
  _ = player.press("24" + if look.is_after_deal { "op" } else { "" })
  lines = player.press("?" + "l".repeat(look.page - 1) + "c").lines().map(line => Text(line))
  label_row = lines.find_where(line => line.contains("your cloth")) else panic("it has no label")
  (columns, rows) = (lines[label_row].cut_text("your cloth").0.size + 10, label_row - 1)
  held_up = cells_in(player.frame(), (0, columns), (1, 1 + rows))

  // The table has a header above the cloth, and four lines below it.
  player.state = at_table
  player.session.resize((columns, rows + 5))
  var cursor_cells = 0
  for row, cells in cells_in(player.frame(), (0, columns), (1, 1 + rows)) {
    for column, (glyph, style) in cells {
      if [style.color, style.background].has(styles.ink(styles.cursor_color)) {
        cursor_cells += 1
      } else {
        expect held_up[row][column] == (glyph, style)
      }
    }
  }

  expect cursor_cells <= 8
}

// The guide's own keys have cases of their own, so that they come up often.
type GuideStep = forward | back | compare | reopen | ask_to_quit | wait | other(Key)
type GuideWalk = List<GuideStep> where it.size <= 30

test "no keys in the guide change the player's work, or let her look for over three minutes" (
  is_after_deal: Bool,
  walk: GuideWalk,
) {
  set_time_limit(120s)
  var player = Player([], (60, 12)), page = 2, is_held_up = false, looked = 0s
  _ = player.press("L1J4" + (if is_after_deal { "op" } else { "" }) + "+?l")
  before = copy player.state
  for step in walk {
    was_shown = player.press("").contains("your cloth")
    match step {
      :forward | :back | :other(:left) => {
        page = if step is :forward { page % 12 + 1 } else { (page + 10) % 12 + 1 }
        _ = player.press(if step is :forward { "l" } else { "h" })
      }
      :compare | :other(:compare) => {
        if 2 <= page <= 11 { is_held_up = not is_held_up }
        _ = player.press("c")
      }
      :reopen | :other(:enter | :guide | :back) => {
        is_held_up = false
        _ = player.press("\r?")
      }
      :ask_to_quit | :other(:quit) => if player.state.is_mid_bundle() { _ = player.press("qn") }
      :wait | :other(:wait_a_minute) => {
        if was_shown and not is_after_deal { looked += 1m }
        _ = player.wait(1m)
      }
      :other(key) => _ = player.take_step(key)
    }

    (screen, now) = (player.press(""), player.state)
    expect now.cursor == before.cursor and now.zoom == before.zoom
    expect now.lot.marks == before.lot.marks and now.lot.piece == before.lot.piece
    expect now.lot.time_left == 3m - looked and screen.contains("Time's up") == (looked == 3m)
    if looked == 3m { return }
    expect screen.contains("page {page} of 12")
    expect screen.contains("your cloth") == (is_held_up and 2 <= page <= 11)
  }
}
