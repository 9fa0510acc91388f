import ./cause { Cause, Kind }
import ./frames { cells_in, painted, pixel_in }
import ./player { Player }
import ./samples { aged, darn, misthreading }
import ./tailor { Order, Piece }
import ./tweeds { Colorway, Pattern, Tweed }

type Deals = Int where 0 <= it < 5
type Columns = Int where 60 <= it <= 100
type Rows = Int where 10 <= it <= 30

data Look { deals_done: Deals, zoom: Zoom, cursor: Spot, ticks: u8, columns: Columns, rows: Rows }

test "until the deal, the screen has the picture of the cloth, the cursor and no hint" (
  seed: u32,
  look: Look,
) {
  set_time_limit(120s)
  var player = Player.with_bundle(seed, (look.columns, look.rows))
  _ = player.press("opn".repeat(look.deals_done))
  (player.state.zoom, player.state.cursor) = (look.zoom, look.cursor)
  player.session.advance(200ms * look.ticks)

  // The cloth is drawn on all of the rows but the header and the last four.
  cells = cells_in(player.frame(), (0, look.columns), (1, look.rows - 4))
  expect cells.all(row => row.all(((glyph, _)) => glyph == '▀'))

  camera = Camera.on(look.cursor, look.zoom, look.columns, 2 * cells.size)
  (fabric, light) = (player.state.lot.cloth.fabric, sheen.light_at(200ms * look.ticks))
  var others = List<tui.Color>()
  for y in 0..camera.height {
    for x in 0..camera.width {
      color = pixel_in(cells, x, y)
      if color != styles.ink(picture.pixel(fabric, camera, light, x, y)) { others.push(color) }
    }
  }

  // The cursor is four ticks of two pixels, and at a corner two of them are out of sight.
  expect 4 <= others.size <= 8 and others.all(color => color == styles.ink(styles.cursor_color))
}

test "thread by thread, every flaw changes the screen's characters on a terminal with no colors" {
  tweed = Tweed { pattern: each(Pattern.all), colors: each(Colorway.all) }
  cloth = aged(tweed, Cause.all.size, 1)
  sound = Fabric.weave(spot => cloth.draft.crossing(spot))
  for focus in cloth.telltales {
    expect characters(cloth.fabric, focus) != characters(sound, focus)
  }
}

// A window of about two crossings each way.
fn characters(fabric: Fabric, focus: Spot) -> List<Char> {
  cells = painted(Scene { fabric, zoom: :threads, focus, light: 0, palette: :no_color }, 12, 6)
  cells.flat_map(row => row.map(((glyph, _)) => glyph))
}

// Whether any of the area's crossings are drawn in these pixels, which are counted on the window.
fn holds_part_of(area: Area, camera: Camera, xs: (Int, Int), ys: (Int, Int)) -> Bool {
  ((left, top), (right, bottom)) = (camera.locate(area.first), camera.locate(area.last))
  size = camera.zoom.scale
  xs.1 >= left and xs.0 < right + size and ys.1 >= top and ys.0 < bottom + size
}

// Chalk has to change all that touches the piece from outside, and nothing else. That's judged by
// the pixel, or with few colors by the cell.
fn check_outline(area: Area, focus: Spot, zoom: Zoom, palette: ColorSupport, rows: Int) {
  fabric = Player().state.lot.cloth.fabric
  scene = Scene { fabric, zoom, focus, light: 0, palette }
  (bare, chalked) = (painted(scene, 80, rows), painted(Scene { ..scene, piece: area }, 80, rows))
  camera = Camera.on(focus, zoom, 80, 2 * rows)
  height = if palette is :true_color | :ansi256 { 1 } else { 2 }
  for y in 0..2 * rows by height {
    for x in 0..80 {
      is_outline = holds_part_of(area, camera, (x - 1, x + 1), (y - height, y + 2 * height - 1))
        and not holds_part_of(area, camera, (x, x), (y, y + height - 1))
      if height == 2 {
        (before, after) = (bare[y / 2][x], chalked[y / 2][x])
        expect if is_outline { "┏━┓┃┗┛".char_list().has(after.0) } else { after == before }
      } else {
        expect pixel_in(chalked, x, y)
          == if is_outline { styles.ink(styles.piece_color) } else { pixel_in(bare, x, y) }
      }
    }
  }
}

test "a piece's outline lies just outside it, and hides nothing inside" (
  order: Order,
  spot: Spot,
  zoom: Zoom,
  palette: ColorSupport,
  rows: Rows,
) {
  set_time_limit(120s)
  area = Piece(order, spot).area()
  for focus in [area.first, area.last] { check_outline(area, focus, zoom, palette, rows) }
}

fn Player.shows_outline(edit self) -> Bool {
  color = styles.ink(styles.piece_color)
  @frame().runs()[1..19].any(row => row.any(run => if @palette is :no_color {
    run.text.contains("┃")
  } else {
    run.style.color == color
  }))
}

test "the outline shows at every zoom, before and after the deal, even in a corner of the cloth" {
  var player = Player()
  player.palette = each(ColorSupport.true_color, :ansi256, :no_color)
  (end, pick) = each((1, 1), (60, 100), (144, 288))
  player.go_to(end, pick)
  expect not player.shows_outline()
  for keys in ["4", "op"] {
    _ = player.press(keys)
    for _ in Zoom.all {
      expect player.shows_outline()
      _ = player.press("+")
    }
  }
}

test "with no colors, a piece's outline is ruled and a flaw's is dotted" {
  var player = Player([misthreading])
  player.palette = :no_color
  player.go_to(end: 41, pick: 41)
  screen = player.press("5op")
  expect screen.contains("┗{"━".repeat(36)}┛")
  expect screen.lines().any(line => line.count("+") > 30 and not line.contains("━"))
}

test "at 80 by 24, the whole of a chalked cloth shows from afar, before and after the deal" {
  var player = Player()
  player.go_to(end: each(1, 144), pick: 1)
  rows = player.press("7" + each("", "op", "o999\r")).lines().count(line => line.contains("▀"))
  camera = Camera.on(player.state.cursor, :afar, 80, 2 * rows)
  for corner in [Spot { pick: 0, end: 0 }, Spot { pick: 287, end: 143 }] {
    (x, y) = camera.locate(corner)
    expect 0 <= x < 80 and 0 <= y < 2 * rows
  }
}

fn Player.shows_color_of(edit self, kind: Kind) -> Bool {
  color = styles.ink(styles.color_of(kind))
  cloth_rows = @frame().runs().filter(row => row.any(run => run.text.contains("▀")))
  cloth_rows.any(row => row.any(run => run.style.color == color or run.style.background == color))
}

test "flaws are outlined in their kind's color, but only after the deal" {
  var player = Player([misthreading, darn])
  expect not Kind.all.any(kind => player.shows_color_of(kind))
  _ = player.press("op")
  expect Kind.all.filter(kind => player.shows_color_of(kind)) == [:loom_fault, :mend]
}

test "without colors, a flaw can still be seen in the hand" {
  var sound = Player(), flawed = Player([each(misthreading, :stray_end(72, :oatmeal))])
  (sound.palette, flawed.palette) = (:no_color, :no_color)
  expect sound.press("++") != flawed.press("++")
}
