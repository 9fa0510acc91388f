import random
import ./cause { Cause }
import ./history
import ./player { Player }
import ./tweeds { Colorway, Pattern, Tweed }

// The pixels of the rows that the cloth is drawn on, which are all but the header and the last
// four.
fn pixels_on_screen(frame: Frame) -> List<List<tui.Color>> {
  var pixels = List<List<tui.Color>>()
  for row in frame.runs()[1..frame.rows - 4] {
    expect row.flat_map(run => run.text.char_list()) == List.filled(frame.columns, '▀')
    pixels.push(row.flat_map(run => List.filled(run.text.char_count(), run.style.color)))
    pixels.push(row.flat_map(run => List.filled(run.text.char_count(), run.style.background)))
  }

  pixels
}

type Deals = Int where 0 <= it < 5
type Columns = Int where 60 <= it <= 100
type Rows = Int where 10 <= it <= 30

data Look { deals_done: Deals, zoom: Zoom, cursor: Spot, ticks: u8, columns: Columns, rows: Rows }

test "until the deal, the screen has the picture of the cloth, the cursor and no hint" (
  seed: u32,
  look: Look,
) {
  set_time_limit(120s)
  var player = Player.with_bundle(seed, (look.columns, look.rows))
  _ = player.press("opn".repeat(look.deals_done))
  (player.state.zoom, player.state.cursor) = (look.zoom, look.cursor)
  player.session.advance(200ms * look.ticks)
  pixels = pixels_on_screen(player.frame())

  camera = Camera.on(look.cursor, look.zoom, look.columns, pixels.size)
  (fabric, light) = (player.state.lot.cloth.fabric, sheen.light_at(200ms * look.ticks))
  var others = List<tui.Color>()
  for y, row in pixels {
    for x, color in row {
      if color != chalk.ink(picture.pixel(fabric, camera, light, x, y)) { others.push(color) }
    }
  }

  // The cursor is four ticks of two pixels, and at a corner two of them are out of sight.
  expect 4 <= others.size <= 8 and others.all(color => color == chalk.ink(chalk.cursor))
}

test "thread by thread, every flaw changes the screen's characters on a terminal with no colors" {
  var rng = random.new(1)
  cloth = history.secondhand(
    Tweed { pattern: each(Pattern.all), colors: each(Colorway.all) }.draft(),
    Cause.all.size,
    edit rng,
  )
  sound = Fabric.weave(spot => cloth.draft.crossing(spot))
  for focus in cloth.telltales {
    expect characters(cloth.fabric, focus) != characters(sound, focus)
  }
}

// A window of about two crossings each way.
fn characters(fabric: Fabric, focus: Spot) -> Text {
  var frame = Frame.new((12, 6))
  draw(edit frame, Scene { fabric, zoom: :threads, focus, light: 0, palette: :no_color })
  frame.text()
}
