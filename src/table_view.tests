// Looking the cloth over: the cursor, the zoom, and the line under the cloth.
import ./cause { Cause }
import ./grid { Area }
import ./keyboard { down_arrow, right_arrow, shift_up_arrow }
import ./picture
import ./player { Player, prose }
import ./samples { aged, corner_camera, herringbone, misthreading }

test "the screen shows the cloth and the keys" {
  var player = Player()
  screen = player.press("")
  expect screen.contains("peat and oatmeal herringbone") and screen.contains("▀▀▀▀")
  expect screen.contains("from afar") and screen.contains("quit")
}

test "the cursor takes smaller steps up close, and stays put through a zoom" {
  var player = Player()
  _ = player.press("{right_arrow}{right_arrow}{down_arrow}")
  expect player.state.cursor == Spot { pick: 152, end: 76 }
  expect player.press("++-").contains("at arm's length")
  _ = player.press("h{shift_up_arrow}")
  expect player.state.cursor == Spot { pick: 150, end: 64 }
}

test "the cursor stops at the cloth's edges" {
  var player = Player()
  _ = player.press("LLLLLLLJJJJ")
  expect player.state.cursor == Spot { pick: 287, end: 143 }
  _ = player.press("H".repeat(13) + "K".repeat(7))
  expect player.state.cursor == Spot { pick: 0, end: 0 }
}

test "= zooms in and _ zooms out, as + and - do" {
  var player = Player.with_bundle(2)
  expect player.press("===").contains("under the glass")
  expect player.press("__").contains("at arm's length")
  expect player.press("====").contains("thread by thread")
  expect player.press("_____").contains("from afar")
}

test "a screen of any size can be drawn" (columns: u8, rows: u8, zoom: Zoom, cursor: Spot) {
  var player = Player([], (Int(columns), Int(rows)))
  (player.state.zoom, player.state.cursor) = (zoom, cursor)
  expect player.frame().rows == rows
}

test "a flaw shimmers as time passes" {
  var player = Player([misthreading])
  before = player.frame().runs()[1..]
  player.session.advance(600ms)
  expect player.frame().runs()[1..] != before
}

test "up close, the player can follow a thread over and under" {
  var player = Player()
  expect not player.press("++").contains("end 73")
  expect player.press("+").contains("peat end 73 over oatmeal pick 145")
  expect player.press("l").contains("peat end 73 over oatmeal pick 146")
  expect player.press("l").contains("peat end 73 under oatmeal pick 147")
}

test "up close, the line says that a moth hole's threads are gone, but not that any are thin" {
  var player = Player.with_bundle(1)
  _ = player.press(each("", "op") + each("+++", "++++"))
  player.go_to(end: 63, pick: 247)
  expect player.press("").contains(" peat end 63 and oatmeal pick 247 are gone here\n")
  expect player.press("hhh").contains(" peat end 63 over oatmeal pick 244\n")
}

test "at 80 columns, the line about a hole fits, even with long names and numbers" {
  hole = Area { first: Spot { pick: 200, end: 120 }, last: Spot { pick: 206, end: 126 } }
  var player = Player([:stray_end(123, :charcoal), :moth_hole(hole)])
  player.go_to(end: 124, pick: 204)
  expect prose(player.press("++++"))
    .contains("thread by thread charcoal end 124 and oatmeal pick 204 are gone here")
}

// Whether the picture has only the table in the square of the crossing at the cursor.
fn shows_no_thread(state: App) -> Bool {
  camera = corner_camera(state.zoom)
  ((left, top), size) = (camera.locate(state.cursor), state.zoom.scale)
  square = List.filled_by(
    size * size,
    at => picture.pixel(state.lot.cloth.fabric, camera, 0, left + at % size, top + at / size),
  )
  square.all(color => color == picture.table_top)
}

// All that the status line may say of a crossing. It has no word for thin, thick or new yarn.
pub fn reading(state: App) -> Text {
  (spot, crossing) = (state.cursor, state.lot.cloth.fabric.at(state.cursor))
  end = "{crossing.warp.dye.name} end {spot.end + 1}"
  pick = "{crossing.weft.dye.name} pick {spot.pick + 1}"
  if shows_no_thread(state) { return "{end} and {pick} are gone here" }
  "{end} {if crossing.top is :warp { "over" } else { "under" }} {pick}"
}

// Returns how many of these spots have no thread in the picture.
fn check_readings(edit seen: Player, spots: [Spot]) -> Int {
  var bare = 0
  for spot in spots {
    seen.state.cursor = spot
    expect seen.press("").contains("  {reading(seen.state)}\n")
    if shows_no_thread(seen.state) { bare += 1 }
  }

  bare
}

fn spots_in(area: Area) -> List<Spot> {
  List.filled_by(area.width() * area.height(), at => Spot {
    pick: area.first.pick + at % area.width(),
    end: area.first.end + at / area.width(),
  })
}

test "the line says that threads are gone just where the picture has none" (
  seed: u32,
  is_closest: Bool,
  is_after_deal: Bool,
) {
  set_time_limit(120s)
  flaws = aged(herringbone, 9, seed).flaws
  var seen = Player(flaws, (80, 8))
  if is_after_deal { _ = seen.press("op") }
  seen.state.zoom = if is_closest { :threads } else { :glass }
  hole = flaws[Int(Cause.moth_hole)]
  expect check_readings(edit seen, spots_in(hole.area())) > 0
  others = flaws.filter(flaw => flaw != hole).map(flaw => flaw.area().middle())
  expect check_readings(edit seen, others) == 0
}

// No cloth is dealt like this, since patches are kept apart.
test "where a snag leaves one thread across a hole, the line doesn't say that both are gone" {
  hole = Area { first: Spot { pick: 100, end: 60 }, last: Spot { pick: 106, end: 66 } }
  stretch = each(
    Area { first: Spot { pick: 102, end: 63 }, last: Spot { pick: 112, end: 63 } },
    Area { first: Spot { pick: 103, end: 62 }, last: Spot { pick: 103, end: 72 } },
  )
  var seen = Player([:moth_hole(hole), :snag(stretch)], (80, 8))
  seen.state.zoom = each(Zoom.glass, :threads)
  expect check_readings(edit seen, spots_in(hole)) > 0
  expect check_readings(edit seen, spots_in(stretch)) == 0
}
