// Until the deal, only the cloth tells what's wrong with it. These tests play the same keys over a
// sound cloth and a flawed one, and compare all else that's on the two screens. The line under the
// cloth counts as the cloth, so they also compare that with the picture.
import extra/tui { Run }
import ./cause { Cause }
import ./grid { Area }
import ./picture
import ./player { Keys, Player }
import ./samples { aged, corner_camera, herringbone }

const screen_size = (80, 20)

// The cursor of both starts on a crossing that gives the flaw away.
fn sound_and_flawed(cause: Cause, seed: u32) -> (Player, Player) {
  flaw = aged(herringbone, 9, seed).flaws[Int(cause)]
  var sound = Player([], screen_size), flawed = Player([flaw], screen_size)
  telltale = flawed.state.lot.cloth.telltales[0]
  (sound.state.cursor, flawed.state.cursor) = (telltale, telltale)
  (sound, flawed)
}

// Whether the picture has only the table in the square of the crossing at the cursor.
fn shows_no_thread(state: App) -> Bool {
  camera = corner_camera(state.zoom)
  ((left, top), size) = (camera.locate(state.cursor), state.zoom.scale)
  square = List.filled_by(
    size * size,
    at => picture.pixel(state.lot.cloth.fabric, camera, 0, left + at % size, top + at / size),
  )
  square.all(color => color == picture.table_top)
}

// All that the status line may say of a crossing. It has no word for thin, thick or new yarn.
fn reading(state: App) -> Text {
  (spot, crossing) = (state.cursor, state.lot.cloth.fabric.at(state.cursor))
  end = "{crossing.warp.dye.name} end {spot.end + 1}"
  pick = "{crossing.weft.dye.name} pick {spot.pick + 1}"
  if shows_no_thread(state) { return "{end} and {pick} are gone here" }
  "{end} {if crossing.top is :warp { "over" } else { "under" }} {pick}"
}

// The screen's text and styles, without the picture's colors or a true reading of the crossing.
fn all_but_the_cloth(edit seen: Player) -> List<List<Run>> {
  (rows, allowed) = (seen.frame().runs(), reading(seen.state))
  is_close = seen.state.zoom is :glass | :threads
  rows.map(row => row.filter(run => not run.text.contains("▀")).map(run => {
    if is_close and run.text.starts_with("●") {
      expect run.text.ends_with(allowed)
      Run { ..run, text: run.text.trim_suffix(allowed).trim_end() }
    } else {
      run
    }
  }))
}

fn check_nothing_tells(edit sound: Player, edit flawed: Player, keys: [player.Key]) {
  for key in keys {
    _ = (sound.take_step(key), flawed.take_step(key))
    expect sound.state.lot.is_open() == flawed.state.lot.is_open()
    if not sound.state.lot.is_open() { return }
    expect all_but_the_cloth(edit sound) == all_but_the_cloth(edit flawed)
    expect sound.state.cursor == flawed.state.cursor
      and sound.state.lot.marks == flawed.state.lot.marks
      and sound.state.lot.piece == flawed.state.lot.piece
  }
}

test "no flaw is given away at any zoom, by any mark or piece, or on any screen" {
  var (sound, flawed) = sound_and_flawed(each(Cause.all), 1)
  var tour = List<player.Key>()
  for _ in Zoom.all {
    tour.extend([:tab, :loom, :wear, :mend, :erase, :cap, :rub_out, :closer])
  }

  for key in [player.Key.loom, :wear, :mend, :cap, :jacket] {
    tour.extend([key, :offer, :digit, :back])
  }

  tour.extend([:left, :left, :up, :tab, :next, :guide, :left, :left, :compare, :back, :quit, :back])
  tour.extend([:wait_a_minute, :wait_a_minute, :wait_a_minute, :back])
  check_nothing_tells(edit sound, edit flawed, tour)
  expect flawed.press("").contains("Time's up")
  check_nothing_tells(edit sound, edit flawed, [:offer, :digit, :back])
}

test "no keys give a flaw away before the deal" (cause: Cause, seed: u32, zoom: Zoom, keys: Keys) {
  set_time_limit(120s)
  var (sound, flawed) = sound_and_flawed(cause, seed)
  (sound.state.zoom, flawed.state.zoom) = (zoom, zoom)
  check_nothing_tells(edit sound, edit flawed, keys)
}

test "nothing tells that a cloth has no room for a piece" {
  var sound = Player([], screen_size)
  var flawed = Player([:misthreading(48, 2), :stray_end(96, :rust)], screen_size)
  check_nothing_tells(edit sound, edit flawed, [
    :cap,
    :offer,
    :back,
    :jacket,
    :offer,
    :back,
    :guide,
  ])
}

// Returns how many of these spots have no thread in the picture.
fn check_readings(edit seen: Player, spots: [Spot]) -> Int {
  var bare = 0
  for spot in spots {
    seen.state.cursor = spot
    expect seen.press("").contains("  {reading(seen.state)}\n")
    if shows_no_thread(seen.state) { bare += 1 }
  }

  bare
}

fn spots_in(area: Area) -> List<Spot> {
  List.filled_by(area.width() * area.height(), at => Spot {
    pick: area.first.pick + at % area.width(),
    end: area.first.end + at / area.width(),
  })
}

test "the line says that threads are gone just where the picture has none" (
  seed: u32,
  is_closest: Bool,
  is_after_deal: Bool,
) {
  set_time_limit(120s)
  flaws = aged(herringbone, 9, seed).flaws
  var seen = Player(flaws, (80, 8))
  if is_after_deal { _ = seen.press("op") }
  seen.state.zoom = if is_closest { :threads } else { :glass }
  hole = flaws[Int(Cause.moth_hole)]
  expect check_readings(edit seen, spots_in(hole.area())) > 0
  others = flaws.filter(flaw => flaw != hole).map(flaw => flaw.area().middle())
  expect check_readings(edit seen, others) == 0
}

// No cloth is dealt like this, since patches are kept apart.
test "where a snag leaves one thread across a hole, the line doesn't say that both are gone" {
  hole = Area { first: Spot { pick: 100, end: 60 }, last: Spot { pick: 106, end: 66 } }
  stretch = each(
    Area { first: Spot { pick: 102, end: 63 }, last: Spot { pick: 112, end: 63 } },
    Area { first: Spot { pick: 103, end: 62 }, last: Spot { pick: 103, end: 72 } },
  )
  var seen = Player([:moth_hole(hole), :snag(stretch)], (80, 8))
  seen.state.zoom = each(Zoom.glass, :threads)
  expect check_readings(edit seen, spots_in(hole)) > 0
  expect check_readings(edit seen, spots_in(stretch)) == 0
}

test "= zooms in and _ zooms out, as + and - do" {
  var player = Player.with_bundle(2)
  expect player.press("===").contains("under the glass")
  expect player.press("__").contains("at arm's length")
  expect player.press("====").contains("thread by thread")
  expect player.press("_____").contains("from afar")
}
