// Until the deal, only the cloth tells what's wrong with it. These tests play the same keys over a
// sound cloth and a flawed one, and compare all else that's on the two screens. The line under the
// cloth counts as the cloth, and table_view.tests compares that with the picture.
import extra/tui { Run }
import ./cause { Cause }
import ./grid { Area, Spot }
import ./player { Keys, Player }
import ./samples { aged, herringbone }
import ./table_view { reading }
import ./zoom { Zoom }

const screen_size = (80, 20)

// The cursor of both starts on a crossing that gives the flaw away.
fn sound_and_flawed(cause: Cause, seed: u32) -> (Player, Player) {
  flaw = aged(herringbone, 9, seed).flaws[Int(cause)]
  var sound = Player([], screen_size), flawed = Player([flaw], screen_size)
  telltale = flawed.state.lot.cloth.telltales[0]
  (sound.state.cursor, flawed.state.cursor) = (telltale, telltale)
  (sound, flawed)
}

// The screen's text and styles, without the picture's colors or a true reading of the crossing.
fn all_but_the_cloth(edit seen: Player) -> List<List<Run>> {
  (rows, allowed) = (seen.frame().runs(), reading(seen.state))
  is_close = seen.state.zoom is :glass | :threads
  rows.map(row => row.filter(run => not run.text.contains("▀")).map(run => {
    if is_close and run.text.starts_with("●") {
      expect run.text.ends_with(allowed)
      Run { ..run, text: run.text.trim_suffix(allowed).trim_end() }
    } else {
      run
    }
  }))
}

fn check_nothing_tells(edit sound: Player, edit flawed: Player, keys: [player.Key]) {
  for key in keys {
    _ = (sound.take_step(key), flawed.take_step(key))
    expect sound.state.lot.is_open() == flawed.state.lot.is_open()
    if not sound.state.lot.is_open() { return }
    expect all_but_the_cloth(edit sound) == all_but_the_cloth(edit flawed)
    expect sound.state.cursor == flawed.state.cursor
      and sound.state.lot.marks == flawed.state.lot.marks
      and sound.state.lot.piece == flawed.state.lot.piece
  }
}

test "no flaw is given away at any zoom, by any mark or piece, or on any screen" {
  var (sound, flawed) = sound_and_flawed(each(Cause.all), 1)
  var tour = List<player.Key>()
  for _ in Zoom.all {
    tour.extend([:tab, :loom, :wear, :mend, :erase, :cap, :rub_out, :closer])
  }

  for key in [player.Key.loom, :wear, :mend, :cap, :jacket] {
    tour.extend([key, :offer, :digit, :back])
  }

  tour.extend([:left, :left, :up, :tab, :next, :guide, :left, :left, :compare, :back, :quit, :back])
  tour.extend([:wait_a_minute, :wait_a_minute, :wait_a_minute, :back])
  check_nothing_tells(edit sound, edit flawed, tour)
  expect flawed.press("").contains("Time's up")
  check_nothing_tells(edit sound, edit flawed, [:offer, :digit, :back])
}

test "no keys give a flaw away before the deal" (cause: Cause, seed: u32, zoom: Zoom, keys: Keys) {
  set_time_limit(120s)
  var (sound, flawed) = sound_and_flawed(cause, seed)
  (sound.state.zoom, flawed.state.zoom) = (zoom, zoom)
  check_nothing_tells(edit sound, edit flawed, keys)
}

test "nothing tells that a cloth has no room for a piece" {
  var sound = Player([], screen_size)
  var flawed = Player([:misthreading(48, 2), :stray_end(96, :rust)], screen_size)
  check_nothing_tells(edit sound, edit flawed, [
    :cap,
    :offer,
    :back,
    :jacket,
    :offer,
    :back,
    :guide,
  ])
}

// The cloth is drawn in colors alone, so a screen's text is all that it says besides the picture.
test "until the deal, the screen's words are the same whatever the flaws are" (keys: Keys) {
  set_time_limit(120s)
  under_the_cursor = Area { first: Spot { pick: 130, end: 60 }, last: Spot { pick: 170, end: 80 } }
  var sound = Player([], (80, 20)), mended = Player([:reweave(under_the_cursor)], (80, 20))
  for key in keys {
    (on_sound, on_mended) = (sound.take_step(key), mended.take_step(key))
    if not sound.state.lot.is_open() { return }
    expect on_sound == on_mended
  }
}
