// Until the deal, only the cloth tells what's wrong with it. These tests play the same keys over a
// sound cloth and a flawed one, and compare all else that's on the two screens.
import random
import ./cause { Cause }
import ./history
import ./player { Keys, Player }

const screen_size = (80, 20)

// The cursor of both starts on a crossing that gives the flaw away.
fn sound_and_flawed(cause: Cause, seed: u32) -> (Player, Player) {
  var sound = Player([], screen_size), rng = random.new(seed)
  flaw = history.secondhand(sound.state.lot.cloth.draft, 9, edit rng).flaws[Int(cause)]
  var flawed = Player([flaw], screen_size)
  telltale = flawed.state.lot.cloth.telltales[0]
  (sound.state.cursor, flawed.state.cursor) = (telltale, telltale)
  (sound, flawed)
}

// All that the status line may say of a crossing. It has no word for a thread's condition.
fn reading(state: App) -> Text {
  (spot, crossing) = (state.cursor, state.lot.cloth.fabric.at(state.cursor))
  way = if crossing.top is :warp { "over" } else { "under" }
  "{crossing.warp.dye.name} end {spot.end + 1} {way} {crossing.weft.dye.name} pick {spot.pick + 1}"
}

// The screen's text and styles, without the picture's colors or a true reading of the crossing.
fn all_but_the_cloth(edit seen: Player) -> List<List<Run>> {
  (rows, allowed) = (seen.frame().runs(), reading(seen.state))
  is_close = seen.state.zoom is :glass | :threads
  rows.map(row => row.filter(run => not run.text.contains("▀")).map(run => {
    if is_close and run.text.starts_with("●") {
      expect run.text.ends_with(allowed)
      Run { ..run, text: run.text.trim_suffix(allowed).trim_end() }
    } else {
      run
    }
  }))
}

fn check_nothing_tells(edit sound: Player, edit flawed: Player, keys: [player.Key]) {
  for key in keys {
    _ = (sound.take_step(key), flawed.take_step(key))
    expect sound.state.lot.is_open() == flawed.state.lot.is_open()
    if not sound.state.lot.is_open() { return }
    expect all_but_the_cloth(edit sound) == all_but_the_cloth(edit flawed)
    expect sound.state.cursor == flawed.state.cursor
      and sound.state.lot.marks == flawed.state.lot.marks
  }
}

test "no flaw is given away at any zoom, by any mark, or on any screen" {
  var (sound, flawed) = sound_and_flawed(each(Cause.all), 1)
  var tour = List<player.Key>()
  for _ in Zoom.all { tour.extend([:tab, :loom, :wear, :mend, :erase, :closer]) }
  for mark in [player.Key.loom, :wear, :mend] { tour.extend([mark, :offer, :digit, :back]) }
  tour.extend([:left, :left, :up, :tab, :next, :guide, :back, :quit, :back])
  tour.extend([:wait_a_minute, :wait_a_minute, :wait_a_minute, :back])
  check_nothing_tells(edit sound, edit flawed, tour)
  expect flawed.press("").contains("Time's up")
  check_nothing_tells(edit sound, edit flawed, [:offer, :digit, :back])
}

test "no keys give a flaw away before the deal" (cause: Cause, seed: u32, zoom: Zoom, keys: Keys) {
  set_time_limit(120s)
  var (sound, flawed) = sound_and_flawed(cause, seed)
  (sound.state.zoom, flawed.state.zoom) = (zoom, zoom)
  check_nothing_tells(edit sound, edit flawed, keys)
}
