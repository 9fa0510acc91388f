// The three minutes that the player has with each cloth.
import colors { ColorSupport }
import screen_io { ScreenIo }
import sim
import tasks
import extra/term_ui as ui
import extra/tui { Run, Style }
import ./keyboard { escape }
import ./player { Keys, Player }
import ./view

test "the clock is red and reversed for the last twenty seconds" {
  alarm = Style { color: :red, bold: true, reverse: true }
  var player = Player.with_bundle(2)
  for (wait, time, style) in [
    (159s, "0:21", Style { bold: true }),
    (1s - 1ms, "0:21", Style { bold: true }),
    (1ms, "0:20", alarm),
    (19s, "0:01", alarm),
  ] {
    _ = player.wait(wait)
    expect player.frame().runs()[0].last() == Run { text: time, style }
  }
}

test "after three minutes the cloth is folded away, and only an offer is left" {
  var player = Player()
  expect player.press("").contains("3:00")
  expect player.wait(61s).contains("1:59")
  expect player.wait(119s - 1ms).contains("0:01") and player.press("1").contains("estimate £175")
  expect player.wait(1ms).contains("Time's up")
  screen = player.press(escape)
  expect screen.contains("Time's up") and not screen.contains("▀") and not screen.contains("Esc")
  expect player.press("p").contains("▀") and player.wait(1h).contains("You pass.")
}

test "once the time is up, Esc doesn't lead from the offer back to the cloth" {
  var player = Player()
  _ = player.wait(3m)
  screen = player.press("o{escape}")
  expect screen.contains("You offer £_") and not screen.contains("▀") and not screen.contains("Esc")
}

test "a mark that comes just too late isn't the first digit of the offer" {
  var player = Player()
  _ = player.wait(3m + 100ms)
  _ = player.press("3o95\r")
  expect player.state.lot.outcome == :refused(95)
}

test "whenever the time runs out, the offer is empty when the player first opens it" (
  before: Keys,
  after: Keys,
) {
  set_time_limit(120s)
  var player = Player([], (40, 24))
  for key in before.filter(key => key is not :offer | :pass) { _ = player.take_step(key) }
  _ = player.wait(3m)
  for key in after.filter(key => key is not :offer | :pass) { _ = player.take_step(key) }
  expect player.state.lot.is_open() and player.state.amount.text() == ""
  if player.session.has_quit() { return }

  // The question about quitting may be open, and the guide beneath it.
  for _ in 0..2 { _ = player.press(escape) }
  expect player.press("o").contains("You offer £_")
}

test "the clock stands still while the player thinks about an offer" {
  var player = Player()
  _ = player.wait(10s)
  _ = player.press("o")
  _ = player.wait(1h)
  expect player.press(escape).contains("2:50") and player.wait(5s).contains("2:45")
}

// The player presses Ctrl-Z after ten seconds, comes back in an hour, and quits after ten more.
type LunchBreak { started: MonotonicTime }

LunchBreak is ScreenIo {
  fn size(self) -> (Int, Int) { (40, 8) }
  fn palette(self) -> ColorSupport { :true_color }
  fn is_full_screen(self) -> Bool { true }
  fn hold(self) {}
  fn release(self) {}
  fn draw(self, _text: Str) -> ScreenIo.draw { :done }
  fn write(self, _text: Str) {}

  fn read(self, _max_bytes: Size) -> ScreenIo.read {
    now = Clock.monotonic() - @started
    (due, keys) = if now < 1h { (10s, "\x1a") } else { (1h + 20s, "qy") }
    if tasks.sleep(due - now) is not :woke { return :canceled }
    :bytes(copy keys.bytes)
  }

  fn wait_for_resize(self) -> ScreenIo.wait_for_resize {
    _ = tasks.sleep(24h)
    :canceled
  }

  fn suspend(self) -> ScreenIo.suspend {
    _ = tasks.sleep(1h)
    :resumed
  }
}

test "the clock stands still after Ctrl-Z" {
  sim.set_max_delay(0ms)  // Late calls would move the keys by a few milliseconds.
  run_as_written()
  var state = Player().state
  started = Clock.monotonic()
  with ScreenIo = LunchBreak { started } {
    _ = ui.run(edit state, (edit draft, edit provider) => with ui.View = edit provider {
      view.show(edit draft, :true_color)
    })
  }

  expect Clock.monotonic() - started >= 1h
  expect state.lot.time_left.round_up(1s) == 2m + 40s
}

test "no keys get the player more than three minutes with a cloth, or fewer" (keys: Keys) {
  set_time_limit(120s)
  var player = Player.with_bundle(1, (80, 12)), looked = [0s; 5]
  var screen = player.press("")
  for key in keys {
    number = player.state.done.size
    was_looking =
      screen.contains("estimate") or (screen.contains("your cloth") and player.state.lot.is_open())
    screen = player.take_step(key)
    if player.session.has_quit() { break }
    if key is :wait_a_minute and was_looking { looked[number] += 1m }
    for index, lot in player.state.lots_so_far() { expect looked[index] + lot.time_left == 3m }
  }
}
