import screen_io { ScreenIo }
import sim
import tasks
import ./cause { Cause }
import ./grid { Spot }
import ./keyboard {
  backspace, ctrl_h, down_arrow, escape, keypad_enter, left_arrow, right_arrow, up_arrow,
}
import ./player { Key, Keys, Player }
import ./samples { darn }

// Under tmux, the keypad's Enter arrives as a line feed.
test "a line feed works wherever Enter does, and does nothing at the table" {
  var player = Player.with_bundle(2)
  player.state.screen = :guide
  table = player.press("\n")
  expect table.contains("Cloth 1 of 5")
  expect player.press("\n") == table and player.state.cursor == Spot { pick: 144, end: 72 }
  expect player.press("o199\n")
    .contains("Yours for £199 (she'd have taken £128). It's worth £95, so you lose £104.")
  expect player.press("nop".repeat(4) + "n").contains("The day's takings")
  expect player.press("\n").contains("Cloth 1 of 5") and player.state.seed == 3
}

test "a key that terminals send in two ways does the same on every screen" {
  (usual, other) = each(
    ("\r", "\n"),
    ("\r", keypad_enter),
    (backspace, ctrl_h),
    (up_arrow, "\x1bOA"),
    (down_arrow, "\x1bOB"),
    (right_arrow, "\x1bOC"),
    (left_arrow, "\x1bOD"),
  )
  var first = Player([darn]), second = Player([darn])
  for keys in ["?", "\r1", "o123", "\r", "n"] {
    _ = (first.press(keys + usual), second.press(keys + other))
    expect first.frame().runs() == second.frame().runs()
  }
}

// Single keys seldom get far, so each step also takes one of these ways to some screen.
const routes = ["?", "?lc", "o", "o150", "op", "opn", "q", escape, "\t1L"]

test "wherever the player has got to, the keypad's Enter does just what the main one does" (
  is_line_feed: Bool,
  steps: [(u8, Key); 8],
) {
  set_time_limit(120s)
  var main = Player([darn], (60, 20)), keypad = Player([darn], (60, 20))
  _ = (main.wait(1s), keypad.wait(1s))
  for (route, key) in steps {
    keys = routes[route % routes.size]
    _ = (main.take_step(key), keypad.take_step(key))
    _ = (
      main.press(keys + "\r"),
      keypad.press(keys + if is_line_feed { "\n" } else { keypad_enter }),
    )
    expect main.frame().runs() == keypad.frame().runs()
    expect main.session.has_quit() == keypad.session.has_quit()
  }
}

test "after three minutes the cloth is folded away, and only an offer is left" {
  var player = Player()
  expect player.press("").contains("3:00")
  expect player.wait(61s).contains("1:59")
  expect player.wait(119s - 1ms).contains("0:01") and player.press("1").contains("estimate £175")
  expect player.wait(1ms).contains("Time's up")
  screen = player.press(escape)
  expect screen.contains("Time's up") and not screen.contains("▀") and not screen.contains("Esc")
  expect player.press("p").contains("▀") and player.wait(1h).contains("You pass.")
}

test "once the time is up, Esc doesn't lead from the offer back to the cloth" {
  var player = Player()
  _ = player.wait(3m)
  screen = player.press("o{escape}")
  expect screen.contains("You offer £_") and not screen.contains("▀") and not screen.contains("Esc")
}

test "a mark that comes just too late isn't the first digit of the offer" {
  var player = Player()
  _ = player.wait(3m + 100ms)
  _ = player.press("3o95\r")
  expect player.state.lot.outcome == :refused(95)
}

test "whenever the time runs out, the offer is empty when the player first opens it" (
  before: Keys,
  after: Keys,
) {
  set_time_limit(120s)
  var player = Player([], (40, 24))
  for key in before.filter(key => key is not :offer | :pass) { _ = player.take_step(key) }
  _ = player.wait(3m)
  for key in after.filter(key => key is not :offer | :pass) { _ = player.take_step(key) }
  expect player.state.lot.is_open() and player.state.amount.text() == ""
  if player.session.has_quit() { return }

  // The question about quitting may be open, and the guide beneath it.
  for _ in 0..2 { _ = player.press(escape) }
  expect player.press("o").contains("You offer £_")
}

test "the clock stands still while the player thinks about an offer" {
  var player = Player()
  _ = player.wait(10s)
  _ = player.press("o")
  _ = player.wait(1h)
  expect player.press(escape).contains("2:50") and player.wait(5s).contains("2:45")
}

// The player presses Ctrl-Z after ten seconds, comes back in an hour, and quits after ten more.
type LunchBreak { started: MonotonicTime }

LunchBreak is ScreenIo {
  fn size(self) -> (Int, Int) { (40, 8) }
  fn palette(self) -> ColorSupport { :true_color }
  fn is_full_screen(self) -> Bool { true }
  fn hold(self) {}
  fn release(self) {}
  fn draw(self, _text: Str) -> ScreenIo.draw { :done }
  fn write(self, _text: Str) {}

  fn read(self, _max_bytes: Size) -> ScreenIo.read {
    now = Clock.monotonic() - @started
    (due, keys) = if now < 1h { (10s, "\x1a") } else { (1h + 20s, "qy") }
    if tasks.sleep(due - now) is not :woke { return :canceled }
    :bytes(copy keys.bytes)
  }

  fn wait_for_resize(self) -> ScreenIo.wait_for_resize {
    _ = tasks.sleep(24h)
    :canceled
  }

  fn suspend(self) -> ScreenIo.suspend {
    _ = tasks.sleep(1h)
    :resumed
  }
}

test "the clock stands still after Ctrl-Z" {
  sim.set_max_delay(0ms)  // Late calls would move the keys by a few milliseconds.
  run_as_written()
  var state = Player().state
  started = Clock.monotonic()
  with ScreenIo = LunchBreak { started } {
    _ = ui.run(edit state, (edit draft, edit provider) => with ui.View = edit provider {
      show(edit draft, :true_color)
    })
  }

  expect Clock.monotonic() - started >= 1h
  expect clock_text(state.lot.time_left) == "2:40"
}

test "each cloth of a bundle starts afresh, and the ledger adds them up" {
  var player = Player.with_bundle(7), total = 0
  for number in 1..=5 {
    screen = player.press("")
    expect screen.contains("Cloth {number} of 5")
      and screen.contains("profit {pounds(total)}  3:00")
    expect screen.contains("from afar") and screen.contains("estimate £200")
    _ = player.wait(30s)
    total += player.state.lot.value() - 190

    // The first n comes before the deal, and does nothing.
    _ = player.press("n+L3o190\r")
    _ = player.wait(30s)
    _ = player.press("+n")
  }

  rows = player.press("").lines().map(line => Text(line))
  expect rows.count(row => row.contains("£190")) == 5
  expect rows.any(row => row.contains("Your profit") and row.contains(" {pounds(total)} "))
  _ = player.wait(1m)
  expect player.press("\r").contains("profit £0  3:00") and player.state.seed == 8
}

test "the guide has a page for each flaw, and the clock waits for it" {
  var player = Player()
  _ = player.wait(10s)
  expect player.press("?").contains("three minutes with each")
  for cause in Cause.all {
    expect player.press(right_arrow).contains("off: {cause.title}")
  }

  expect player.press("l").contains("A slub is no flaw")
    and player.press("l").contains("A tailor has four orders")
    and player.press("l").contains("page 1 of 12")
  expect player.press("h").contains("page 12 of 12")
  _ = player.wait(1h)
  expect player.press("\r").contains("2:50")
}

test "at 80 by 24, the guide's first page says to look for still lines, and all of it fits" {
  var player = Player()
  screen = player.press("?")
  words = screen.words().list().join(" ")
  expect words.contains("A flaw may shimmer, or show as a still line of the wrong color.")
  for text in ["▀", "You've been offered", "mark flaws:", "→ shows specimens.", "page 1 of 12"] {
    expect words.contains(text)
  }

  expect not screen.contains("…")
}

test "q asks first in the middle of a bundle, and the cloth and the clock wait for the answer" {
  var player = Player()
  _ = player.wait(10s)
  screen = player.press("q")
  expect screen.contains("Leave the shop?") and not screen.contains("▀")
  _ = player.wait(1h)
  expect player.press("1n").contains("2:50") and player.state.lot.marks.is_empty()
  expect not player.session.has_quit()
  _ = player.press("qy")
  expect player.session.has_quit()
}

test "q quits at once before the first cloth, and from the ledger" {
  var player = Player()
  if each(false, true) {
    _ = player.wait(10s)
    expect player.press("opn").contains("The day's takings")
  }

  _ = player.press("q")
  expect player.session.has_quit()
}

test "no keys get the player more than three minutes with a cloth, or fewer" (keys: Keys) {
  set_time_limit(120s)
  var player = Player.with_bundle(1, (80, 12)), looked = [0s; 5]
  var screen = player.press("")
  for key in keys {
    number = player.state.done.size
    was_looking =
      screen.contains("estimate") or (screen.contains("your cloth") and player.state.lot.is_open())
    screen = player.take_step(key)
    if player.session.has_quit() { break }
    if key is :wait_a_minute and was_looking { looked[number] += 1m }
    for index, lot in player.state.lots_so_far() { expect looked[index] + lot.time_left == 3m }
  }
}

test "every screen can be drawn at any size" (columns: u8, rows: u8) {
  var player = Player([darn], (Int(columns) / 2, Int(rows) / 4))
  _ = player.wait(1s)
  for keys in ["?", "l", "c", "\r1q", "no", "p", "\t", "n"] {
    _ = player.press(keys)
    expect not player.session.has_quit()
  }

  expect player.state.screen is :ledger
}

test "nothing is cut short on a screen of 80 by 24" {
  var player = Player.with_bundle(each(2, 3))
  for keys in ["?"] + List.filled(11, "l") + ["\r"] { expect not player.press(keys).contains("…") }
  for _ in 0..5 {
    for keys in ["++++1", "o", "999\r", "\t", "\t", "\t", "\t", "\t", "n"] {
      expect not player.press(keys).contains("…")
    }
  }
}
