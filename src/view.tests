// What all of the screens have in common: keys that are sent in two ways, quitting, and any size.
import ./grid { Spot }
import ./keyboard {
  backspace, ctrl_h, down_arrow, escape, keypad_enter, left_arrow, right_arrow, up_arrow,
}
import ./player { Key, Player }
import ./samples { darn }

// Under tmux, the keypad's Enter arrives as a line feed.
test "a line feed works wherever Enter does, and does nothing at the table" {
  var player = Player.at_start(2)
  table = player.press("\n")
  expect table.contains("Cloth 1 of 5")
  expect player.press("\n") == table and player.state.cursor == Spot { pick: 144, end: 72 }
  expect player.press("o199\n")
    .contains("Yours for £199 (she'd have taken £128). It's worth £95, so you lose £104.")
  expect player.press("nop".repeat(4) + "n").contains("The day's takings")
  expect player.press("\n").contains("Cloth 1 of 5") and player.state.seed == 3
}

test "a key that terminals send in two ways does the same on every screen" {
  (usual, other) = each(
    ("\r", "\n"),
    ("\r", keypad_enter),
    (backspace, ctrl_h),
    (up_arrow, "\x1bOA"),
    (down_arrow, "\x1bOB"),
    (right_arrow, "\x1bOC"),
    (left_arrow, "\x1bOD"),
  )
  var first = Player([darn]), second = Player([darn])
  for keys in ["?", "\r1", "o123", "\r", "n"] {
    _ = (first.press(keys + usual), second.press(keys + other))
    expect first.frame().runs() == second.frame().runs()
  }
}

// Single keys seldom get far, so each step also takes one of these ways to some screen.
const routes = ["?", "?lc", "o", "o150", "op", "opn", "q", escape, "\t1L"]

test "wherever the player has got to, the keypad's Enter does just what the main one does" (
  is_line_feed: Bool,
  steps: [(u8, Key); 8],
) {
  set_time_limit(120s)
  var main = Player([darn], (60, 20)), keypad = Player([darn], (60, 20))
  _ = (main.wait(1s), keypad.wait(1s))
  for (route, key) in steps {
    keys = routes[route % routes.size]
    _ = (main.take_step(key), keypad.take_step(key))
    _ = (
      main.press(keys + "\r"),
      keypad.press(keys + if is_line_feed { "\n" } else { keypad_enter }),
    )
    expect main.frame().runs() == keypad.frame().runs()
    expect main.session.has_quit() == keypad.session.has_quit()
  }
}

test "q asks first in the middle of a bundle, and the cloth and the clock wait for the answer" {
  var player = Player()
  _ = player.wait(10s)
  screen = player.press("q")
  expect screen.contains("Leave the shop?") and not screen.contains("▀")
  _ = player.wait(1h)
  expect player.press("1n").contains("2:50") and player.state.lot.marks.is_empty()
  expect not player.session.has_quit()
  _ = player.press("qy")
  expect player.session.has_quit()
}

test "q quits at once before the first cloth, and from the ledger" {
  var player = Player()
  if each(false, true) {
    _ = player.wait(10s)
    expect player.press("opn").contains("The day's takings")
  }

  _ = player.press("q")
  expect player.session.has_quit()
}

test "every screen can be drawn at any size" (columns: u8, rows: u8) {
  var player = Player([darn], (Int(columns) / 2, Int(rows) / 4))
  _ = player.wait(1s)
  for keys in ["?", "l", "c", "\r1q", "no", "p", "\t", "n"] {
    _ = player.press(keys)
    expect not player.session.has_quit()
  }

  expect player.state.screen is :ledger
}

test "nothing is cut short on a screen of 80 by 24" {
  var player = Player.with_bundle(each(2, 3))
  for keys in ["?"] + List.filled(11, "l") + ["\r"] { expect not player.press(keys).contains("…") }
  for _ in 0..5 {
    for keys in ["++++1", "o", "999\r", "\t", "\t", "\t", "\t", "\t", "n"] {
      expect not player.press(keys).contains("…")
    }
  }
}
