// The field for the amount. Bundle 2's first cloth is worth £95, and she wants £128 for it.
import ./keyboard { backspace, ctrl_h, escape }
import ./lot { Outcome }
import ./player { Player }

test "a digit starts a new amount when the player comes back to the offer" {
  var player = Player.with_bundle(2)
  _ = player.press("o90{escape}")
  expect player.press("o").contains("You offer £90_")
  expect player.press("85").contains("You offer £85_")
  expect player.press("\r").contains("She refuses £85,")
}

test "a stray digit doesn't join a later offer, even once the time is up" {
  var player = Player.with_bundle(2)
  _ = player.press("o1{escape}")
  if each(false, true) { expect player.wait(3m).contains("Time's up") }
  expect player.press("o").contains("You offer £1_")
  expect player.press("130\r")
    .contains("Yours for £130 (she'd have taken £128). It's worth £95, so you lose £35.")
}

test "the old amount can be offered as it is, or edited after Backspace" {
  (keys, price, loss) = each(("", 130, 35), ("{backspace}5", 135, 40))
  var player = Player.with_bundle(2)
  _ = player.press("o130{escape}")
  expect player.press("o{keys}\r")
    .contains("Yours for £{price} (she'd have taken £128). It's worth £95, so you lose £{loss}.")
}

test "a point, a comma or a zero also starts a new amount" {
  (key, field) = each((".", "£._"), (",", "£._"), ("0", "£_"))
  var player = Player.with_bundle(2)
  _ = player.press("o130{escape}")
  expect player.press("o{key}\r").contains("You offer {field}") and player.state.lot.is_open()
}

test "being asked whether to quit, and staying, isn't coming back to the offer" {
  var player = Player.with_bundle(2)
  _ = player.wait(1s)
  expect player.press("o13q").contains("Leave the shop?")
  _ = player.press(escape)
  expect player.press("0\r").contains("Yours for £130 ")
}

test "a point or a comma ends the pounds, until Backspace removes it" {
  for (keys, field, outcome) in [
    ("85.50", "£85._", some(Outcome.refused(85))),
    ("128.99", "£128._", some(:bought(128))),
    ("127,99", "£127._", some(:refused(127))),
    ("13.5{backspace}0", "£130_", some(:bought(130))),
    (".50", "£._", none),
  ] {
    var player = Player.with_bundle(2)
    expect player.press("o{keys}").contains("You offer {field}")
    screen = player.press("\r")
    expect player.state.lot.outcome == outcome
    if outcome == :bought(128) { expect screen.contains("so you lose £33.") }
  }
}

test "an offer has up to three digits, and can't be nothing" {
  var player = Player()
  expect player.press("o0\r").contains("You offer £_")
  expect player.press("10234").contains("You offer £102_")
  expect player.press(backspace).contains("You offer £10_") and player.state.lot.is_open()
}

test "Backspace takes a digit back, whichever byte the terminal sends for it" {
  var player = Player()
  _ = player.press("o9{each(backspace, ctrl_h)}85\r")
  expect player.state.lot.outcome == :refused(85)
}

// What the player may do while the field is open.
pub type Typing =
  | digit(Digit)
  | point
  | comma
  | backspace
  | look_again
  | look_until_time_is_up
  | ask_to_quit
  | stray_key

// Types into the field, and compares it with a plain version after each step. Returns the whole
// pounds that the screen then shows, or 0 if it shows none.
pub fn type_amount(edit player: Player, typing: [Typing]) -> Int {
  var field = "", has_come_back = false
  for step in typing {
    screen = match step {
      :digit(_) | :point | :comma => {
        if has_come_back { (field, has_come_back) = ("", false) }
        key: Text = match step {
          :digit(digit) => "{digit}"
          :comma => ","
          else => "."
        }

        if not field.has('.') {
          field = if step is :digit(_) { (field + key).first_bytes(3) } else { field + "." }
        }

        if field == "0" { field = "" }
        player.press(key)
      }
      :backspace => {
        has_come_back = false
        _ = field.pop()
        player.press(backspace)
      }
      :look_again | :look_until_time_is_up => {
        // Once the time is up, Esc doesn't leave the offer.
        if not player.press(escape).contains("You offer") { has_come_back = true }
        if step is :look_until_time_is_up { _ = player.wait(3m) }
        player.press("o")
      }
      :ask_to_quit => player.press(if player.state.is_mid_bundle() { "qn" } else { "" })
      :stray_key => player.press("o-x\t")
    }

    expect screen.contains("You offer £{field}_")
  }

  field.trim_suffix(".").to_int() else 0
}

// Each burst is some digits and then another key, so that the field is often full.
test "whatever is typed, and however often she comes back, the offer is the pounds in the field" (
  bursts: [([Digit; 4], u8, Typing); 6],
) {
  set_time_limit(120s)
  var player = Player(), typing = List<Typing>()
  for (digits, count, last) in bursts {
    for digit in digits[..count % 5] { typing.push(:digit(digit)) }
    typing.push(last)
  }

  _ = player.wait(1s)
  _ = player.press("o")
  amount = type_amount(edit player, typing)
  screen = player.press("\r")
  if amount == 0 {
    expect player.state.lot.is_open() and screen.contains("You offer")
  } else {
    expect screen.contains(if amount < 120 { "refuses £{amount}," } else { "Yours for £{amount} " })
  }
}
