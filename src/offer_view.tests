// The field for the amount. Bundle 2's first cloth is worth £95, and she wants £128 for it.
import ./lot { Outcome }
import ./player { Player, prose }

const escape = "\x1b"
const backspace = "\x7f"

test "a digit starts a new amount when the player comes back to the offer" {
  var player = Player.with_bundle(2)
  _ = player.press("o90{escape}")
  expect player.press("o").contains("You offer £90_")
  expect player.press("85").contains("You offer £85_")
  expect player.press("\r").contains("She refuses £85,")
}

test "a stray digit doesn't join a later offer, even once the time is up" {
  var player = Player.with_bundle(2)
  _ = player.press("o1{escape}")
  if each(false, true) { expect player.wait(3m).contains("Time's up") }
  expect player.press("o").contains("You offer £1_")
  expect player.press("130\r")
    .contains("Yours for £130 (she'd have taken £128). It's worth £95, so you lose £35.")
}

test "the old amount can be offered as it is, or edited after Backspace" {
  (keys, price, loss) = each(("", 130, 35), ("{backspace}5", 135, 40))
  var player = Player.with_bundle(2)
  _ = player.press("o130{escape}")
  expect player.press("o{keys}\r")
    .contains("Yours for £{price} (she'd have taken £128). It's worth £95, so you lose £{loss}.")
}

test "a point, a comma or a zero also starts a new amount" {
  (key, field) = each((".", "£._"), (",", "£._"), ("0", "£_"))
  var player = Player.with_bundle(2)
  _ = player.press("o130{escape}")
  expect player.press("o{key}\r").contains("You offer {field}") and player.state.lot.is_open()
}

test "being asked whether to quit, and staying, isn't coming back to the offer" {
  var player = Player.with_bundle(2)
  _ = player.wait(1s)
  expect player.press("o13q").contains("Leave the shop?")
  _ = player.press(escape)
  expect player.press("0\r").contains("Yours for £130 ")
}

test "a point or a comma ends the pounds, until Backspace removes it" {
  for (keys, field, outcome) in [
    ("85.50", "£85._", some(Outcome.refused(85))),
    ("128.99", "£128._", some(:bought(128))),
    ("127,99", "£127._", some(:refused(127))),
    ("13.5{backspace}0", "£130_", some(:bought(130))),
    (".50", "£._", none),
  ] {
    var player = Player.with_bundle(2)
    expect player.press("o{keys}").contains("You offer {field}")
    screen = player.press("\r")
    expect player.state.lot.outcome == outcome
    if outcome == :bought(128) { expect screen.contains("so you lose £33.") }
  }
}

test "the offer screen gives the seller's mood, and the prices that go with it" {
  (seed, keys, mood, prices) = each(
    (1, "o", "The seller is fond of this one.", "between £150 and £170"),
    (2, "opno", "The seller is in no hurry to sell.", "between £130 and £150"),
  )
  var player = Player.with_bundle(u32(seed))
  screen = prose(player.press(keys))
  expect screen.contains(mood) and screen.contains(prices)
}
