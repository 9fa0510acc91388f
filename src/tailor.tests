// Plays for the tailor's orders. Picks and ends are numbered from 1, as they are on the screen.
import ./player { Player }

const all_open = "4 cap £15  5 waistcoat £30  6 skirt £50  7 jacket £70"

test "at every zoom, the table shows the open orders, and which one is chalked" {
  var player = Player()
  expect player.press("+".repeat(each(0..5))).contains(all_open)
  var screen = player.press("5")
  expect screen.contains("4 cap £15  5 waistcoat £30 (chalked)  6 skirt £50  7 jacket £70")
  expect screen.contains("0 rub out")
  expect player.press("4").contains("4 cap £15 (chalked)  5 waistcoat £30  6 skirt £50")
  screen = player.press("0")
  expect screen.contains(all_open) and not screen.contains("chalked")
}

test "at every zoom, a piece starts at the cursor, or slides onto the cloth" {
  var player = Player()
  _ = player.press("+".repeat(each(0..5)) + "7")
  expect player.state.lot.piece?.area()
    == Area { first: Spot { pick: 96, end: 48 }, last: Spot { pick: 287, end: 143 } }
  _ = player.press("4")
  expect player.state.lot.piece == Piece { order: :cap, corner: Spot { pick: 144, end: 72 } }
}

test "chalk and marks don't affect each other" {
  var player = Player()
  expect player.press("140").contains("estimate £175")
  screen = player.press("42x")
  expect screen.contains("cap £15 (chalked)") and screen.contains("estimate £200")
}

test "chalk can't change when marks can't" {
  var player = Player()
  _ = player.press("4")
  _ = player.wait(each(1s, 3m))
  _ = player.press(each("?", "q", "o", "op") + each("0", "7"))
  expect player.state.lot.piece?.order == :cap
}

test "each cloth starts with no chalk" {
  var player = Player.with_bundle(11)
  expect player.press("7opn").contains("{all_open}\n") and player.state.lot.piece is none
}
