// Plays for the tailor's orders. Picks and ends are numbered from 1, as they are on the screen.
import ./cause { Cause }
import ./player { Player, prose }
import ./samples { aged, herringbone, misthreading }

const all_open = "4 cap £15  5 waistcoat £30  6 skirt £50  7 jacket £70"

test "at every zoom, the table shows the open orders, and which one is chalked" {
  var player = Player()
  expect player.press("+".repeat(each(0..5))).contains(all_open)
  var screen = player.press("5")
  expect screen.contains("4 cap £15  5 waistcoat £30 (chalked)  6 skirt £50  7 jacket £70")
  expect screen.contains("0 rub out")
  expect player.press("4").contains("4 cap £15 (chalked)  5 waistcoat £30  6 skirt £50")
  screen = player.press("0")
  expect screen.contains(all_open) and not screen.contains("chalked")
}

test "at every zoom, a piece starts at the cursor, or slides onto the cloth" {
  var player = Player()
  _ = player.press("+".repeat(each(0..5)) + "7")
  expect player.state.lot.piece?.area()
    == Area { first: Spot { pick: 96, end: 48 }, last: Spot { pick: 287, end: 143 } }
  _ = player.press("4")
  expect player.state.lot.piece == Piece { order: :cap, corner: Spot { pick: 144, end: 72 } }
}

test "chalk and marks don't affect each other" {
  var player = Player()
  expect player.press("140").contains("estimate £175")
  screen = player.press("42x")
  expect screen.contains("cap £15 (chalked)") and screen.contains("estimate £200")
}

test "chalk can't change when marks can't" {
  var player = Player()
  _ = player.press("4")
  _ = player.wait(each(1s, 3m))
  _ = player.press(each("?", "q", "o", "op") + each("0", "7"))
  expect player.state.lot.piece?.order == :cap
}

test "each cloth starts with no chalk" {
  var player = Player.with_bundle(11)
  expect player.press("7opn").contains("{all_open}\n") and player.state.lot.piece is none
}

test "a jacket is clean between two loom faults, and spoiled if it takes in either" {
  (end, said, profit) = each(
    (34, "The jacket is clean: £70 more.", "£106"),
    (41, "The jacket is clean: £70 more.", "£106"),
    (33, "The jacket is spoiled by the misthreaded end: £70 less.", "-£34"),
    (42, "The jacket is spoiled by the stray end: £70 less.", "-£34"),
  )
  var player = Player.with_bundle(11)
  player.go_to(end, pick: 1)
  screen = player.press("7o114\r")
  expect screen.contains("It's worth £150, so you make £36.\n") and screen.contains(said)
  expect screen.contains("profit {profit} ")
}

test "nothing is cut if the player passes or the seller refuses" {
  (keys, said) = each(
    ("7op", "The jacket would have been spoiled by the stray end."),
    ("74o113\r", "The cap would have been clean."),
  )
  var player = Player.with_bundle(11)
  screen = player.press(keys)
  expect screen.contains(said) and screen.contains("profit £0 ")
  expect player.press("n").contains("{all_open}\n") and player.state.lot.piece is none
}

test "a clean piece fills its order, and one that a mend spoils leaves it open" {
  (end, said, profit, open) = each(
    (70, "The waistcoat is clean: £30 more.", "-£3", "4 cap £15  6 skirt £50  7 jacket £70"),
    (69, "The waistcoat is spoiled by the darn: £30 less.", "-£63", all_open),
  )
  var player = Player.with_bundle(2)
  player.go_to(end, pick: 145)
  screen = player.press("5o128\r")
  expect screen.contains(said) and screen.contains("profit {profit} ")
  expect player.press("n").contains("\n{open}\n")
}

test "the sound corner of a moth hole doesn't spoil a piece, but its thin threads do" {
  (pick, said, profit) = each(
    (167, "The cap is clean: £15 more.", "-£22"),
    (166, "The cap is spoiled by the moth hole: £15 less.", "-£52"),
  )
  var player = Player.with_bundle(2)
  _ = player.press("opn")
  player.go_to(end: 60, pick: pick)
  screen = player.press("4o142\r")
  expect screen.contains(said) and screen.contains("profit {profit} ")
}

test "a piece that's rubbed out isn't mentioned" {
  var player = Player.with_bundle(11)
  expect not player.press("40o").contains("cap")
  screen = player.press("114\r")
  expect not screen.contains("cap") and screen.contains("profit £36 ")
}

test "a piece that was chalked in time is cut after the time is up" {
  var player = Player.with_bundle(11)
  _ = player.press("4")
  _ = player.wait(3m)
  screen = player.press("07o114\r")
  expect screen.contains("The cap is clean: £15 more.") and screen.contains("profit £51 ")
}

test "of several flaws that spoil a piece, the first that Tab visits is named" {
  var player = Player.with_bundle(1)
  player.go_to(end: 1, pick: 1)
  expect player.press("7op").contains("The jacket would have been spoiled by the misthreaded end.")
  expect player.press("\t").contains("this misthreaded end")
}

test "a flaw spoils a piece even if it's marked" {
  var player = Player([misthreading])
  expect player.press("14o105\r").contains("The cap is spoiled by the misthreaded end: £15 less.")
}

test "the offer screen gives the piece's fee and its risk, and leaves it out of the prices" {
  var player = Player()
  screen = prose(player.press("5o"))
  expect screen.contains(
    "You've chalked the waistcoat. If you buy, it earns £30 if it's clean, and loses as much if it's spoiled."
  )
  expect screen.contains("it's worth £200") and screen.contains("between £110 and £130")
  expect screen.contains("You offer £_") and screen.contains("Esc look again")
}

test "at 80 by 24, what's said of any piece and any flaw is said in full" {
  flaw = aged(herringbone, 9, 1).flaws[Int(each(Cause.all))]
  var player = Player([flaw])
  player.state.cursor = player.state.lot.cloth.telltales[0]
  order = each(Order.all)
  spoiled = "spoiled by the {flaw.cause().title}"
  (deal, said) =
    each(("p", "would have been {spoiled}."), ("999\r", "is {spoiled}: £{order.fee} less."))
  for keys in [order.key, "o", deal] { expect not player.press(keys).contains("…") }
  expect prose(player.press("")).contains("from afar The {order.name} {said}")
}

test "in a small window, the lines about the piece don't crowd out the offer" {
  var player = Player([], (50, each(12..24)))
  expect player.press("5o114").contains("You offer £114_")
}

test "once every order is filled, the table says so, and no key chalks a piece" {
  var player = Player.with_bundle(2)
  for (corner, keys, said, profit) in [
    (some((17, 1)), "4o128\r", "The cap is clean", "-£18"),
    (some((67, 1)), "5o142\r", "The waistcoat is clean", "-£25"),
    (none, "6o126\r", "The skirt is clean", "£99"),
    (some((18, 84)), "7o148\r", "The jacket is clean", "£121"),
  ] {
    if corner is some((end, pick)) { player.go_to(end, pick) }
    screen = player.press(keys)
    expect screen.contains(said) and screen.contains("profit {profit} ")
    _ = player.press("n")
  }

  for key in ["4", "5", "6", "7"] {
    expect player.press(key).contains("Every order is filled.") and player.state.lot.piece is none
  }

  expect player.press("op").contains("n add it all up")
  ledger = prose(player.press("n"))
  expect ledger.contains("Your profit £121 ") and ledger.contains("A fair day's trade.")
}
