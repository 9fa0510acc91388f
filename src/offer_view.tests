// What the offer screen says. The field for the amount is tested in amount.tests.
import ./books { names }
import ./flaw { Flaw }
import ./grid { Spot }
import ./keyboard { escape }
import ./player { Player, prose }
import ./samples { misthreading }

test "the offer screen adds up the marks, and suggests a price" {
  var player = Player()
  screen = player.press("1L3o")
  expect screen.lines().any(line => line.contains("it's worth") and line.contains("£165"))
  expect prose(screen).contains("£90 and £107") and not screen.contains("▀")
  expect player.press(escape).contains("estimate £165")
}

test "the offer screen suggests no price for a cloth that's marked as worthless" {
  var player = Player()
  screen = player.press("2" + "l2".repeat(5) + "o")
  expect screen.contains("-£10") and screen.contains("won't") and not screen.contains("between")
}

test "two right marks on one thread aren't promised a price that the seller then refuses" {
  var player = Player([misthreading])
  screen = prose(player.press("1L1o"))
  expect screen.contains("between £82 and £97") and player.state.lot.lowest_price() == 105
  expect not screen.contains("If your marks are right, her lowest price")
}

test "the offer screen gives the seller's mood, and the prices that go with it" {
  (seed, keys, mood, prices) = each(
    (1, "o", "The seller is fond of this one.", "between £150 and £170"),
    (2, "opno", "The seller is in no hurry to sell.", "between £130 and £150"),
  )
  var player = Player.with_bundle(u32(seed))
  screen = prose(player.press(keys))
  expect screen.contains(mood) and screen.contains(prices)
}

// The marks are all right. The range has to hold, unless the screen's own terms let it off.
fn check_advice(screen: Str, flaws: [Flaw], marks: [Mark], lowest: Int) {
  (terms, some(range)) =
    screen.cut_text(", her lowest price is between £") else panic("it suggests no price")
  [least, most] = range.cut('.').0.split_text(" and £").filter_map(price => price.to_int())
    else panic("the range isn't two prices")
  asks_for_one_each = terms.ends_with("If each mark names one flaw, and no flaw is marked twice")
  is_one_each = marks.all(mark => flaws.count(flaw => names(mark, flaw)) == 1)
    and flaws.all(flaw => marks.count(mark => names(mark, flaw)) <= 1)
  if is_one_each or not asks_for_one_each { expect least <= lowest <= most }
}

type Near = Int where -5 <= it <= 5

test "her price is in the range that's shown, on the terms that are shown" (
  seed: u32,
  hits: [(u8, Near, Near); 5],
) {
  set_time_limit(120s)
  var player = Player.with_bundle(seed)
  flaws = copy player.state.lot.cloth.flaws
  for (which, right, down) in hits {
    flaw = flaws[which % flaws.size]
    middle = flaw.area().middle()
    player.state.cursor = Spot.nearest(middle.pick + right, middle.end + down)
    screen = prose(player.press("{Int(flaw.kind()) + 1}o"))
    check_advice(screen, flaws, player.state.lot.marks, player.state.lot.lowest_price())
    _ = player.press(escape)
  }
}
