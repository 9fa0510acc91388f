// What the offer screen says. The field for the amount is tested in amount.tests.
import ./books { names }
import ./flaw { Flaw }
import ./grid { Spot }
import ./keyboard { escape }
import ./player { Player, prose }

test "the offer screen gives the seller's mood, and the prices that go with it" {
  (seed, keys, mood, prices) = each(
    (1, "o", "The seller is fond of this one.", "between £150 and £170"),
    (2, "opno", "The seller is in no hurry to sell.", "between £130 and £150"),
  )
  var player = Player.with_bundle(u32(seed))
  screen = prose(player.press(keys))
  expect screen.contains(mood) and screen.contains(prices)
}

// The marks are all right. The range has to hold, unless the screen's own terms let it off.
fn check_advice(screen: Str, flaws: [Flaw], marks: [Mark], lowest: Int) {
  (terms, some(range)) =
    screen.cut_text(", her lowest price is between £") else panic("it suggests no price")
  [least, most] = range.cut('.').0.split_text(" and £").filter_map(price => price.to_int())
    else panic("the range isn't two prices")
  asks_for_one_each = terms.ends_with("If each mark names one flaw, and no flaw is marked twice")
  is_one_each = marks.all(mark => flaws.count(flaw => names(mark, flaw)) == 1)
    and flaws.all(flaw => marks.count(mark => names(mark, flaw)) <= 1)
  if is_one_each or not asks_for_one_each { expect least <= lowest <= most }
}

type Near = Int where -5 <= it <= 5

test "her price is in the range that's shown, on the terms that are shown" (
  seed: u32,
  hits: [(u8, Near, Near); 5],
) {
  set_time_limit(120s)
  var player = Player.with_bundle(seed)
  flaws = copy player.state.lot.cloth.flaws
  for (which, right, down) in hits {
    flaw = flaws[which % flaws.size]
    middle = flaw.area().middle()
    player.state.cursor = Spot.nearest(middle.pick + right, middle.end + down)
    screen = prose(player.press("{Int(flaw.kind()) + 1}o"))
    check_advice(screen, flaws, player.state.lot.marks, player.state.lot.lowest_price())
    _ = player.press(escape)
  }
}
