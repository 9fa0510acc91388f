import ./grid { Area }
import ./samples { herringbone_lot }

const on_the_fault = Mark { spot: Spot { pick: 100, end: 40 }, kind: :loom_fault }

// This is worth £175. She wants £120 for it, or £105 once she's shown the fault.
fn misthreaded() -> Lot { herringbone_lot([:misthreading(40, 2)]) }

test "she takes an offer that reaches her price, and the player pays what was offered" {
  for (offer, outcome, profit) in [
    (104, Outcome.refused(104), 0),
    (105, :bought(105), 70),
    (180, :bought(180), -5),
  ] {
    var lot = misthreaded()
    lot.mark(on_the_fault)
    lot.make_offer(offer)
    expect lot.outcome == outcome and lot.profit() == profit and lot.value() == 175
  }
}

test "there's no second offer, and no marking after the first" {
  var lot = misthreaded()
  lot.make_offer(105)
  lot.mark(on_the_fault)
  lot.make_offer(150)
  lot.pass()
  expect lot.outcome == :refused(105) and lot.marks.is_empty()
}

test "passing costs nothing" {
  var lot = misthreaded()
  lot.pass()
  lot.make_offer(150)
  expect lot.outcome == :passed and lot.profit() == 0
}

test "marks can be changed until the last moment, and an offer made after it" {
  var lot = misthreaded()
  lot.spend(3m - 1ms)
  lot.mark(on_the_fault)
  lot.spend(1h)
  lot.erase(on_the_fault.spot)
  lot.mark(Mark { ..on_the_fault, kind: :wear })
  expect lot.marks == [on_the_fault] and lot.time_left == 0s
  lot.make_offer(105)
  expect lot.outcome == :bought(105)
}

// Sparing the first mark because it's right would tell the player that it is.
test "where two flaws meet, a right mark can take the place of another, and lose its flaw" {
  patch = Area { first: Spot { pick: 95, end: 41 }, last: Spot { pick: 110, end: 56 } }
  var lot = herringbone_lot([:misthreading(40, 2), :threadbare(patch)])
  lot.mark(Mark { spot: Spot { pick: 100, end: 43 }, kind: :wear })
  expect lot.lowest_price() == 99
  lot.mark(on_the_fault)
  expect lot.marks == [on_the_fault] and lot.lowest_price() == 105
  lot.mark(Mark { spot: Spot { pick: 100, end: 44 }, kind: :wear })
  expect lot.named_count() == 2 and lot.lowest_price() == 84
}
