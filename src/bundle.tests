import ./appraisal { Mark }
import ./lot { Offer }

test "a bundle has five different tweeds, each worth something" (seed: u32) {
  lots = deal(seed)
  expect Set.of(lots.map(lot => lot.tweed.pattern)).size == 5
  expect Set.of(lots.map(lot => lot.tweed.colors)).size == 5
  expect lots.all(lot => lot.value() >= 45 and lot.is_open()) and lots[0].cloth.flaws.size >= 2
}

test "a player who marks each flaw and guesses each price makes the best profit" (seed: u32) {
  var lots = deal(seed)
  for edit lot in lots {
    for flaw in copy lot.cloth.flaws {
      lot.mark(Mark { spot: flaw.area().middle(), kind: flaw.kind() })
    }

    lot.make_offer(Offer(lot.lowest_price()))
    expect lot.named_count() == lot.cloth.flaws.size and lot.profit() > 0
  }

  expect profit(lots) == best_profit(lots)
}

test "buying without looking loses money in the long run" {
  var total = 0
  for seed in 0..8 {
    var lots = deal(u32(seed))
    for edit lot in lots { lot.make_offer(Offer(2 * lot.seller.mood.most)) }
    total += profit(lots)
  }

  expect total < 0
}

test reputation {
  -1, 200  => "The seller hopes that you'll call again soon."
  0, 200   => "It covers the bus fare."
  50, 200  => "A fair day's trade."
  100, 200 => "You have a good eye for cloth."
  150, 200 => "No mend is invisible to you."
}
