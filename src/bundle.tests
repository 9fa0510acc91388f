import ./appraisal { Mark }
import ./eye
import ./grid { Area, Spot }
import ./lot { Offer }

test "a bundle has five different tweeds, each worth something" (seed: u32) {
  lots = deal(seed)
  expect Set.of(lots.map(lot => lot.tweed.pattern)).size == 5
  expect Set.of(lots.map(lot => lot.tweed.colors)).size == 5
  expect lots.all(lot => lot.value() >= 45 and lot.is_open()) and lots[0].cloth.flaws.size >= 2
}

test "a player who marks each flaw and guesses each price makes the best profit" (seed: u32) {
  var lots = deal(seed)
  for edit lot in lots {
    for flaw in copy lot.cloth.flaws {
      lot.mark(Mark { spot: flaw.area().middle(), kind: flaw.kind() })
    }

    lot.make_offer(Offer(lot.lowest_price()))
    expect lot.named_count() == lot.cloth.flaws.size and lot.profit() > 0
  }

  expect profit(lots) == best_profit(lots)
}

test "buying without looking loses money in the long run" {
  var total = 0
  for seed in 0..8 {
    var lots = deal(u32(seed))
    for edit lot in lots { lot.make_offer(Offer(2 * lot.seller.mood.most)) }
    total += profit(lots)
  }

  expect total < 0
}

test "the faults shimmer in bundles that have had a dull one" {
  (seed, number) = each((2, 1), (10, 5), (17, 1), (11, 2))
  cloth = deal(u32(seed))[number - 1].cloth
  faults = cloth.flaws.filter(flaw => flaw.cause() is :misthreading | :mispick)
  expect not faults.is_empty()
  expect faults.filter(fault => not eye.shimmers_along(cloth.fabric, fault.area())) == []
}

test "a small moth hole in pale yarn shimmers" {
  cloth = deal(43)[4].cloth
  hole = cloth.flaws.first_where(flaw => flaw.cause() is :moth_hole) else panic("it has no hole")
  expect eye.shimmers_within(cloth.fabric, hole.area())
}

test "a bundle's number keeps its values and prices" {
  expect deal(8).map(lot => (lot.value(), lot.lowest_price()))
    == [(80, 146), (155, 166), (165, 142), (200, 146), (70, 148)]
}

test "on a cloth with no flaws, only the pixels at its slubs change with the light" {
  lots = deal(1)
  expect lots[1].tweed.title() == "moss and straw overcheck twill"
  cloth = lots[1].cloth
  expect cloth.flaws.is_empty()
  for (x, y) in eye.pixels(Area { first: Spot.nearest(0, 0), last: Spot.nearest(287, 143) }) {
    square = Area { first: Spot.nearest(4 * x, 4 * y), last: Spot.nearest(4 * x + 3, 4 * y + 3) }
    slub = square.find(spot => cloth.fabric.at(spot).upper().condition is :slub)
    expect (eye.swing(cloth.fabric, x, y) > 0.0) == (slub is not none)
  }
}

test reputation {
  -1, 200  => "The seller hopes that you'll call again soon."
  0, 200   => "It covers the bus fare."
  50, 200  => "A fair day's trade."
  100, 200 => "You have a good eye for cloth."
  150, 200 => "No mend is invisible to you."
}
