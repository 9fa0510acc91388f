import codec
import sha256
import ./appraisal { Mark }
import ./cutter { Survey }
import ./eye
import ./flaw { Flaw }
import ./grid { Area, End, Spot }
import ./lot { Offer }
import ./samples { herringbone_lot }

test "a bundle has five different tweeds, each worth something" (seed: u32) {
  lots = deal(seed)
  expect Set.of(lots.map(lot => lot.tweed.pattern)).size == 5
  expect Set.of(lots.map(lot => lot.tweed.colors)).size == 5
  expect lots.all(lot => lot.value() >= 45 and lot.is_open()) and lots[0].cloth.flaws.size >= 2
}

test "perfect marks, pieces and offers make the best profit" (seed: u32) {
  set_time_limit(120s)
  var lots = deal(seed)
  plan = cutter.best_plan(lots.map(lot => Survey(lot.cloth.value)))
  for index, edit lot in lots {
    if plan[index] is some(cut) { lot.chalk(Piece(Order.all[Int(cut.garment)], cut.cursor)) }
    for flaw in copy lot.cloth.flaws {
      lot.mark(Mark { spot: flaw.area().middle(), kind: flaw.kind() })
    }

    lot.make_offer(Offer(lot.lowest_price()))
    expect lot.named_count() == lot.cloth.flaws.size and lot.profit() > 0
  }

  expect profit(lots) == best_profit(lots)
}

test "the best profit counts a piece that just fits, and not one that's a thread too wide" {
  (last_fault, fee) =
    each((97, 70), (96, 50), (89, 50), (88, 30), (73, 30), (72, 15), (57, 15), (56, 0))
  lot = herringbone_lot([0, last_fault, 100].map(end => Flaw.stray_end(End(end), :rust)))
  expect best_fees([lot]) == fee
}

test "buying without looking loses money in the long run" {
  var total = 0
  for seed in 0..8 {
    var lots = deal(u32(seed))
    for edit lot in lots { lot.make_offer(Offer(2 * lot.seller.mood.most)) }
    total += profit(lots)
  }

  expect total < 0
}

test "the faults shimmer in bundles that have had a dull one" {
  (seed, number) = each((2, 1), (10, 5), (17, 1), (11, 2))
  cloth = deal(u32(seed))[number - 1].cloth
  faults = cloth.flaws.filter(flaw => flaw.cause() is :misthreading | :mispick)
  expect not faults.is_empty()
  expect faults.filter(fault => not eye.shimmers_along(cloth.fabric, fault.area())) == []
}

test "a small moth hole in pale yarn shimmers" {
  cloth = deal(43)[4].cloth
  hole = cloth.flaws.first_where(flaw => flaw.cause() is :moth_hole) else panic("it has no hole")
  expect eye.shimmers_within(cloth.fabric, hole.area())
}

test "a bundle's number keeps its values and prices" {
  expect deal(8).map(lot => (lot.value(), lot.lowest_price()))
    == [(80, 146), (155, 166), (165, 142), (200, 146), (70, 148)]
}

// Everything that's dealt, with a line for each seller and tweed, and one for each flaw.
fn listing(seed: u32) -> List<Text> {
  deal(seed).flat_map(lot => {
    heading =
      "{lot.tweed.title()}, grain {lot.tweed.grain}, {lot.seller.mood.name} {lot.seller.share}"
    [heading] + lot.cloth.flaws.map(flaw => "  {flaw_text(flaw)}")
  })
}

fn flaw_text(flaw: Flaw) -> Text {
  (first, last) = (flaw.area().first, flaw.area().last)
  match flaw {
    :misthreading(end, shaft) => "end {end} on shaft {shaft}"
    :stray_end(end, dye) => "end {end} in {dye.name}"
    :mispick(pick, treadle) => "pick {pick} on treadle {treadle}"
    else => "{flaw.cause().name} from {first.pick},{first.end} to {last.pick},{last.end}"
  }
}

// Its first cloth had a dull fault, and was given another history.
test "bundle 2 is dealt as it always has been" {
  expect listing(2) == [
    "moss and straw herringbone, grain 3001509573, keen 64",
    "  end 15 on shaft 1",
    "  moth_hole from 107,31 to 111,36",
    "  snag from 85,83 to 85,95",
    "  darn from 181,59 to 191,68",
    "heather and oatmeal striped hopsack, grain 1748138960, patient 71",
    "  end 29 in oatmeal",
    "  moth_hole from 163,53 to 167,59",
    "  snag from 122,65 to 132,65",
    "navy and mist gun club check, grain 3564048872, keen 63",
    "peat and oatmeal houndstooth, grain 552010351, patient 74",
    "  threadbare from 202,119 to 220,132",
    "  snag from 257,7 to 257,16",
    "  darn from 253,115 to 261,125",
    "  inset from 61,86 to 73,100",
    "  reweave from 71,21 to 82,29",
    "peat and straw glen check, grain 1605908459, patient 75",
    "  end 46 on shaft 1",
    "  pick 112 on treadle 1",
  ]
}

// Dealing asks the picture whether a fault shimmers, and a stray end's dye is chosen by its color.
// So a change of color or gloss can fail this, and would change a bundle that a player has passed
// on.
test "the first thousand bundles are dealt as they always have been" {
  set_time_limit(120s)
  (first, digest) = each(
    (0, "acd579bae61ef3f0"),
    (100, "c7ad50989316aa24"),
    (200, "fb8308f27aabaaef"),
    (300, "533772507b4a9999"),
    (400, "593e4b8fd31be7c5"),
    (500, "573e9f5a6a5cd599"),
    (600, "e537d371a40e101b"),
    (700, "d9658e9b0e292c0a"),
    (800, "ba94aa1497d0aa15"),
    (900, "bfce4303f0208e13"),
  )
  text = List.filled_by(100, at => listing(u32(first + at)).join("\n")).join("\n\n")
  expect codec.hex(sha256.sha256(text))[..16] == digest
}

test "on a cloth with no flaws, only the pixels at its slubs change with the light" {
  lots = deal(1)
  expect lots[1].tweed.title() == "moss and straw overcheck twill"
  cloth = lots[1].cloth
  expect cloth.flaws.is_empty()
  for (x, y) in eye.pixels(Area { first: Spot.nearest(0, 0), last: Spot.nearest(287, 143) }) {
    square = Area { first: Spot.nearest(4 * x, 4 * y), last: Spot.nearest(4 * x + 3, 4 * y + 3) }
    slub = square.find(spot => cloth.fabric.at(spot).upper().condition is :slub)
    expect (eye.swing(cloth.fabric, x, y) > 0.0) == (slub is not none)
  }
}

test reputation {
  -1, 200  => "The seller hopes that you'll call again soon."
  0, 200   => "You go home with what you came with."
  1, 200   => "It covers the bus fare."
  50, 200  => "A fair day's trade."
  100, 200 => "You have a good eye for cloth."
  150, 200 => "No mend is invisible to you."
}
