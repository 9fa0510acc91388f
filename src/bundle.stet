// A bundle of tweeds, and how the player did with it.
part proofs/bundle

import random
import ./appraisal { value }
import ./history
import ./lot { Lot }
import ./seller { Seller, share_of }
import ./tailor { Order, Piece }
import ./tweeds { Colorway, Pattern, Tweed }

pub const bundle_size = 5

// Each cloth's count of flaws is drawn from these, so the player never knows when to stop looking.
const flaw_counts: List<Size> = [0, 1, 2, 2, 3, 3, 3, 4, 4, 5]

// No two cloths share a pattern or a colorway.
pub fn deal(seed: u32) -> List<Lot> {
  // There are five cloths. Each is worth something, and has its three minutes to come.
  claim result.size == 5
  claim every lot in result { is_fair(lot) }

  var rng = random.new(seed), lots = List<Lot>()
  patterns = rng.sample(Pattern.all, bundle_size)
  colorways = rng.sample(Colorway.all, bundle_size)
  counts = rng.sample(flaw_counts, bundle_size)
  for index in 0..bundle_size {
    invariant lots.size == index and every lot in lots { is_fair(lot) }

    tweed = Tweed {
      pattern: patterns[index],
      colors: colorways[index],
      grain: u32.wrap(rng.next()),
    }

    // The first cloth always has something to find.
    count = if index == 0 { max(counts[index], 2) } else { counts[index] }
    cloth = history.secondhand(tweed.draft(), count, edit rng)
    lots.push(Lot(tweed, cloth, Seller.choose(edit rng)))
  }

  lots
}

spec fn is_fair(lot: Lot) -> Bool {
  lot.cloth.flaws.size <= 5
    and value(lot.cloth.flaws) > 0
    and lot.time_left == 3m
    and lot.outcome is none
    and lot.piece is none
}

pub fn profit(lots: [Lot]) -> Int {
  // The books balance: the profit is what the cloths that were bought are worth, less all that was
  // paid, with the fee or the loss on each piece that was cut.
  claim result
    == lots.sum(lot => fetched(lot)) - lots.sum(lot => paid(lot)) + lots.sum(lot => earned(lot))

  lots.sum(lot => lot.profit())
}

spec fn fetched(lot: Lot) -> Int {
  if lot.outcome is some(:bought(_)) { value(lot.cloth.flaws) } else { 0 }
}

spec fn paid(lot: Lot) -> Int {
  if lot.outcome is some(:bought(price)) { price } else { 0 }
}

spec fn earned(lot: Lot) -> Int {
  if lot.outcome is some(:bought(_)) and lot.piece is some(piece) {
    if lot.cloth.is_as_drafted(piece.area()) { piece.order.fee } else { -Int(piece.order.fee) }
  } else {
    0
  }
}

pub spec fn times_filled(lots: [Lot], order: Order) -> Int { lots.count(lot => lot.fills(order)) }

// The orders that none of these cloths has filled.
pub fn open_orders(lots: [Lot]) -> List<Order> {
  claim every order: Order { result.has(order) == (times_filled(lots, order) == 0) }

  Order.all.filter(order => not lots.any(lot => lot.fills(order)))
}

// What the player would make by naming every flaw, offering just the seller's lowest price, and
// cutting the best pieces.
pub fn best_profit(lots: [Lot]) -> Int {
  // It can't be beaten. App claims that no order is filled twice, and `deal` that each cloth is
  // worth something.
  claim if fills_each_once(lots) and every lot in lots { value(lot.cloth.flaws) > 0 } {
    profit(lots) <= result
  }

  lots.sum(lot => lot.value() - share_of(lot.value(), lot.seller.share)) + best_fees(lots)
}

// The most that clean pieces could earn, with one from each cloth and one for each order. A cloth
// with room for a piece has room for any cheaper one, so it's best to start with the dearest, and
// every cloth that's been cut is among those that the next order fits on.
fn best_fees(lots: [Lot]) -> Int {
  claim if fills_each_once(lots) { result >= fees_for_filled(lots) } by { fills_need_room(lots) }

  var fees = 0, cloths_cut = 0
  for order in reverse Order.all {
    if lots.count(lot => order.fits_on(lot.cloth.value)) > cloths_cut {
      fees += order.fee
      cloths_cut += 1
    }
  }

  fees
}

pub fn reputation(made: Int, best: Int) -> Str {
  // A loss and breaking even each have a remark of their own, so the others are only for a gain.
  claim (result == "The seller hopes that you'll call again soon.") == (made < 0)
  claim (result == "You go home with what you came with.") == (made == 0)

  if made < 0 { return "The seller hopes that you'll call again soon." }
  if made == 0 { return "You go home with what you came with." }
  if made * 4 < best { return "It covers the bus fare." }
  if made * 2 < best { return "A fair day's trade." }
  if made * 4 < best * 3 { return "You have a good eye for cloth." }
  "No mend is invisible to you."
}
