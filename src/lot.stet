// One cloth of the bundle, and the player's dealings over it.
import ./appraisal { Mark, is_named, value }
import ./cloth { Cloth }
import ./flaw { Flaw }
import ./grid { Spot }
import ./seller { Seller, better_marks_never_cost, share_of }
import ./tailor { Order, Piece }
import ./tweeds { Tweed }

pub const inspection_time = 3m

// Erasing, or making a new mark, removes those up to this many threads away. That's less than one
// step from afar, so marks on neighboring pixels can both stay.
const erase_reach = 3

pub type Offer = Int where 1 <= it <= 999

pub type Outcome = passed | refused(Offer) | bought(Offer)

pub type Lot {
  pub readonly tweed: Tweed,
  pub readonly cloth: Frozen<Cloth>,
  pub readonly seller: Seller,
  pub readonly marks: List<Mark> = [],
  pub readonly piece: Piece? = none,  // This is what's chalked on the cloth.
  pub readonly time_left: Duration = inspection_time,
  pub readonly outcome: Outcome? = none,
}
  // Nothing that the player does changes the cloth or the seller, and a deal is final.
  claim every method {
    identical(@cloth, old @cloth)
      and @seller == old @seller
      and (old @outcome is none or identical(self, old self))
  }

  // No cloth is bought for less than the seller's share of what it's worth.
  claim if @outcome is some(:bought(price)) {
    price >= share_of(value(@cloth.flaws), @seller.share)
  }

  // The verdict is on the marks that the seller was shown.
  claim every method { @outcome == old @outcome or @marks == old @marks }

  // Time is never given back, and the marks are fixed once it has run out.
  claim 0s <= @time_left <= 3m
  claim every method {
    @time_left <= old @time_left and (old @time_left > 0s or @marks == old @marks)
  }

  // The chalk changes only while the marks can, and never along with them, the clock or the deal.
  claim every method {
    @piece == old @piece
      or (@outcome is none and @time_left == old @time_left > 0s and @marks == old @marks)
  }

pub fn Lot.new(tweed: Tweed, take cloth: Cloth, seller: Seller) -> Lot {
  claim result.time_left == 3m and result.outcome is none and result.marks.is_empty()
  claim result.piece is none

  Lot { tweed, cloth: Frozen.of(cloth), seller }
}

pub fn Lot.is_open(self) -> Bool { @outcome is none }

pub fn Lot.can_inspect(self) -> Bool { @is_open() and @time_left > 0s }

pub fn Lot.spend(edit self, time: Duration) {
  require time >= 0s
  claim if old @outcome is none { @time_left == max(old @time_left - time, 0s) }
  claim @marks == old @marks and @outcome == old @outcome

  if @is_open() { @time_left = max(@time_left - time, 0s) }
}

// A new mark takes the place of any that are close to it.
pub fn Lot.mark(edit self, mark: Mark) {
  claim @time_left == old @time_left and @outcome == old @outcome
  claim if old @outcome is none and old @time_left > 0s {
    @marks == (old @marks).filter(other => are_apart(other.spot, mark.spot)) + [mark]
  }

  // A right mark never raises her price, unless it takes the place of another right one.
  claim if is_a_gain(mark, old @marks, @cloth.flaws) {
    @lowest_price() <= (old self).lowest_price()
  }

  if not @can_inspect() { return }
  @erase(mark.spot)
  spec kept = @marks
  @marks.push(mark)
  prove if is_a_gain(mark, old @marks, @cloth.flaws) {
    @lowest_price() <= (old self).lowest_price()
  } by {
    prove every other in old @marks { kept.has(other) or not other.is_right(@cloth.flaws) }
    better_marks_never_cost(@seller, @cloth.flaws, old @marks, @marks)
  }
}

pub fn Lot.erase(edit self, spot: Spot) {
  claim @time_left == old @time_left and @outcome == old @outcome
  claim if old @outcome is none and old @time_left > 0s {
    @marks == (old @marks).filter(mark => are_apart(mark.spot, spot))
  }

  if @can_inspect() { @marks.retain(mark => survives(mark, spot)) }
}

// Whether the mark is out of the reach of erasing at this spot.
pub fn survives(mark: Mark, spot: Spot) -> Bool { mark.spot.distance(spot) > erase_reach }

// A cloth holds one piece, so this replaces the last. Passing none rubs it out.
pub fn Lot.chalk(edit self, piece: Piece?) {
  claim if old @outcome is none and old @time_left > 0s { @piece == piece }
  claim identical(self, Lot { ..old self, piece: @piece })

  if @can_inspect() { @piece = piece }
}

// Whether the mark is right, and any that it replaces are wrong.
spec fn is_a_gain(mark: Mark, marks: [Mark], flaws: [Flaw]) -> Bool {
  mark.is_right(flaws) and every other in marks {
    are_apart(other.spot, mark.spot) or not other.is_right(flaws)
  }
}

spec fn are_apart(a: Spot, b: Spot) -> Bool {
  (a.pick - b.pick).abs() > 3 or (a.end - b.end).abs() > 3
}

// The flaws that the screen may point out.
pub fn Lot.revealed_flaws(self) -> List<Flaw> {
  claim if @outcome is none { result.is_empty() } else { result == @cloth.flaws }

  if @is_open() { [] } else { @cloth.flaws }
}

pub fn Lot.named_count(self) -> Size { @cloth.flaws.count(flaw => is_named(flaw, @marks)) }

pub fn Lot.value(self) -> Int { value(@cloth.flaws) }

pub fn Lot.lowest_price(self) -> Int { @seller.lowest_price(@cloth.flaws, @marks) }

pub fn Lot.make_offer(edit self, offer: Offer) {
  claim if old @outcome is none {
    @outcome == if offer >= (old self).lowest_price() { :bought(offer) } else { :refused(offer) }
  }

  if not @is_open() { return }
  @outcome = if offer >= @lowest_price() { :bought(offer) } else { :refused(offer) }
}

pub fn Lot.pass(edit self) {
  claim if old @outcome is none { @outcome == :passed }

  if @is_open() { @outcome = :passed }
}

// The player resells what she buys at its true value.
pub fn Lot.cloth_profit(self) -> Int {
  claim if @outcome is some(:bought(price)) {
    result + price == value(@cloth.flaws)
  } else {
    result == 0
  }

  if @outcome is some(:bought(price)) { @value() - price } else { 0 }
}

// The piece is cut only if the player buys the cloth.
fn Lot.cut_piece(self) -> Piece? {
  if @outcome is some(:bought(_)) { @piece } else { none }
}

// Whether a clean piece was cut for this order.
pub fn Lot.fills(self, order: Order) -> Bool {
  claim result
    == (@outcome is some(:bought(_))
      and @piece is some(piece)
      and piece.order == order
      and @cloth.is_as_drafted(piece.area()))

  @cut_piece() is some(piece) and piece.order == order and @cloth.spoiler(piece.area()) is none
}

// The fee for a clean piece, or the loss on a spoiled one. Returns none if nothing was cut.
pub fn Lot.piece_profit(self) -> Int? {
  claim if @outcome is some(:bought(_)) and @piece is some(piece) {
    result is some(amount)
      and amount
        == if @cloth.is_as_drafted(piece.area()) {
          Int(piece.order.fee)
        } else {
          -Int(piece.order.fee)
        }
  } else {
    result is none
  }

  order = (try @cut_piece()).order
  if @fills(order) { Int(order.fee) } else { -Int(order.fee) }
}

pub fn Lot.profit(self) -> Int { @cloth_profit() + (@piece_profit() else 0) }
