// What the player is told about a cloth once the deal is over.
import ./appraisal { Finding, finding, mark_reach }
import ./cause { how_to_tell }
import ./flaw { Flaw }
import ./grid { Spot }
import ./lot { Lot, Outcome }
import ./tailor { Piece }
import ./widgets { pounds }

pub fn verdict(lot: Lot, outcome: Outcome) -> Text {
  proved require not lot.is_open()

  (worth, lowest) = (pounds(lot.value()), pounds(lot.lowest_price()))
  match outcome {
    :passed => "You pass. It's worth {worth}, and she'd have taken {lowest}."
    :refused(offer) =>
      "She refuses {pounds(offer)}, but would have taken {lowest}. It's worth {worth}."
    :bought(price) => {
      result = if lot.cloth_profit() < 0 { "lose" } else { "make" }
      "Yours for {pounds(price)} (she'd have taken {lowest}). It's worth {worth}, so you {result} {pounds(lot.cloth_profit().abs())}."
    }
  }
}

// What became of the piece, or would have if the player had bought the cloth.
pub fn piece_verdict(lot: Lot, piece: Piece) -> Text {
  proved require not lot.is_open()

  state = if lot.cloth.spoiler(piece.area()) is some(flaw) {
    "spoiled by the {flaw.cause().title}"
  } else {
    "clean"
  }

  amount = lot.piece_profit() else return "The {piece.order.name} would have been {state}."
  "The {piece.order.name} is {state}: {pounds(amount.abs())} {if amount < 0 { "less" } else { "more" }}."
}

// Returns a headline and an explanation for what's at this spot.
pub fn remarks(lot: Lot, spot: Spot) -> (Text, Text) {
  proved require not lot.is_open()

  is_at_wrong_mark = lot.marks.any(mark => mark.spot == spot and not mark.is_right(lot.cloth.flaws))
  if flaw_near(lot.cloth.flaws, spot) is some(flaw) {
    result = finding(flaw, lot.cloth.flaws, lot.marks)
    return (headline(flaw, result, is_at_wrong_mark), how_to_tell(flaw.cause()))
  }

  if is_at_wrong_mark {
    return (
      "You marked sound cloth.",
      "Slubs, flecks and stripes that repeat all belong in a tweed.",
    )
  }

  if lot.cloth.flaws.is_empty() { return ("This length has no flaws at all.", "") }
  (
    "You named {lot.named_count()} of {lot.cloth.flaws.size.with_noun("flaw", "flaws")}.",
    "Press Tab to visit each flaw and each wrong mark, and zoom in to see why.",
  )
}

// Where two flaws meet, this is the one whose middle is nearer.
fn flaw_near(flaws: [Flaw], spot: Spot) -> Flaw? {
  near = flaws.filter(flaw => flaw.area().distance(spot) <= mark_reach)
  near.min_by(flaw => flaw.area().middle().distance(spot))
}

fn headline(flaw: Flaw, result: Finding, is_at_wrong_mark: Bool) -> Text {
  what = "this {flaw.cause().title} ({flaw.kind().title}, {pounds(flaw.kind().cost)} off)"
  match result {
    :named if is_at_wrong_mark => "You named {what}, but this mark is wrong."
    :named => "You named {what}."
    :misnamed => "You found but misnamed {what}."
    :missed => "You missed {what}."
  }
}
