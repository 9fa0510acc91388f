// The terms and lemmas for the claim that the perfect figure can't be beaten.
part of bundle

spec fn fills_each_once(lots: [Lot]) -> Bool {
  every order: Order { times_filled(lots, order) <= 1 }
}

spec fn fees_for_filled(lots: [Lot]) -> Int {
  15 * times_filled(lots, :cap)
    + 30 * times_filled(lots, :waistcoat)
    + 50 * times_filled(lots, :skirt)
    + 70 * times_filled(lots, :jacket)
}

spec fn with_room(lots: [Lot], order: Order) -> Int {
  lots.count(lot => order.fits_on(lot.cloth.value))
}

// Each cloth that filled an order, or a dearer one, has room for it.
proof fn fills_need_room(lots: [Lot]) {
  spec jackets = times_filled(lots, :jacket)
  spec skirts = times_filled(lots, :skirt)
  spec waistcoats = times_filled(lots, :waistcoat)
  claim with_room(lots, :jacket) >= jackets
  claim with_room(lots, :skirt) >= jackets + skirts
  claim with_room(lots, :waistcoat) >= jackets + skirts + waistcoats
  claim with_room(lots, :cap) >= jackets + skirts + waistcoats + times_filled(lots, :cap)

  last = lots.last() else return
  fills_need_room(lots[..lots.size - 1])
  if last.piece is some(piece) {
    // The reason is the same for every order, though the prover doesn't need to be told of each.
    smaller_fits(last, piece, :cap)
    smaller_fits(last, piece, :waistcoat)
    smaller_fits(last, piece, :skirt)
    smaller_fits(last, piece, :jacket)
  }
}

proof fn smaller_fits(lot: Lot, piece: Piece, order: Order) {
  claim if lot.cloth.is_as_drafted(piece.area()) and order.fee <= piece.order.fee {
    order.fits_on(lot.cloth.value)
  }

  if lot.cloth.is_as_drafted(piece.area()) and order.fee <= piece.order.fee {
    prove lot.cloth.is_as_drafted(Piece { order, corner: piece.corner }.area())
  }
}
