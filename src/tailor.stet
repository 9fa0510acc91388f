// The tailor's orders, and the pieces that the player chalks out for them.
import ./cloth { Cloth }
import ./grid { Area, Spot, end_count, pick_count }

// Each piece is longer and wider than the one before, and pays more. `bundle.best_fees` needs that.
pub table Order | key: Str | picks: Size | ends: Size | fee: u8 {
  cap           | "4"      | 96          | 56         | 15
  waistcoat     | "5"      | 144         | 72         | 30
  skirt         | "6"      | 168         | 88         | 50
  jacket        | "7"      | 192         | 96         | 70
}

// A piece lies wholly on the cloth, and is never turned. `corner` is its top left crossing.
pub data Piece { order: Order, corner: Spot }
  where corner.pick + order.picks <= pick_count and corner.end + order.ends <= end_count

// If the piece would overhang, it slides left or up just enough to lie on the cloth.
pub fn Piece.new(order: Order, spot: Spot) -> Piece {
  claim result.order == order and result.area().has(spot)
  claim result.corner.pick == spot.pick or result.area().last.pick == 287
  claim result.corner.end == spot.end or result.area().last.end == 143

  corner = Spot {
    pick: min(spot.pick, pick_count - order.picks),
    end: min(spot.end, end_count - order.ends),
  }

  Piece { order, corner }
}

pub fn Piece.area(self) -> Area {
  last = Spot { pick: @corner.pick + @order.picks - 1, end: @corner.end + @order.ends - 1 }
  Area { first: @corner, last }
}

// A clean piece for this order, if one could be cut from anywhere on the cloth.
pub fn Order.clean_piece(self, cloth: Cloth) -> Piece? {
  claim if result is some(found) {
    found.order == self and cloth.is_as_drafted(found.area())
  } else {
    every piece: Piece { piece.order != self or not cloth.is_as_drafted(piece.area()) }
  }

  for end in 0..end_count - @ends + 1 {
    invariant every piece: Piece {
      if piece.order == self and piece.corner.end < end { not cloth.is_as_drafted(piece.area()) }
    }

    for pick in 0..pick_count - @picks + 1 {
      invariant every piece: Piece {
        if piece.order == self and piece.corner.end == end and piece.corner.pick < pick {
          not cloth.is_as_drafted(piece.area())
        }
      }

      tried = Piece { order: self, corner: Spot { pick, end } }
      if cloth.spoiler(tried.area()) is none { return tried }
    }
  }

  none
}

pub fn Order.fits_on(self, cloth: Cloth) -> Bool { @clean_piece(cloth) is not none }

test "a piece has its order's size, and slides only as far as it has to" (spot: Spot) {
  for (order, picks, ends) in [
    (Order.cap, 96, 56),
    (:waistcoat, 144, 72),
    (:skirt, 168, 88),
    (:jacket, 192, 96),
  ] {
    area = Piece(order, spot).area()
    expect (area.width(), area.height()) == (picks, ends) and area.has(spot)
    expect area.first.pick == spot.pick or area.last.pick == 287
    expect area.first.end == spot.end or area.last.end == 143
  }
}
