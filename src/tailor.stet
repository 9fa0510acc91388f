// The tailor's orders, and the pieces that the player chalks out for them.
import ./cloth { Cloth }
import ./grid { Area, Spot, end_count, pick_count }

// Each piece is longer and wider than the one before, and pays more. `bundle.best_fees` needs that.
pub table Order | key: Str | picks: u8 | ends: u8 | fee: u8 {
  cap           | "4"      | 96        | 56       | 15
  waistcoat     | "5"      | 144       | 72       | 30
  skirt         | "6"      | 168       | 88       | 50
  jacket        | "7"      | 192       | 96       | 70
}

// A piece lies wholly on the cloth, and is never turned. `corner` is its top left crossing.
pub data Piece { order: Order, corner: Spot }
  where corner.pick + order.picks <= pick_count and corner.end + order.ends <= end_count

// If the piece would overhang, it slides left or up just enough to lie on the cloth.
pub fn Piece.new(order: Order, spot: Spot) -> Piece {
  corner = Spot {
    pick: min(spot.pick, pick_count - order.picks),
    end: min(spot.end, end_count - order.ends),
  }

  Piece { order, corner }
}

pub fn Piece.area(self) -> Area {
  last = Spot { pick: @corner.pick + @order.picks - 1, end: @corner.end + @order.ends - 1 }
  Area { first: @corner, last }
}

// Whether a clean piece for this order could be cut from anywhere on the cloth.
pub fn Order.fits_on(self, cloth: Cloth) -> Bool {
  claim result == any piece: Piece { piece.order == self and cloth.is_as_drafted(piece.area()) }

  corners = Area {
    first: Spot { pick: 0, end: 0 },
    last: Spot { pick: pick_count - @picks, end: end_count - @ends },
  }

  corners.find(corner => cloth.spoiler(Piece { order: self, corner }.area()) is none) is not none
}

test "a piece has its order's size, and slides only as far as it has to" (spot: Spot) {
  for (order, picks, ends) in [
    (Order.cap, 96, 56),
    (:waistcoat, 144, 72),
    (:skirt, 168, 88),
    (:jacket, 192, 96),
  ] {
    area = Piece(order, spot).area()
    expect (area.width(), area.height()) == (picks, ends) and area.has(spot)
    expect area.first.pick == spot.pick or area.last.pick == 287
    expect area.first.end == spot.end or area.last.end == 143
  }
}
