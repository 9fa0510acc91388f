// One cloth of the bundle, and the player's dealings over it.
import ./appraisal { Mark, mark_reach }
import ./cloth { Cloth }
import ./grid { Spot }
import ./tweeds { Tweed }

pub type Lot {
  pub readonly tweed: Tweed,
  pub readonly cloth: Frozen<Cloth>,
  pub readonly marks: List<Mark> = [],
}

pub fn Lot.new(tweed: Tweed, take cloth: Cloth) -> Lot { Lot { tweed, cloth: Frozen.of(cloth) } }

// A new mark takes the place of any that are close to it.
pub fn Lot.mark(edit self, mark: Mark) {
  @erase(mark.spot)
  @marks.push(mark)
}

pub fn Lot.erase(edit self, spot: Spot) {
  @marks.retain(mark => mark.spot.distance(spot) > mark_reach)
}
