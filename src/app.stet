// The state of the interface, and what the player can do to it.
import random
import ./appraisal { Mark }
import ./cause { Kind }
import ./grid { Spot, center }
import ./history
import ./lot { Lot }
import ./seller { Seller }
import ./tweeds { Pattern, Tweed }
import ./zoom { Zoom }

pub data App { lot: Lot, cursor: Spot = center, zoom: Zoom = :afar }

pub fn App.new(seed: u32) -> App {
  var rng = random.new(seed)
  tweed = Tweed.choose(Pattern.all[rng.below(Pattern.all.size)], edit rng)
  App { lot: Lot(tweed, history.secondhand(tweed.draft(), 5, edit rng), Seller.choose(edit rng)) }
}

// Moves the cursor by a number of steps, whose length suits the zoom.
pub fn App.move_cursor(edit self, right: i8, down: i8) {
  @cursor = Spot.nearest(@cursor.pick + right * @zoom.step, @cursor.end + down * @zoom.step)
}

pub fn App.mark(edit self, kind: Kind) { @lot.mark(Mark { spot: @cursor, kind }) }

pub fn App.erase(edit self) { @lot.erase(@cursor) }

pub fn App.visit_next_mark(edit self) {
  spots = @lot.marks.map(mark => mark.spot)
  if spots.is_empty() { return }
  @cursor = spots[if spots.find(@cursor) is some(index) { (index + 1) % spots.size } else { 0 }]
}
