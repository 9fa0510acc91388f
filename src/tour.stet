// Tab's tour: which stops it has, and the player's place among them. Each cloth has one tour before
// the deal, and another after it.
import ./appraisal { Mark }
import ./grid { Spot }
import ./lot { Lot, survives }

pub type Tour {
  // How many of the stops are behind the player, with the one that Tab last took her to.
  pub readonly stops_behind: Size = 0,
}

pub fn Tour.new() -> Tour { Tour {} }

fn stops(lot: Lot) -> List<Spot> {
  // Before the deal, the stops are just the marks, in the order that they were made.
  claim if lot.outcome is none { result == lot.marks.map(mark => mark.spot) }

  if lot.is_open() { lot.marks.map(mark => mark.spot) } else { flaws_and_wrong_marks(lot) }
}

fn flaws_and_wrong_marks(lot: Lot) -> List<Spot> {
  proved require not lot.is_open()

  var spots = lot.cloth.flaws.map(flaw => flaw.area().middle())
  for mark in lot.marks {
    if not mark.is_right(lot.cloth.flaws) { spots.push_unique(mark.spot) }
  }

  spots
}

// Returns the next stop that the cursor isn't already on, and the tour as it stands there. The
// first stop follows the last.
pub fn Tour.next(self, lot: Lot, cursor: Spot) -> (Spot, Tour) {
  spec reached = result.0
  spec behind = result.1.stops_behind
  claim if stops(lot).is_empty() {
    result == (cursor, self)
  } else {
    1 <= behind <= stops(lot).size and reached == stops(lot)[behind - 1]
  }

  // Tab moves the cursor if it can, and passes over only the stops that the cursor was on.
  claim reached != cursor or every stop in stops(lot) { stop == cursor }
  claim every index, stop in stops(lot) {
    stop == cursor or not is_between(@stops_behind, index, behind - 1)
  }

  spots = stops(lot)
  if spots.is_empty() { return (cursor, self) }
  index = if spots[@stops_behind..].find_where(stop => stop != cursor) is some(skipped) {
    @stops_behind + skipped
  } else {
    spots.find_where(stop => stop != cursor) else 0
  }

  (spots[index], Tour { stops_behind: index + 1 })
}

// Whether going round from the stop `first` comes to the stop `index` before the stop `last`.
spec fn is_between(first: Int, index: Int, last: Int) -> Bool {
  if first <= last { first <= index < last } else { index >= first or index < last }
}

// Keeps the player's place when the marks near this spot are about to be erased or replaced.
pub fn Tour.drop_stops_near(edit self, lot: Lot, spot: Spot) {
  if not lot.can_inspect() { return }
  @stops_behind = lot.marks[..@stops_behind].count(mark => survives(mark, spot))
}

pub spec fn Tour.marks_ahead(self, lot: Lot) -> [Mark] { lot.marks[@stops_behind..] }

// The marks that are ahead, less those that erasing at this spot would remove.
pub spec fn Tour.marks_left_ahead(self, lot: Lot, spot: Spot) -> [Mark] {
  @marks_ahead(lot).filter(mark => survives(mark, spot))
}
