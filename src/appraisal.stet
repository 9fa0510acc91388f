// What a cloth is worth, and how well the player's marks describe it.
import ./cause { Kind }
import ./fabric { Fabric }
import ./flaw { Flaw }
import ./grid { Spot }
import ./picture { afar_is_local, pixel }
import ./sheen { Light }
import ./zoom { Camera }

// Every amount of money is in whole pounds. This is what a length fetches if it has no flaws.
pub const sound_value = 200

// A mark counts for a flaw that's up to this many threads away. A flaw can make a crossing shine
// two threads off, and from afar, the cursor can be three more from that in the same pixel.
pub const mark_reach = 5

pub data Mark { spot: Spot, kind: Kind }

pub fn value(flaws: [Flaw]) -> Int {
  claim result
    == 200
      - 25 * count_of(flaws, :loom_fault)
      - 35 * count_of(flaws, :wear)
      - 10 * count_of(flaws, :mend)

  sound_value - flaws.sum(flaw => Int(flaw.kind().cost))
}

spec fn count_of(flaws: [Flaw], kind: Kind) -> Int { flaws.count(flaw => flaw.kind() == kind) }

// What the cloth would be worth if each mark were a flaw, and there were no others. Enough marks
// make this negative.
pub fn estimate(marks: [Mark]) -> Int { sound_value - marks.sum(mark => Int(mark.kind.cost)) }

fn Mark.is_on(self, flaw: Flaw) -> Bool { flaw.area().distance(@spot) <= mark_reach }

pub fn Mark.names(self, flaw: Flaw) -> Bool {
  claim result == (@kind == flaw.kind() and flaw.is_within(5, @spot))

  @is_on(flaw) and @kind == flaw.kind()
}

// From afar, if a flaw makes any difference to a pixel in any light, a mark of its kind anywhere in
// that pixel names it. `Cloth.suffer` claims that a flaw changes only what it covers.
pub proof fn a_mark_on_the_shimmer_counts(
  flawed: Fabric,
  without: Fabric,
  flaw: Flaw,
  mark: Mark,
  camera: Camera,
  light: Light,
  x: Int,
  y: Int,
) {
  require every spot: Spot { flaw.covers(spot) or flawed.at(spot) == without.at(spot) }
  require camera.zoom is :afar and camera.locate(mark.spot) == (x, y) and mark.kind == flaw.kind()
  claim mark.names(flaw)
    or pixel(flawed, camera, light, x, y) == pixel(without, camera, light, x, y)

  if not flaw.is_within(5, mark.spot) {
    afar_is_local(flawed, without, camera, light, mark.spot, x, y)
  }
}

pub fn Mark.is_right(self, flaws: [Flaw]) -> Bool { flaws.any(flaw => @names(flaw)) }

pub fn is_named(flaw: Flaw, marks: [Mark]) -> Bool { marks.any(mark => mark.names(flaw)) }

pub fn wrong_marks(flaws: [Flaw], marks: [Mark]) -> Size {
  marks.count(mark => not mark.is_right(flaws))
}

pub type Finding = named | misnamed | missed

// How the player did on one of the cloth's flaws. A mark that rightly names another flaw isn't
// taken as an attempt at this one.
pub fn finding(flaw: Flaw, flaws: [Flaw], marks: [Mark]) -> Finding {
  if is_named(flaw, marks) { return :named }
  if marks.any(mark => mark.is_on(flaw) and not mark.is_right(flaws)) { :misnamed } else { :missed }
}
