// A length of cloth as the eye meets it: its crossings, and nothing about how they came to be so.
import ./grid { Spot, end_count, pick_count }
import ./yarn { Crossing }

pub type Fabric { crossings: List<Crossing> } where crossings.size == pick_count * end_count

pub fn Fabric.weave(crossing_at: fn(Spot) -> Crossing) -> Fabric {
  Fabric {
    crossings: List.filled_by(pick_count * end_count, index => crossing_at(Spot {
      pick: index % pick_count,
      end: index / pick_count,
    })),
  }
}

pub fn Fabric.at(self, spot: Spot) -> Crossing { @crossings[spot.end * pick_count + spot.pick] }

// Whether two fabrics have the same crossings, up to this many threads from the spot.
pub spec fn Fabric.matches_near(self, other: Fabric, spot: Spot, threads: Int) -> Bool {
  every near: Spot { near.distance(spot) > threads or @at(near) == other.at(near) }
}
