// The things that can be wrong with a cloth, and what each does to a crossing.
import ./draft { Shaft, Treadle, top_side }
import ./grid { Area, End, Pick, Spot, end_count, pick_count }
import ./yarn { Crossing, Dye, Thread }

pub type Flaw =
  | misthreading(End, Shaft)  // This end was threaded through this shaft by mistake.
  | stray_end(End, Dye)       // This end was wound from the wrong cone.
  | mispick(Pick, Treadle)    // The weaver pressed this treadle by mistake.

pub fn Flaw.area(self) -> Area {
  match self {
    :misthreading(end, _) | :stray_end(end, _) => Area {
      first: Spot { pick: 0, end },
      last: Spot { pick: pick_count - 1, end },
    }
    :mispick(pick, _) => Area {
      first: Spot { pick, end: 0 },
      last: Spot { pick, end: end_count - 1 },
    }
  }
}

pub fn Flaw.covers(self, spot: Spot) -> Bool { @area().has(spot) }

// A spot as a flaw finds it. The shaft and the treadle are those that the loom really used there.
pub data Site { spot: Spot, crossing: Crossing, shaft: Shaft, treadle: Treadle }

// What this flaw makes of a crossing in its area.
pub fn Flaw.alter(self, site: Site) -> Crossing {
  before = site.crossing
  match self {
    :misthreading(_, shaft) => Crossing { ..before, top: top_side(shaft, site.treadle) }
    :stray_end(_, dye) => Crossing { ..before, warp: Thread { ..before.warp, dye } }
    :mispick(_, treadle) => Crossing { ..before, top: top_side(site.shaft, treadle) }
  }
}
