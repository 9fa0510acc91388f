// The things that can be wrong with a cloth, and what each does to a crossing.
import ./cause { Cause, Kind }
import ./draft { Draft, Shaft, Treadle, top_side }
import ./grid { Area, End, Pick, Spot, end_count, pick_count }
import ./noise { noise }
import ./yarn { Crossing, Dye, Side, Thread }

pub type Flaw =
  | misthreading(End, Shaft)  // This end was threaded through this shaft by mistake.
  | stray_end(End, Dye)       // This end was wound from the wrong cone.
  | mispick(Pick, Treadle)    // The weaver pressed this treadle by mistake.
  | threadbare(Area)
  | moth_hole(Area)
  | snag(Area)  // The area is a stretch of one thread.
  | darn(Area)
  | inset(Area)
  | reweave(Area)

pub fn Flaw.cause(self) -> Cause {
  match self {
    :misthreading(_, _) => :misthreading
    :stray_end(_, _) => :stray_end
    :mispick(_, _) => :mispick
    :threadbare(_) => :threadbare
    :moth_hole(_) => :moth_hole
    :snag(_) => :snag
    :darn(_) => :darn
    :inset(_) => :inset
    :reweave(_) => :reweave
  }
}

pub fn Flaw.kind(self) -> Kind {
  // A cloth's value rests on this, so it's said again without the table of causes.
  claim result == match self {
    :misthreading(_, _) | :stray_end(_, _) | :mispick(_, _) => :loom_fault
    :threadbare(_) | :moth_hole(_) | :snag(_) => :wear
    :darn(_) | :inset(_) | :reweave(_) => :mend
  }

  @cause().kind
}

pub fn Flaw.area(self) -> Area {
  match self {
    :misthreading(end, _) | :stray_end(end, _) => Area {
      first: Spot { pick: 0, end },
      last: Spot { pick: pick_count - 1, end },
    }
    :mispick(pick, _) => Area {
      first: Spot { pick, end: 0 },
      last: Spot { pick, end: end_count - 1 },
    }
    :threadbare(patch) | :moth_hole(patch) | :snag(patch) => patch
    :darn(patch) | :inset(patch) | :reweave(patch) => patch
  }
}

// Whether the spot is on the flaw's thread or in its patch, or at most this many threads off.
pub spec fn Flaw.is_within(self, threads: Int, spot: Spot) -> Bool {
  match self {
    :misthreading(end, _) | :stray_end(end, _) => end - threads <= spot.end <= end + threads
    :mispick(pick, _) => pick - threads <= spot.pick <= pick + threads
    :threadbare(patch)
      | :moth_hole(patch)
      | :snag(patch)
      | :darn(patch)
      | :inset(patch)
      | :reweave(patch) => patch.first.pick - threads <= spot.pick <= patch.last.pick + threads
        and patch.first.end - threads <= spot.end <= patch.last.end + threads
  }
}

pub fn Flaw.covers(self, spot: Spot) -> Bool {
  // A cloth's claims make exceptions for what a flaw covers, so this mustn't be too wide.
  claim result == @is_within(0, spot)

  @area().has(spot)
}

// A spot as a flaw finds it. The shaft and the treadle are those that the loom really used there.
pub data Site { spot: Spot, crossing: Crossing, shaft: Shaft, treadle: Treadle }

// What this flaw makes of a crossing in its area.
pub fn Flaw.alter(self, site: Site, plan: Draft) -> Crossing {
  before = site.crossing
  match self {
    :misthreading(_, shaft) => Crossing { ..before, top: top_side(shaft, site.treadle) }
    :stray_end(_, dye) => Crossing { ..before, warp: Thread { ..before.warp, dye } }
    :mispick(_, treadle) => Crossing { ..before, top: top_side(site.shaft, treadle) }
    :threadbare(patch) => if ragged_radius(patch, site.spot) < 100 {
      before.in_condition(:worn)
    } else {
      before
    }
    :moth_hole(patch) => eaten(before, ragged_radius(patch, site.spot))
    :snag(stretch) => pulled(before, if stretch.height() == 1 { :warp } else { :weft })
    :darn(_) => Crossing { ..before, top: plain_weave(site.spot) }.in_condition(:fresh)
    :inset(_) => plan.crossing(one_pick_over(site.spot)).in_condition(:fresh)
    :reweave(_) => before.in_condition(:fresh)
  }
}

// Grows from 0 in the middle of the patch to about 100 on the oval that fits in it. It's uneven,
// since wear has no straight edges.
fn ragged_radius(patch: Area, spot: Spot) -> Int {
  x = 2 * spot.pick - patch.first.pick - patch.last.pick
  y = 2 * spot.end - patch.first.end - patch.last.end
  oval = 100 * x * x / patch.width().pow(2) + 100 * y * y / patch.height().pow(2)
  oval * (75 + noise(spot.pick, spot.end, patch.first.pick, 80)) / 100
}

fn eaten(before: Crossing, radius: Int) -> Crossing {
  if radius < 28 { return before.in_condition(:missing) }
  if radius < 100 { before.in_condition(:worn) } else { before }
}

// A snagged thread is dragged to the surface, and frays there.
fn pulled(before: Crossing, side: Side) -> Crossing {
  frayed = Thread { ..before.thread(side), condition: :worn }
  match side {
    :warp => Crossing { ..before, warp: frayed, top: :warp }
    :weft => Crossing { ..before, weft: frayed, top: :weft }
  }
}

fn plain_weave(spot: Spot) -> Side {
  if (spot.pick + spot.end) % 2 == 0 { :warp } else { :weft }
}

// An inset is cut from an unfaded scrap of the same cloth, and never quite lines up.
fn one_pick_over(spot: Spot) -> Spot { Spot { ..spot, pick: (spot.pick + 1) % pick_count } }
