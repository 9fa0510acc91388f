// A weaver's draft: the plan from which a four-shaft loom makes a cloth.
import ./grid { End, Pick, Spot, end_count }
import ./noise { noise }
import ./yarn { Condition, Crossing, Dye, Side, Thread }

// These give a length about six slubs, and a flecked one several hundred flecks.
const slub_length = 8
const slub_rarity = 1700
const fleck_rarity = 24

// Each end is threaded through one of the loom's shafts.
pub type Shaft = Int where 0 <= it < 4

// The weaver presses one treadle for each pick. It has the number of the first shaft that it lifts.
pub type Treadle = Shaft

pub type Threading = List<Shaft> where it.size > 0
pub type Treadling = List<Treadle> where it.size > 0
pub type ColorOrder = List<Dye> where it.size > 0

// Each of the four sequences repeats for as long as the cloth needs.
pub data Draft {
  threading: Threading,
  treadling: Treadling,
  warp_colors: ColorOrder,
  weft_colors: ColorOrder,
  fleck: Dye? = none,  // Specks of this color are spun into the weft.
  grain: u32 = 0,      // This decides where the flecks and slubs fall.
}

// The loom is tied up for twill: a treadle lifts the shaft of its own number, and the next one.
pub fn top_side(shaft: Shaft, treadle: Treadle) -> Side {
  if shaft == treadle or shaft == (treadle + 1) % 4 { :warp } else { :weft }
}

pub fn Draft.shaft(self, end: End) -> Shaft { @threading[end % @threading.size] }

pub fn Draft.treadle(self, pick: Pick) -> Treadle { @treadling[pick % @treadling.size] }

// The crossing that a faultless loom weaves at this spot.
pub fn Draft.crossing(self, spot: Spot) -> Crossing {
  Crossing {
    warp: Thread {
      dye: @warp_colors[spot.end % @warp_colors.size],
      condition: @spun(spot.end, spot.pick),
    },
    weft: Thread { dye: @weft_dye(spot), condition: @spun(end_count + spot.pick, spot.end) },
    top: top_side(@shaft(spot.end), @treadle(spot.pick)),
  }
}

fn Draft.weft_dye(self, spot: Spot) -> Dye {
  if @fleck is some(dye) and noise(spot.pick, spot.end / 3, @grain, fleck_rarity) == 0 {
    return dye
  }

  @weft_colors[spot.pick % @weft_colors.size]
}

// How a thread came from the spinner, this far along it. The ends are numbered before the picks.
fn Draft.spun(self, thread: Int, along: Int) -> Condition {
  stretch = (along + thread) / slub_length
  if noise(@grain, thread, stretch, slub_rarity) == 0 { :slub } else { :sound }
}
