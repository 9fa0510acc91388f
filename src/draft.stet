// A weaver's draft: the plan from which a four-shaft loom makes a cloth.
import ./grid { End, Pick, Spot }
import ./yarn { Crossing, Dye, Side, Thread }

// Each end is threaded through one of the loom's shafts.
pub type Shaft = Int where 0 <= it < 4

// The weaver presses one treadle for each pick.
pub type Treadle = Int where 0 <= it < 4

pub type Threading = List<Shaft> where it.size > 0
pub type Treadling = List<Treadle> where it.size > 0
pub type ColorOrder = List<Dye> where it.size > 0

// Each of the four sequences repeats for as long as the cloth needs.
pub data Draft {
  threading: Threading,
  treadling: Treadling,
  warp_colors: ColorOrder,
  weft_colors: ColorOrder,
}

// The loom is tied up for twill: a treadle lifts the shaft of its own number, and the next one.
pub fn top_side(shaft: Shaft, treadle: Treadle) -> Side {
  if shaft == treadle or shaft == (treadle + 1) % 4 { :warp } else { :weft }
}

pub fn Draft.shaft(self, end: End) -> Shaft { @threading[end % @threading.size] }

pub fn Draft.treadle(self, pick: Pick) -> Treadle { @treadling[pick % @treadling.size] }

// The crossing that a faultless loom weaves at this spot.
pub fn Draft.crossing(self, spot: Spot) -> Crossing {
  Crossing {
    warp: Thread { dye: @warp_colors[spot.end % @warp_colors.size] },
    weft: Thread { dye: @weft_colors[spot.pick % @weft_colors.size] },
    top: top_side(@shaft(spot.end), @treadle(spot.pick)),
  }
}

pub const houndstooth = Draft {
  threading: [0, 1, 2, 3],
  treadling: [0, 1, 2, 3],
  warp_colors: [:peat, :peat, :peat, :peat, :oatmeal, :oatmeal, :oatmeal, :oatmeal],
  weft_colors: [:peat, :peat, :peat, :peat, :oatmeal, :oatmeal, :oatmeal, :oatmeal],
}
