// Yarn, and what there is to see where two threads cross.
import ./rgb { Rgb }

pub table Dye | color: Rgb {
  peat        | Rgb(0x46342a)
  oatmeal     | Rgb(0xbfae8c)
}

pub data Thread { dye: Dye }

pub type Side = warp | weft

pub data Crossing { warp: Thread, weft: Thread, top: Side }

// The thread that shows on the face of the cloth.
pub fn Crossing.upper(self) -> Thread {
  if @top is :warp { @warp } else { @weft }
}
