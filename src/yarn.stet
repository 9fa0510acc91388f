// Yarn, and what there is to see where two threads cross.
import ./rgb { Rgb }

pub table Dye | color: Rgb {
  peat        | Rgb(0x533e31)
  moss        | Rgb(0x3f5232)
  navy        | Rgb(0x324263)
  charcoal    | Rgb(0x45464b)
  heather     | Rgb(0x5c415b)
  oatmeal     | Rgb(0xb5a586)
  straw       | Rgb(0xb49c62)
  mist        | Rgb(0x9fa6a8)
  rust        | Rgb(0x9c5230)
  gorse       | Rgb(0x9a7a2e)
  madder      | Rgb(0x933f40)
  lovat       | Rgb(0x58796a)
}

pub type Condition =
  | sound
  | slub  // A thick place that was spun into the yarn. It's part of a tweed's character.
  | worn  // Rubbed thin and pale.
  | missing
  | fresh  // A mender's yarn, which has never faded.

// A thread, as it is at one crossing.
pub data Thread { dye: Dye, condition: Condition = :sound }

pub type Side = warp | weft

pub fn Side.other(self) -> Side {
  if self is :warp { :weft } else { :warp }
}

pub data Crossing { warp: Thread, weft: Thread, top: Side }

pub fn Crossing.thread(self, side: Side) -> Thread {
  if side is :warp { @warp } else { @weft }
}

// The thread that shows on the face of the cloth.
pub fn Crossing.upper(self) -> Thread { @thread(@top) }

// Whether both threads are gone, so that the table shows through.
pub fn Crossing.is_hole(self) -> Bool {
  @warp.condition is :missing and @weft.condition is :missing
}

// The same crossing, with both of its threads in this condition.
pub fn Crossing.in_condition(self, condition: Condition) -> Crossing {
  Crossing { warp: Thread { ..@warp, condition }, weft: Thread { ..@weft, condition }, top: @top }
}

// What can be seen of a crossing from any distance. A change to the thread beneath doesn't count.
pub fn Crossing.face(self) -> (Side, Thread) { (@top, @upper()) }
