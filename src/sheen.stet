// Why a flaw shimmers. A band of light drifts over the cloth, and whatever stands proud of the nap
// or has lost it catches the light. A harmless slub does too, so a shimmer is only a reason to
// look.
import ./fabric { Fabric }
import ./grid { Area, Spot }
import ./yarn { Thread }

// The bands of light are this many picks apart, and drift by one pick in each `drift_time`.
pub const band_spacing = 144
const drift_time = 25ms

// A dye that's lighter than this is pale.
const pale_lightness = 120

// However many reasons a crossing has to shine, this leaves it a trace of its dye.
const most_shine = 94

// How far the light has drifted.
pub type Light = Int where 0 <= it < band_spacing

pub fn light_at(time: Duration) -> Light { (time / drift_time).floor_mod(band_spacing) }

// How much a crossing shines in this light, in percent.
pub fn shine(fabric: Fabric, spot: Spot, light: Light) -> Int {
  // The light never takes the place of the thread's own color.
  claim 0 <= result < 100

  min(twill_luster(fabric, spot) + gloss(fabric, spot) * brightness(spot, light) / 100, most_shine)
}

// A crossing's shine depends on none that's more than two threads away.
pub proof fn shine_is_local(a: Fabric, b: Fabric, spot: Spot, light: Light) {
  require a.matches_near(b, spot, 2)
  claim shine(a, spot, light) == shine(b, spot, light)

  prove floats_to(a, spot, 1) == floats_to(b, spot, 1)
  prove floats_to(a, spot, 2) == floats_to(b, spot, 2)
  prove floats_to(a, spot, -1) == floats_to(b, spot, -1)
  prove floats_to(a, spot, -2) == floats_to(b, spot, -2)
}

// A twill that runs one way is a little lighter than one that runs the other, which is why a
// herringbone looks striped from across a room.
fn twill_luster(fabric: Fabric, spot: Spot) -> Int {
  diagonal = Spot.at(spot.pick + 1, spot.end + 1) else Spot.at(spot.pick - 1, spot.end - 1)
  if diagonal is some(next) and fabric.at(next).top == fabric.at(spot).top { 6 } else { 0 }
}

// This rises from 0 between two bands to 100 in the middle of one.
fn brightness(spot: Spot, light: Light) -> Int {
  phase = (spot.pick + spot.end / 2 - light).floor_mod(band_spacing)
  100 * (2 * phase - band_spacing).abs() / band_spacing
}

fn gloss(fabric: Fabric, spot: Spot) -> Int {
  thread = fabric.at(spot).upper()
  of_yarn = match thread.condition {
    :sound => 0
    :slub => 60
    :worn if is_beside_hole(fabric, spot) => 36  // Its broken ends stand up.
    :worn => 12
    :missing => return 0
    :fresh => 18
  }

  if is_in_long_float(fabric, spot) { of_yarn + float_gloss(thread) } else { of_yarn }
}

// A loom fault may put just one floating crossing in a distant pixel, and its yarn is sound. If
// that's pale, it's near the light's own color, and needs more gloss to shimmer.
fn float_gloss(thread: Thread) -> Int {
  if thread.condition is :sound and thread.dye.color.lightness() > pale_lightness { 94 } else { 56 }
}

fn is_beside_hole(fabric: Fabric, spot: Spot) -> Bool {
  claim result == any near: Spot {
    near.distance(spot) <= 1 and fabric.at(near).upper().condition is :missing
  }

  around = Area {
    first: Spot.nearest(spot.pick - 1, spot.end - 1),
    last: Spot.nearest(spot.pick + 1, spot.end + 1),
  }

  around.find(near => fabric.at(near).upper().condition is :missing) is not none
}

// Whether the upper thread stays on top for three crossings or more, as it never does in a sound
// tweed.
fn is_in_long_float(fabric: Fabric, spot: Spot) -> Bool {
  claim result
    == ((floats_to(fabric, spot, -2) and floats_to(fabric, spot, -1))
      or (floats_to(fabric, spot, -1) and floats_to(fabric, spot, 1))
      or (floats_to(fabric, spot, 1) and floats_to(fabric, spot, 2)))

  top = fabric.at(spot).top
  var length = 1
  for direction in [i8(-1), 1] {
    for steps in [direction, 2 * direction] {
      next = spot.along(top, steps) else break
      if fabric.at(next).top != top { break }
      length += 1
    }
  }

  length >= 3
}

// Whether the upper thread is also on top this many crossings further along.
spec fn floats_to(fabric: Fabric, spot: Spot, steps: i8) -> Bool {
  top = fabric.at(spot).top
  spot.along(top, steps) is some(next) and fabric.at(next).top == top
}
