// Judges whether a faulty thread shimmers, by drawing it from afar as the light passes.
import ./fabric { Fabric }
import ./grid { Area, end_count, pick_count }
import ./picture
import ./sheen { band_spacing }
import ./zoom { Camera, Zoom }

// A pixel shimmers if its lightness rises and falls by this many hundredths.
const least_swing = 400

// The light moves this far from one look to the next. Skipping can only make a swing seem smaller.
const light_step = 8

// A window that just holds the whole cloth.
const from_afar = Camera {
  zoom: :afar,
  left: 0,
  top: 0,
  width: Zoom.afar.pixel_of(pick_count),
  height: Zoom.afar.pixel_of(end_count),
}

// Whether at least half of the pixels that the thread runs through shimmer.
pub fn shimmers(fabric: Fabric, thread: Area) -> Bool {
  (left, top) = from_afar.locate(thread.first)
  (right, bottom) = from_afar.locate(thread.last)
  var lively = 0, dull = 0
  for y in top..=bottom {
    for x in left..=right {
      if swing(fabric, x, y) >= least_swing { lively += 1 } else { dull += 1 }
    }
  }

  lively >= dull
}

fn swing(fabric: Fabric, x: Int, y: Int) -> Int {
  var least = Int.max_value(), most = 0
  for light in 0..band_spacing by light_step {
    level = picture.pixel(fabric, from_afar, light, x, y).lightness_in_hundredths()
    (least, most) = (min(least, level), max(most, level))
  }

  most - least
}
