// Draws a fabric at any zoom. This module is given only the crossings, so it can't show a flaw that
// isn't in them, or tell one that's scored from anything else.
import ./fabric { Fabric }
import ./grid { Spot, end_count, pick_count }
import ./noise { noise }
import ./rgb { Rgb, Blend }
import ./yarn { Side, Thread }
import ./zoom { Camera, Zoom }

pub const table_top = Rgb(0x17120f)

// The color of a pixel, counted from the window's top left corner.
pub fn pixel(fabric: Fabric, camera: Camera, column: Int, row: Int) -> Rgb {
  zoom = camera.zoom
  (x, y) = (camera.left + column, camera.top + row)
  if not (0 <= x < zoom.pixel_of(pick_count) and 0 <= y < zoom.pixel_of(end_count)) {
    return table_top
  }

  distant_pixel(fabric, zoom, x, y)
}

// From a distance, the eye blends all the crossings that share a pixel.
fn distant_pixel(fabric: Fabric, zoom: Zoom, x: Int, y: Int) -> Rgb {
  var blend = Blend {}
  for end in y * zoom.span..(y + 1) * zoom.span {
    for pick in x * zoom.span..(x + 1) * zoom.span {
      spot = Spot { pick, end }
      crossing = fabric.at(spot)
      blend.add(yarn_color(crossing.upper(), crossing.top, spot))
    }
  }

  blend.mean()
}

// Tweed is dyed in the fleece, so its tone wanders a little along each thread.
fn yarn_color(thread: Thread, side: Side, spot: Spot) -> Rgb {
  (number, along) = if side is :warp { (spot.end, spot.pick) } else { (spot.pick, spot.end) }
  heathered = thread.dye.color.lit(94 + noise(Int(side), number, (along + number) / 3, 13))
  match thread.condition {
    :sound => heathered
    :slub => heathered.lit(115)
  }
}
