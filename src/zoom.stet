// How closely the player is looking, and at what.
import ./grid { Spot, end_count, pick_count }

type Factor = Int where 1 <= it <= 8

// A square of `span` crossings a side is drawn on a square of `scale` pixels a side. An arrow key
// moves the cursor by `step` crossings.
pub table Zoom | title: Str         | span: Factor | scale: Factor | step: Factor {
  afar         | "from afar"        | 4            | 1             | 4
  arms_length  | "at arm's length"  | 2            | 1             | 2
  in_hand      | "in the hand"      | 1            | 1             | 2
  glass        | "under the glass"  | 1            | 3             | 1
  threads      | "thread by thread" | 1            | 6             | 1
}

pub fn Zoom.closer(self) -> Zoom { Zoom.all[min(Int(self) + 1, Zoom.all.size - 1)] }

pub fn Zoom.farther(self) -> Zoom { Zoom.all[max(Int(self) - 1, 0)] }

// The pixel where the crossing with this number begins, along either side of the cloth.
pub fn Zoom.pixel_of(self, crossing: Int) -> Int { crossing * @scale / @span }

// The window can go this many pixels past the cloth's edges, to show an outline that's drawn there.
const margin = 2

// A window on the cloth. `left` and `top` are in pixels, from the cloth's top left corner.
pub data Camera { zoom: Zoom, left: Int, top: Int, width: Size, height: Size }

pub fn Camera.on(spot: Spot, zoom: Zoom, width: Size, height: Size) -> Camera {
  left = window_start(zoom.pixel_of(spot.pick) + zoom.scale / 2, width, zoom.pixel_of(pick_count))
  top = window_start(zoom.pixel_of(spot.end) + zoom.scale / 2, height, zoom.pixel_of(end_count))
  Camera { zoom, left, top, width, height }
}

// Centers the window on the target as far as the margin allows, or centers a cloth that fits.
fn window_start(target: Int, window: Size, cloth: Int) -> Int {
  if cloth <= window { return (cloth - window) / 2 }
  (target - window / 2).clamp(-margin, cloth - window + margin)
}

// The first pixel of this spot, counted from the window's top left corner.
pub fn Camera.locate(self, spot: Spot) -> (Int, Int) {
  (@zoom.pixel_of(spot.pick) - @left, @zoom.pixel_of(spot.end) - @top)
}

test "zooming stops at the nearest and the farthest" {
  expect Zoom.afar.farther() == :afar and Zoom.afar.closer().farther() == :afar
  expect Zoom.all.last() is some(nearest) and nearest.closer() == nearest
}

test "the spot that the camera is on is in its window" (spot: Spot, zoom: Zoom, w: u8, h: u8) {
  camera = Camera.on(spot, zoom, Int(w) + zoom.scale, Int(h) + zoom.scale)
  (x, y) = camera.locate(spot)
  expect 0 <= x <= camera.width - zoom.scale and 0 <= y <= camera.height - zoom.scale
}
