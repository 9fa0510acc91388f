// What a player can see, measured as the rules word it. The tests of several modules use this, and
// the game doesn't.
import ./fabric { Fabric }
import ./grid { Area }
import ./picture
import ./samples { corner_camera }
import ./sheen { Light }
import ./zoom { Zoom }

// From 0 to 255, and not rounded.
pub fn lightness(fabric: Fabric, light: Light, x: Int, y: Int, zoom: Zoom = :afar) -> F64 {
  color = picture.pixel(fabric, corner_camera(zoom), light, x, y)
  F64(30 * Int(color.red) + 59 * Int(color.green) + 11 * Int(color.blue)) / 100.0
}

// The pixels that the area runs through.
pub fn pixels(area: Area) -> List<(Int, Int)> {
  var found = List<(Int, Int)>()
  for y in area.first.end / 4..=area.last.end / 4 {
    for x in area.first.pick / 4..=area.last.pick / 4 { found.push((x, y)) }
  }

  found
}

// How far a pixel's lightness rises and falls over one pass of the light, which the screen shows in
// 18 frames.
pub fn swing(fabric: Fabric, x: Int, y: Int) -> F64 {
  levels = List.filled_by(18, frame => lightness(fabric, sheen.light_at(200ms * frame), x, y))
  sorted = levels.sorted_by(level => level)
  sorted[17] - sorted[0]
}

pub fn shimmers_along(fabric: Fabric, thread: Area) -> Bool {
  along = pixels(thread)
  2 * along.count(((x, y)) => swing(fabric, x, y) >= 4.0) >= along.size
}

pub fn shimmers_within(fabric: Fabric, patch: Area) -> Bool {
  pixels(patch).any(((x, y)) => swing(fabric, x, y) >= 4.0)
}

// Whether at least half of the thread's pixels are lighter or darker than on sound cloth.
pub fn shows_a_line(fabric: Fabric, sound: Fabric, thread: Area) -> Bool {
  along = pixels(thread)
  2 * along.count(((x, y)) => (lightness(fabric, 0, x, y) - lightness(sound, 0, x, y)).abs() >= 4.0)
    >= along.size
}

// For each pixel that the area runs through at this zoom, how much lighter or darker it gets than
// on sound cloth. Up close the light makes no difference.
pub fn contrasts(fabric: Fabric, sound: Fabric, area: Area, zoom: Zoom) -> List<F64> {
  frames = if zoom is :afar { 18 } else if zoom.scale == 1 { 3 } else { 1 }
  var found = List<F64>()
  for y in zoom.pixel_of(area.first.end)..zoom.pixel_of(area.last.end) + zoom.scale {
    for x in zoom.pixel_of(area.first.pick)..zoom.pixel_of(area.last.pick) + zoom.scale {
      var most = 0.0
      for frame in 0..frames {
        light = sheen.light_at(3600ms * frame / frames)
        most = max(
          most,
          (lightness(fabric, light, x, y, zoom) - lightness(sound, light, x, y, zoom)).abs(),
        )
      }

      found.push(most)
    }
  }

  found
}
