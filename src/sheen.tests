import ./cloth { Cloth }
import ./eye
import ./grid { Area, pick_count }
import ./tweeds { Pattern, Tweed }
import ./yarn { Crossing, Dye, Side }

const whole_cloth = Area { first: Spot { pick: 0, end: 0 }, last: Spot { pick: 287, end: 143 } }

test "on a sound cloth, the slubs shimmer and nothing else does" {
  fabric = Cloth(Tweed { pattern: each(Pattern.all), colors: :city }.draft()).fabric
  odd = whole_cloth.find(
    spot => (gloss(fabric, spot) > 0) != (fabric.at(spot).upper().condition is :slub)
  )
  expect odd is none
  expect whole_cloth.find(spot => gloss(fabric, spot) > 0) is not none
}

test "a misthreading of these ends makes long floats from one edge to the other" {
  sound = Cloth(Tweed { pattern: each(Pattern.all), colors: :city }.draft())
  for end in [40, 42, 47, 48] {
    for shaft in 0..4 {
      var cloth = copy sound
      if not cloth.suffer(:misthreading(end, shaft)) { continue }
      for start in 0..pick_count by 4 {
        stretch = Area { first: Spot { pick: start, end }, last: Spot { pick: start + 3, end } }
        expect stretch.find(spot => is_in_long_float(cloth.fabric, spot)) is not none
      }
    }
  }
}

test "one floating crossing in each pixel is enough for a shimmer, in any dye" {
  thread = Thread { dye: each(Dye.all) }

  // This is plain weave, except that every fourth pick floats over ends 7 to 9.
  fabric = Fabric.weave(spot => {
    floats = spot.end == 8 and spot.pick % 4 == 0
    top = if floats or (spot.pick + spot.end) % 2 == 1 { Side.weft } else { Side.warp }
    Crossing { warp: thread, weft: thread, top }
  })

  end_7 = Area { first: Spot { pick: 0, end: 7 }, last: Spot { pick: 287, end: 7 } }
  expect eye.shimmers_along(fabric, end_7)
}

test "the light passes over every spot, and leaves it again" (spot: Spot) {
  levels = List.filled_by(18, tick => brightness(spot, light_at(200ms * tick)))
  expect levels.any(level => level > 90) and levels.any(level => level < 10)
}
