// The terms and lemmas for the claims about what's drawn. None of this is built.
part of picture

type Channel = red | green | blue

spec fn level(color: Rgb, channel: Channel) -> Int {
  match channel {
    :red => color.red
    :green => color.green
    :blue => color.blue
  }
}

spec fn total(blend: Blend, channel: Channel) -> Int {
  match channel {
    :red => blend.red
    :green => blend.green
    :blue => blend.blue
  }
}

// Whether this is the average, rounded down, of a square of `span` crossings a side. `x` and `y`
// count such squares.
spec fn is_average(color: Rgb, fabric: Fabric, light: Light, span: Int, x: Int, y: Int) -> Bool {
  (left, right, top, bottom) = (x * span, (x + 1) * span, y * span, (y + 1) * span)
  if not (0 <= left < right <= pick_count and 0 <= top < bottom <= end_count) { return true }
  every channel: Channel {
    level(color, channel)
      == area_total(fabric, light, channel, left, right, top, bottom) / (span * span)
  }
}

spec fn area_total(
  fabric: Fabric,
  light: Light,
  channel: Channel,
  left: Int,
  right: Int,
  top: Int,
  bottom: Int,
) -> Int {
  range_list(top, bottom).sum(end => row_total(fabric, light, channel, left, right, end))
}

spec fn row_total(
  fabric: Fabric,
  light: Light,
  channel: Channel,
  left: Int,
  right: Int,
  end: Int,
) -> Int {
  range_list(left, right).sum(pick => if 0 <= pick < pick_count and 0 <= end < end_count {
    level(crossing_color(fabric, Spot { pick, end }, light), channel)
  } else {
    0
  })
}

spec fn is_middle(camera: Camera, spot: Spot, column: Int, row: Int) -> Bool {
  size = camera.zoom.scale
  camera.left + column == spot.pick * size + size / 2
    and camera.top + row == spot.end * size + size / 2
}

// Whether this is the upper thread's color, apart from the shading of its round side and its twist.
spec fn is_upper_yarn(color: Rgb, crossing: Crossing, spot: Spot) -> Bool {
  yarn = yarn_color(crossing.upper(), crossing.top, spot)
  crossing.upper().condition is :missing or [92, 112, 128].any(percent => {
    shaded = yarn.lit(percent)
    if crossing.upper().condition is :fresh {
      color == shaded.lit(72) or color == shaded.lit(116)
    } else {
      color == shaded
    }
  })
}

// From afar, the pixel that a spot is in depends on no crossing that's more than five threads from
// that spot: three to the far side of the pixel, and two more for the shine.
pub proof fn afar_is_local(
  a: Fabric,
  b: Fabric,
  camera: Camera,
  light: Light,
  spot: Spot,
  x: Int,
  y: Int,
) {
  require camera.zoom is :afar and camera.locate(spot) == (x, y) and a.matches_near(b, spot, 5)
  claim pixel(a, camera, light, x, y) == pixel(b, camera, light, x, y)

  prove every near: Spot {
    if near.distance(spot) <= 3 {
      crossing_color(a, near, light) == crossing_color(b, near, light)
    }
  } by {
    shine_is_local(a, b, near, light)
  }

  spec (left, top) = (spot.pick / 4 * 4, spot.end / 4 * 4)
  prove every channel: Channel {
    every end in top..top + 4 {
      row_total(a, light, channel, left, left + 4, end)
        == row_total(b, light, channel, left, left + 4, end)
    }
  }

  prove every channel: Channel {
    level(pixel(a, camera, light, x, y), channel) == level(pixel(b, camera, light, x, y), channel)
  }
}

// At the two closest zooms, a hole's square is all bare table, and any other's middle isn't.
pub proof fn only_a_hole_is_bare(
  fabric: Fabric,
  camera: Camera,
  light: Light,
  spot: Spot,
  x: Int,
  y: Int,
) {
  require camera.zoom is :glass | :threads
  claim if fabric.at(spot).is_hole() and is_in_square(camera, spot, x, y) {
    pixel(fabric, camera, light, x, y) == table_top
  }

  claim if not fabric.at(spot).is_hole() and is_middle(camera, spot, x, y) {
    pixel(fabric, camera, light, x, y) != table_top
  }
}

spec fn is_in_square(camera: Camera, spot: Spot, column: Int, row: Int) -> Bool {
  size = camera.zoom.scale
  0 <= camera.left + column - spot.pick * size < size
    and 0 <= camera.top + row - spot.end * size < size
}
