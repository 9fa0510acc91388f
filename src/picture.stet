// Draws a fabric at any zoom. This module is given only the crossings, so it can't show a flaw that
// isn't in them, or tell one that's scored from anything else.
part proofs/picture, proofs/squares

import ./fabric { Fabric }
import ./grid { Spot, end_count, pick_count }
import ./noise { noise }
import ./rgb { Rgb, Blend }
import ./sheen { Light, shine, shine_is_local }
import ./yarn { Condition, Crossing, Side, Thread }
import ./zoom { Camera, Zoom }

pub const table_top = Rgb(0x17120f)
const glint = Rgb(0xfffaf0)
const dust = Rgb(0xb0aaa0)

// How brightly a thread is lit where it passes beneath another, in percent.
const under_light = 62

// The color of a pixel, counted from the window's top left corner.
pub fn pixel(fabric: Fabric, camera: Camera, light: Light, column: Int, row: Int) -> Rgb {
  // At the three farthest zooms, wherever the window and the light are, a pixel is the average of
  // the crossings in it. In the hand, that's one crossing.
  claim if camera.zoom is :afar | :arms_length | :in_hand {
    is_average(result, fabric, light, camera.zoom.span, camera.left + column, camera.top + row)
  }

  // At the two closest, the middle of a crossing's square is its upper thread, in the same yarn.
  claim every spot: Spot {
    if camera.zoom is :glass | :threads and is_middle(camera, spot, column, row) {
      is_upper_yarn(result, fabric.at(spot), spot)
    }
  }

  // Thread by thread, the window shows the squares that `is_drawn_apart` compares.
  claim if camera.zoom is :threads
      and 0 <= camera.left + column < 6 * pick_count
      and 0 <= camera.top + row < 6 * end_count {
    result == close_pixel(fabric, :threads, camera.left + column, camera.top + row)
  }

  zoom = camera.zoom
  (x, y) = (camera.left + column, camera.top + row)
  if not (0 <= x < zoom.pixel_of(pick_count) and 0 <= y < zoom.pixel_of(end_count)) {
    return table_top
  }

  if zoom.scale == 1 {
    distant_pixel(fabric, zoom, light, x, y)
  } else {
    close_pixel(fabric, zoom, x, y)
  }
}

// From a distance, the eye blends all the crossings that share a pixel.
fn distant_pixel(fabric: Fabric, zoom: Zoom, light: Light, x: Int, y: Int) -> Rgb {
  claim is_average(result, fabric, light, zoom.span, x, y)

  (left, top) = (x * zoom.span, y * zoom.span)
  var blend = Blend {}
  for end in top..top + zoom.span {
    invariant blend.count == (end - top) * zoom.span
    invariant every channel: Channel {
      total(blend, channel) == area_total(fabric, light, channel, left, left + zoom.span, top, end)
    }

    spec above = blend
    for pick in left..left + zoom.span {
      invariant every channel: Channel {
        total(blend, channel)
          == total(above, channel) + row_total(fabric, light, channel, left, pick, end)
      }

      blend.add(crossing_color(fabric, Spot { pick, end }, light))
    }
  }

  blend.mean()
}

fn crossing_color(fabric: Fabric, spot: Spot, light: Light) -> Rgb {
  claim never panics

  crossing = fabric.at(spot)
  yarn_color(crossing.upper(), crossing.top, spot).toward(glint, shine(fabric, spot, light))
}

// A pixel's place within the square of its crossing, measured along and across one of the threads.
data Offset { along: Int, across: Int, size: Int }

// Up close, each crossing is a square. The upper thread runs right through it, and the lower one
// shows on either side of that. Nothing shines, since the player is leaning over the cloth.
fn close_pixel(fabric: Fabric, zoom: Zoom, x: Int, y: Int) -> Rgb {
  require 0 <= x < pick_count * zoom.scale and 0 <= y < end_count * zoom.scale
  claim never panics

  size = zoom.scale
  spot = Spot { pick: x / size, end: y / size }
  top = fabric.at(spot).top
  for side in [top, top.other()] {
    (along, across) = if side is :warp { (x, y) } else { (y, x) }
    offset = Offset { along: along % size, across: across % size, size }
    if thread_pixel(fabric, spot, side, offset) is some(color) { return color }
  }

  table_top
}

// Returns none if this thread doesn't cover the pixel.
fn thread_pixel(fabric: Fabric, spot: Spot, side: Side, offset: Offset) -> Rgb? {
  crossing = fabric.at(spot)
  thread = crossing.thread(side)
  width = thread_width(thread.condition, offset.size)
  across = offset.across - (offset.size - width) / 2
  if not (0 <= across < width) { return none }

  var color = yarn_color(thread, side, spot).lit(roundness(across, width))
  if thread.condition is :fresh { color = color.lit(twist(offset)) }
  if crossing.top != side { return color.lit(under_light) }

  // A thread darkens as it dips under the next one, so a float reads as a single piece.
  dips = (offset.along == 0 and dips_at(fabric, spot.along(side, -1), side))
    or (offset.along == offset.size - 1 and dips_at(fabric, spot.along(side, 1), side))
  if dips { color.lit(88) } else { color }
}

// New yarn hasn't felted, so the slanting grooves of its twist still show.
fn twist(offset: Offset) -> Int {
  if (offset.along + offset.across) % 3 == 0 { 72 } else { 116 }
}

fn dips_at(fabric: Fabric, next: Spot?, side: Side) -> Bool {
  next is some(spot) and fabric.at(spot).top != side
}

fn thread_width(condition: Condition, size: Int) -> Int {
  match condition {
    :sound => size * 2 / 3
    :slub => size
    :worn => size / 3
    :missing => 0
    :fresh => size * 2 / 3
  }
}

// The light on each strip of a round thread, in percent. It comes from the top left.
fn roundness(across: Int, width: Int) -> Int {
  if across == width - 1 { 92 } else if across == (width - 1) / 2 { 128 } else { 112 }
}

// Tweed is dyed in the fleece, so its tone wanders from thread to thread, and along each.
fn yarn_color(thread: Thread, side: Side, spot: Spot) -> Rgb {
  // Sound yarn is within a tenth of its dye's color.
  claim if thread.condition is :sound {
    every channel: Channel {
      dye = level(thread.dye.color, channel)
      9 * dye / 10 <= level(result, channel) <= 11 * dye / 10
    }
  }

  (number, along) = if side is :warp { (spot.end, spot.pick) } else { (spot.pick, spot.end) }
  tone = 91 + noise(Int(side), number, -1, 7) + noise(Int(side), number, (along + number) / 3, 13)
  heathered = thread.dye.color.lit(tone)
  match thread.condition {
    :sound => heathered
    :slub => heathered.lit(115)
    :worn => heathered.toward(dust, 24)
    :missing => table_top
    :fresh => thread.dye.color.lit(97)
  }
}
