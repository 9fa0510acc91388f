// Proves that crossings with different faces are drawn differently at the closest zoom.
part of picture

type Strip = Int where 0 <= it < 6

// A pixel of a crossing's square, thread by thread, measured along and across one of its threads.
spec fn seen(fabric: Fabric, spot: Spot, side: Side, along: Strip, across: Strip) -> Rgb {
  opaque

  (x, y) = if side is :warp { (along, across) } else { (across, along) }
  close_pixel(fabric, :threads, 6 * spot.pick + x, 6 * spot.end + y)
}

// Thread by thread, a pixel of this crossing's square differs between the two fabrics.
pub spec fn is_drawn_apart(a: Fabric, b: Fabric, spot: Spot) -> Bool {
  side = b.at(spot).top
  any along: Strip {
    any across: Strip {
      seen(a, spot, side, along, across) != seen(b, spot, side, along, across)
    }
  }
}

// Any change to the face of a crossing of new cloth changes how it's drawn. Two dyes may be alike,
// so most cases go by shape: a thread is even along its length, and shaded across it.
pub proof fn faces_are_drawn_apart(changed: Fabric, sound: Fabric, spot: Spot) {
  require sound.at(spot).upper().condition is :sound | :slub
  require changed.at(spot).face() != sound.at(spot).face()
  claim is_drawn_apart(changed, sound, spot)

  spec (after, before) = (changed.at(spot), sound.at(spot))
  if after.top == before.top {
    same_side(after, before, spot)
  } else {
    other_side(after, before, spot)
  }

  prove every along: Strip {
    every across: Strip {
      if differs(after, before, spot, along, across) { is_drawn_apart(changed, sound, spot) }
    }
  } by {
    drawn_as_sketched(changed, sound, spot, along, across)
  }
}

// How a thread is lit on each strip across it, in percent, or 0 where it doesn't reach.
spec fn shading(condition: Condition, across: Strip) -> Int {
  match condition {
    :sound | :fresh => [0, 112, 128, 112, 92, 0][across]
    :slub => [112, 112, 128, 112, 112, 92][across]
    :worn => [0, 0, 128, 92, 0, 0][across]
    :missing => 0
  }
}

spec fn strand(thread: Thread, side: Side, spot: Spot, along: Strip, across: Strip) -> Rgb {
  color = yarn_color(thread, side, spot).lit(shading(thread.condition, across))
  if thread.condition is not :fresh { return color }
  color.lit(if (along + across) % 3 == 0 { 72 } else { 116 })
}

// The square of a crossing, apart from the two ends of its upper thread, which may dip.
spec fn sketched(crossing: Crossing, spot: Spot, along: Strip, across: Strip) -> Rgb {
  (top, lower) = (crossing.top, crossing.thread(crossing.top.other()))
  if shading(crossing.upper().condition, across) > 0 {
    return strand(crossing.upper(), top, spot, along, across)
  }

  if shading(lower.condition, along) == 0 { return table_top }
  strand(lower, top.other(), spot, across, along).lit(62)
}

// Whether the sketches differ at this place, which is measured on the upper thread of `before`.
spec fn differs(
  after: Crossing,
  before: Crossing,
  spot: Spot,
  along: Strip,
  across: Strip,
) -> Bool {
  was = sketched(before, spot, along, across)
  if not (1 <= along <= 4) { return false }
  if after.top == before.top { return sketched(after, spot, along, across) != was }
  1 <= across <= 4 and sketched(after, spot, across, along) != was
}

proof fn thread_is_a_strand(fabric: Fabric, spot: Spot, side: Side, along: Strip, across: Strip) {
  spec thread = fabric.at(spot).thread(side)
  spec drawn = thread_pixel(fabric, spot, side, Offset { along, across, size: 6 })
  spec color = strand(thread, side, spot, along, across)
  claim (drawn is none) == (shading(thread.condition, across) == 0)
  claim if drawn is not none and fabric.at(spot).top != side { drawn == color.lit(62) }
  claim if drawn is not none and fabric.at(spot).top == side and 1 <= along <= 4 { drawn == color }
}

proof fn upper_hides_lower(fabric: Fabric, spot: Spot, top: Side, along: Strip, across: Strip) {
  require top == fabric.at(spot).top

  spec upper = thread_pixel(fabric, spot, top, Offset { along, across, size: 6 })
  spec lower =
    thread_pixel(fabric, spot, top.other(), Offset { along: across, across: along, size: 6 })
  claim seen(fabric, spot, top, along, across) == (upper else lower else table_top)

  spec (x, y) = if top is :warp { (along, across) } else { (across, along) }

  // The pixel is in this crossing's square, at this offset.
  prove (6 * spot.pick + x) / 6 == spot.pick and (6 * spot.pick + x) % 6 == x

  // The same goes across the cloth.
  prove (6 * spot.end + y) / 6 == spot.end and (6 * spot.end + y) % 6 == y
  prove seen(fabric, spot, top, along, across)
    == close_pixel(fabric, :threads, 6 * spot.pick + x, 6 * spot.end + y)
}

proof fn square_is_as_sketched(fabric: Fabric, spot: Spot, along: Strip, across: Strip) {
  require 1 <= along <= 4

  spec top = fabric.at(spot).top
  claim seen(fabric, spot, top, along, across) == sketched(fabric.at(spot), spot, along, across)

  upper_hides_lower(fabric, spot, top, along, across)
  thread_is_a_strand(fabric, spot, top, along, across)
  thread_is_a_strand(fabric, spot, top.other(), across, along)
}

proof fn drawn_as_sketched(
  changed: Fabric,
  sound: Fabric,
  spot: Spot,
  along: Strip,
  across: Strip,
) {
  spec (after, before) = (changed.at(spot), sound.at(spot))
  claim if differs(after, before, spot, along, across) { is_drawn_apart(changed, sound, spot) }

  if not differs(after, before, spot, along, across) { return }
  square_is_as_sketched(sound, spot, along, across)
  if after.top == before.top {
    square_is_as_sketched(changed, spot, along, across)
  } else {
    square_is_as_sketched(changed, spot, across, along)
  }
}

proof fn same_side(after: Crossing, before: Crossing, spot: Spot) {
  require before.upper().condition is :sound | :slub
  require after.top == before.top and after.upper() != before.upper()
  claim match after.upper().condition {
    :fresh => differs(after, before, spot, 1, 2) or differs(after, before, spot, 2, 2)
    :worn | :missing => differs(after, before, spot, 2, 1) or differs(after, before, spot, 3, 1)
    :sound | :slub => differs(after, before, spot, 2, 2)
      or differs(after, before, spot, 2, 0)
      or differs(after, before, spot, 3, 0)
  }

  shades_differ(after.upper(), before.upper(), before.top, spot)
  shades_differ(after.thread(after.top.other()), before.upper(), before.top.other(), spot)
  shades_differ(before.thread(after.top.other()), before.upper(), before.top.other(), spot)
  shades_differ(before.upper(), before.upper(), before.top, spot)
}

proof fn other_side(after: Crossing, before: Crossing, spot: Spot) {
  require before.upper().condition is :sound | :slub
  require after.top != before.top
  claim differs(after, before, spot, 2, 2) or differs(after, before, spot, 3, 2)

  shades_differ(after.upper(), before.upper(), after.top, spot)
  shades_differ(after.thread(before.top), before.upper(), before.top, spot)
}

// All that the proof needs to know of the dyes.
proof fn shades_differ(a: Thread, b: Thread, side: Side, spot: Spot) {
  require b.condition is :sound | :slub

  spec (middle, other) = (strand(a, side, spot, 2, 2), strand(b, side, spot, 2, 2))
  claim every across: Strip {
    if shading(a.condition, across) > 0 { strand(a, side, spot, 2, across) != table_top }
  }

  claim if a.condition is not :missing { middle != strand(a, side, spot, 2, 3) }
  claim if a.condition is not :missing { middle.lit(62) != other }
  claim if a.condition is :fresh { middle != strand(a, side, spot, 1, 2) }
  claim if a.condition == b.condition and a.dye != b.dye { middle != other }
  claim if a.condition is not :missing {
    every along: Strip {
      strand(a, side, spot, along, 2).lit(62) != strand(a, side, spot, along, 3).lit(62)
    }
  }
}
