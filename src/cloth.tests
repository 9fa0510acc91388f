import ./bundle
import ./grid { Area, end_count, pick_count }
import ./tailor { Order, Piece }
import ./tweeds { Pattern, Tweed }
import ./yarn { Condition }

fn sound(pattern: Pattern) -> Cloth { Cloth(Tweed { pattern, colors: :moorland }.draft()) }

// The spots where the cloth looks different from its draft.
fn changes(cloth: Cloth) -> List<Spot> {
  var spots = List<Spot>()
  for end in 0..end_count {
    for pick in 0..pick_count {
      spot = Spot { pick, end }
      if cloth.fabric.at(spot).face() != cloth.draft.crossing(spot).face() { spots.push(spot) }
    }
  }

  spots
}

test "a misthreading shows in every four picks from edge to edge, and on no other end" {
  var cloth = sound(each(Pattern.all))
  expect cloth.suffer(:misthreading(41, (cloth.draft.shaft(41) + each(2, 3)) % 4))
  changed = changes(cloth)
  expect changed.all(spot => spot.end == 41)
  for start in 0..pick_count by 4 { expect changed.any(spot => start <= spot.pick < start + 4) }
}

test "a mispick runs across the whole width" {
  var cloth = sound(:herringbone)
  expect cloth.suffer(:mispick(100, 2))
  expect changes(cloth) == List.filled_by(end_count, end => Spot { pick: 100, end })
}

test "a stray end shows only where it's on top" {
  var cloth = sound(:herringbone)
  expect cloth.suffer(:stray_end(0, :rust))
  expect changes(cloth).size == pick_count / 2
  expect changes(cloth).all(spot => cloth.fabric.at(spot).upper().dye is :rust)
}

test "a mistake that weaves the same cloth isn't a flaw" {
  var cloth = sound(:hopsack)
  expect not cloth.suffer(:misthreading(0, 0))
  expect not cloth.suffer(:stray_end(0, :peat))

  // Hopsack uses only the two treadles that lift shafts 0 and 1 together.
  expect not cloth.suffer(:misthreading(0, 1))
  expect cloth.flaws.is_empty() and changes(cloth).is_empty()
}

test "a second fault can't undo the first" {
  var cloth = sound(:herringbone)
  expect cloth.suffer(:misthreading(0, 2))
  expect not cloth.suffer(:misthreading(0, 0))
  expect cloth.flaws == [:misthreading(0, 2)]
}

test "where a wrong shaft meets a wrong treadle, the loom obeys both" {
  var cloth = sound(:houndstooth), faults: List<Flaw> = [:misthreading(40, 2), :mispick(100, 2)]
  if each(false, true) { faults.reverse() }
  for fault in faults { expect cloth.suffer(fault) }

  // Either fault alone would put the weft on top here.
  expect cloth.fabric.at(Spot { pick: 100, end: 40 }).top is :warp
}

const patch = Area { first: Spot { pick: 100, end: 36 }, last: Spot { pick: 111, end: 45 } }

test "a mend renews its whole patch, and nothing else" {
  var cloth = sound(each(Pattern.all))
  expect cloth.suffer(each(Flaw.darn(patch), :inset(patch), :reweave(patch)))
  changed = changes(cloth)
  expect changed.size == 12 * 10
  expect changed.all(spot => 100 <= spot.pick <= 111 and 36 <= spot.end <= 45)
  expect changed.all(spot => cloth.fabric.at(spot).upper().condition is :fresh)
}

// Which thread is on top along the first six picks of an end in the patch: = for the warp.
fn interlacing(flaw: Flaw, end: End) -> Text {
  var cloth = sound(:houndstooth)
  expect cloth.suffer(flaw)
  List
    .filled_by(6, i => if cloth.fabric.at(Spot { pick: 100 + i, end }).top is :warp {
      "="
    } else {
      "|"
    })
    .join("")
}

test "a reweave follows the pattern, an inset is out of step, and a darn ignores it" {
  expect interlacing(:reweave(patch), 37) == "==||=="
  expect interlacing(:inset(patch), 37) == "=||==|"
  expect interlacing(:darn(patch), 37) == "|=|=|="
}

test "a snag floats one thread over all that it should go under" {
  along = Area { first: Spot { pick: 100, end: 37 }, last: Spot { pick: 109, end: 37 } }
  expect interlacing(:snag(along), 37) == "======"
  expect interlacing(:snag(Area { ..patch, last: Spot { pick: 100, end: 45 } }), 37) == "|=||=="
}

test "wear is worst in the middle, and spares the corners" {
  for (flaw, middle) in [(Flaw.threadbare(patch), Condition.worn), (:moth_hole(patch), :missing)] {
    var cloth = sound(:herringbone)
    expect cloth.suffer(flaw)
    expect cloth.fabric.at(Spot { pick: 105, end: 40 }).upper().condition == middle
    expect cloth.fabric.at(Spot { pick: 102, end: 40 }).upper().condition is :worn
    expect not changes(cloth).has(patch.first) and not changes(cloth).has(patch.last)
  }
}

test "a mend can cross a misthreaded end, but can't cover an earlier mend" {
  var cloth = sound(:herringbone)
  expect cloth.suffer(:misthreading(40, 2))
  expect cloth.suffer(:reweave(patch))
  expect not cloth.suffer(:darn(patch))
}

test "slubs don't spoil an area, and nor do the sound corners of a worn patch" {
  var cloth = sound(:herringbone)
  flaw = each(Flaw.threadbare(patch), :moth_hole(patch))
  expect cloth.suffer(flaw)
  beyond = Area { first: patch.last, last: Spot { pick: 287, end: 143 } }
  expect beyond.find(spot => cloth.fabric.at(spot).upper().condition is :slub) is not none
  expect cloth.spoiler(beyond) is none
  expect cloth.spoiler(Area { ..beyond, first: patch.middle() }) == flaw
}

test "one crossing of a mend spoils an area" {
  var cloth = sound(:herringbone)
  mend = each(Flaw.darn(patch), :inset(patch), :reweave(patch))
  expect cloth.suffer(mend)
  expect cloth.spoiler(Area { first: Spot { pick: 0, end: 0 }, last: patch.first }) == mend
  expect cloth.spoiler(Area { first: Spot { pick: 0, end: 0 }, last: Spot { pick: 99, end: 143 } })
    is none
}

// Each flaw is given to a cloth of its own, so that no change can be put down to the wrong one.
test "a piece is spoiled by the first flaw that changes a crossing in it" (
  seed: u32,
  order: Order,
) {
  set_time_limit(120s)
  cloth = bundle.deal(seed)[0].cloth
  changed = cloth.flaws.map(flaw => {
    var alone = Cloth(cloth.draft)
    expect alone.suffer(flaw)
    changes(alone)
  })

  // These pieces have a corner at or beside a corner of each flaw.
  for near in cloth.flaws.map(flaw => flaw.area()) {
    for step in -3..=1 {
      for corner in [
        Spot.nearest(near.last.pick + step, near.last.end + step),
        Spot.nearest(
          near.first.pick - order.picks + 1 - step,
          near.first.end - order.ends + 1 - step,
        ),
      ] {
        area = Piece(order, corner).area()
        first = changed.find_where(spots => spots.any(spot => area.has(spot)))
        expect cloth.spoiler(area) == first.map(index => cloth.flaws[index])
      }
    }
  }
}
