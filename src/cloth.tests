import ./grid { end_count, pick_count }
import ./tweeds { Pattern, Tweed }

fn sound(pattern: Pattern) -> Cloth { Cloth(Tweed { pattern, colors: :moorland }.draft()) }

// The spots where the cloth looks different from its draft.
fn changes(cloth: Cloth) -> List<Spot> {
  var spots = List<Spot>()
  for end in 0..end_count {
    for pick in 0..pick_count {
      spot = Spot { pick, end }
      if cloth.fabric.at(spot).face() != cloth.draft.crossing(spot).face() { spots.push(spot) }
    }
  }

  spots
}

test "a misthreading shows in every four picks from edge to edge, and on no other end" {
  var cloth = sound(each(Pattern.all))
  expect cloth.suffer(:misthreading(41, (cloth.draft.shaft(41) + each(2, 3)) % 4))
  changed = changes(cloth)
  expect changed.all(spot => spot.end == 41)
  for start in 0..pick_count by 4 { expect changed.any(spot => start <= spot.pick < start + 4) }
}

test "a mispick runs across the whole width" {
  var cloth = sound(:herringbone)
  expect cloth.suffer(:mispick(100, 2))
  expect changes(cloth) == List.filled_by(end_count, end => Spot { pick: 100, end })
}

test "a stray end shows only where it's on top" {
  var cloth = sound(:herringbone)
  expect cloth.suffer(:stray_end(0, :rust))
  expect changes(cloth).size == pick_count / 2
  expect changes(cloth).all(spot => cloth.fabric.at(spot).upper().dye is :rust)
}

test "a mistake that weaves the same cloth isn't a flaw" {
  var cloth = sound(:hopsack)
  expect not cloth.suffer(:misthreading(0, 0))
  expect not cloth.suffer(:stray_end(0, :peat))

  // Hopsack uses only the two treadles that lift shafts 0 and 1 together.
  expect not cloth.suffer(:misthreading(0, 1))
  expect cloth.flaws.is_empty() and changes(cloth).is_empty()
}

test "a second fault can't undo the first" {
  var cloth = sound(:herringbone)
  expect cloth.suffer(:misthreading(0, 2))
  expect not cloth.suffer(:misthreading(0, 0))
  expect cloth.flaws == [:misthreading(0, 2)]
}

test "where a wrong shaft meets a wrong treadle, the loom obeys both" {
  var cloth = sound(:houndstooth), faults: List<Flaw> = [:misthreading(40, 2), :mispick(100, 2)]
  if each(false, true) { faults.reverse() }
  for fault in faults { expect cloth.suffer(fault) }

  // Either fault alone would put the weft on top here.
  expect cloth.fabric.at(Spot { pick: 100, end: 40 }).top is :warp
}
