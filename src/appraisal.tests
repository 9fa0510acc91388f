import ./cloth { Cloth }
import ./eye
import ./grid { Area }
import ./samples { aged, mark }
import ./tweeds { Tweed }

const patch = Area { first: Spot { pick: 100, end: 36 }, last: Spot { pick: 111, end: 45 } }
const flaws: List<Flaw> = [:misthreading(40, 2), :moth_hole(patch)]

test "wear costs the most, and a mend the least" {
  expect value([]) == 200
  expect value([:mispick(3, 1)]) == 175 and value([:stray_end(3, :rust)]) == 175
  expect value([:threadbare(patch)]) == 165 and value([:snag(patch)]) == 165
  expect value([:darn(patch), :inset(patch), :reweave(patch)]) == 170
  expect value(flaws) == 140
}

test "one right mark for each flaw makes the estimate exact" (drawn: List<Flaw>) {
  marks = drawn.map(flaw => Mark { spot: flaw.area().middle(), kind: flaw.kind() })
  expect estimate(marks) == value(drawn) and wrong_marks(drawn, marks) == 0
  expect drawn.all(flaw => is_named(flaw, marks))
}

test "a loom fault can be marked anywhere along its thread" {
  expect mark(0, 40, :loom_fault).is_right(flaws) and mark(287, 45, :loom_fault).is_right(flaws)
  expect not mark(287, 46, :loom_fault).is_right(flaws)
}

test "a mark counts within five threads of a patch, on every side" {
  for (pick, end) in [(95, 40), (116, 40), (105, 31), (105, 50), (95, 31)] {
    expect mark(pick, end, :wear).is_right(flaws)
  }

  for (pick, end) in [(94, 40), (117, 40), (105, 30), (105, 51)] {
    expect not mark(pick, end, :wear).is_right(flaws)
  }
}

test "where two flaws meet, a mark names the one of its own kind" {
  marks = [mark(105, 40, :wear), mark(105, 40, :mend)]
  expect is_named(flaws[1], marks) and not is_named(flaws[0], marks)
  expect wrong_marks(flaws, marks) == 1
}

test "a mark between two flaws of its kind names both" {
  ends: List<Flaw> = [:misthreading(40, 2), :stray_end(50, :rust)]
  expect ends.all(flaw => is_named(flaw, [mark(9, 45, :loom_fault)]))
}

test "a flaw is named, misnamed or missed" {
  expect finding(flaws[0], flaws, [mark(9, 40, :wear), mark(50, 40, :loom_fault)]) is :named
  expect finding(flaws[0], flaws, [mark(9, 40, :wear)]) is :misnamed
  expect finding(flaws[0], flaws, [mark(105, 40, :wear), mark(9, 90, :loom_fault)]) is :missed
}

// The pixels from afar that shimmer more than they would if the cloth had just its other flaws.
fn shimmer_of(flaw: Flaw, cloth: Cloth) -> List<(Int, Int)> {
  var without = Cloth(cloth.draft)
  for other in cloth.flaws.filter(other => other != flaw) { expect without.suffer(other) }
  (first, last) = (flaw.area().first, flaw.area().last)
  nearby = Area {
    first: Spot.nearest(first.pick - 8, first.end - 8),
    last: Spot.nearest(last.pick + 8, last.end + 8),
  }

  eye.pixels(nearby)
    .filter(((x, y)) => eye.swing(cloth.fabric, x, y) > eye.swing(without.fabric, x, y))
}

test "a mark anywhere in a pixel that a flaw makes shimmer names it" (tweed: Tweed, seed: u32) {
  set_time_limit(120s)
  cloth = aged(tweed, 5, seed)
  for flaw in cloth.flaws {
    shimmer = shimmer_of(flaw, cloth)
    expect flaw.cause() is :stray_end or not shimmer.is_empty()
    for (x, y) in shimmer {
      for at in 0..16 {
        expect mark(4 * x + at % 4, 4 * y + at / 4, flaw.kind()).names(flaw)
      }
    }
  }
}
