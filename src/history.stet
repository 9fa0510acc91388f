// Gives a cloth a past. This module only proposes flaws, and the cloth decides which of them show.
import random { Rng }
import ./cause { Cause }
import ./cloth { Cloth }
import ./draft { Draft }
import ./flaw { Flaw }
import ./grid { Area, End, Spot, end_count, pick_count }
import ./shimmer { shimmers }
import ./yarn { Dye }

// Flaws keep this many crossings from the cloth's edges, so there's sound cloth to compare with.
const margin = 6

// The middles of two flaws are at least this far apart, so each can be looked at by itself.
const spacing = 24

// The middle of a patch is at least this far from a faulty thread, so it isn't lost beside it.
const clearance = 8

// A stray end's color is at least this much lighter or darker than the right one, so that it can be
// seen without hues.
const least_contrast = 40

// Weaves the draft, and gives it `count` flaws, each with a different cause.
pub fn secondhand(plan: Draft, count: Size, edit rng: Rng) -> Cloth {
  require count <= Cause.all.size
  claim result.flaws.size == count

  causes = rng.sample(Cause.all, count).sorted_by(cause => Int(cause))

  // The cloth is judged when it's finished, since a patch may cover part of a faulty thread. Few
  // faults are dull, so a few tries are enough.
  loop {
    var cloth = Cloth(plan)
    for at, cause in causes {
      invariant cloth.flaws.size == at

      inflict(edit cloth, cause, edit rng)
    }

    if not has_dull_fault(cloth) { return cloth }
  }
}

// Beside the turn of a broken twill, a wrong shaft or treadle may make no long float, and then
// nothing catches the light.
fn has_dull_fault(cloth: Cloth) -> Bool {
  cloth.flaws.any(
    flaw => flaw.cause() is :misthreading | :mispick and not shimmers(cloth.fabric, flaw.area())
  )
}

// There's always room for one flaw of each cause, so a few tries are enough.
fn inflict(edit cloth: Cloth, cause: Cause, edit rng: Rng) {
  claim cloth.flaws.size == old cloth.flaws.size + 1

  loop {
    flaw = propose(cause, cloth.draft, edit rng)
    if cloth.flaws.all(earlier => are_apart(earlier, flaw)) and cloth.suffer(flaw) { return }
  }
}

// Two loom faults may cross, and one may clip the side of a later patch.
fn are_apart(earlier: Flaw, later: Flaw) -> Bool {
  middle = later.area().middle()
  earlier.area().middle().distance(middle) >= spacing
    and (later.kind() is :loom_fault or earlier.area().distance(middle) >= clearance)
}

fn propose(cause: Cause, plan: Draft, edit rng: Rng) -> Flaw {
  match cause {
    :misthreading => :misthreading(any_end(edit rng), rng.below(4))
    :stray_end => stray_end(plan, edit rng)
    :mispick => :mispick(rng.between(margin, pick_count - margin - 1), rng.below(4))
    :threadbare => :threadbare(any_patch(13, 20, edit rng))
    :moth_hole => :moth_hole(any_patch(5, 7, edit rng))
    :snag => :snag(any_stretch(edit rng))
    :darn => :darn(any_patch(7, 11, edit rng))
    :inset => :inset(any_patch(10, 16, edit rng))
    :reweave => :reweave(any_patch(9, 14, edit rng))
  }
}

fn any_end(edit rng: Rng) -> End { rng.between(margin, end_count - margin - 1) }

fn stray_end(plan: Draft, edit rng: Rng) -> Flaw {
  end = any_end(edit rng)
  right = plan.crossing(Spot { pick: 0, end }).warp.dye
  wrong = Dye.all.filter(dye => dye.color.contrast(right.color) >= least_contrast)
  :stray_end(end, rng.choice(wrong) else panic("every dye contrasts with some other"))
}

fn any_patch(shortest_side: u8, longest_side: u8, edit rng: Rng) -> Area {
  width = rng.between(shortest_side, longest_side)
  anywhere(width, rng.between(shortest_side, longest_side), edit rng)
}

fn any_stretch(edit rng: Rng) -> Area {
  length = rng.between(9, 14)
  if rng.chance(0.5) { anywhere(length, 1, edit rng) } else { anywhere(1, length, edit rng) }
}

fn anywhere(width: Int, height: Int, edit rng: Rng) -> Area {
  pick = rng.between(margin, pick_count - margin - width)
  end = rng.between(margin, end_count - margin - height)
  Area { first: Spot { pick, end }, last: Spot { pick: pick + width - 1, end: end + height - 1 } }
}
