// A length of cloth and its history. Only this module changes a cloth, so its claims hold for every
// one that the game deals.
import ./draft { Draft, Shaft, Treadle, top_side }
import ./fabric { Fabric }
import ./flaw { Flaw, Site }
import ./grid { End, Pick, Spot }
import ./yarn { Crossing }

pub type Cloth {
  pub readonly draft: Draft,
  pub readonly flaws: List<Flaw> = [],
  // For each flaw, a crossing that gives it away.
  pub readonly telltales: List<Spot> = [],
  pub readonly fabric: Fabric,
}
  // Each flaw changes the face of the cloth at a crossing that no other flaw touches.
  claim @telltales.size == @flaws.size
  claim every index, spot in @telltales {
    @flaws[index].covers(spot)
      and is_clear_of_others(@flaws, index, spot)
      and @fabric.at(spot).face() != @draft.crossing(spot).face()
  }

  // There's no damage that isn't on the list.
  claim every spot: Spot {
    if @flaws.all(flaw => not flaw.covers(spot)) { @fabric.at(spot) == @draft.crossing(spot) }
  }

  // A misthreaded end follows its wrong shaft at every pick, except where another flaw meets it.
  claim every index, flaw in @flaws {
    if flaw is :misthreading(end, shaft) {
      every pick: Pick {
        if is_clear_of_others(@flaws, index, Spot { pick, end }) {
          @fabric.at(Spot { pick, end }).top == top_side(shaft, @draft.treadle(pick))
        }
      }
    }
  }

spec fn is_clear_of_others(flaws: [Flaw], index: Int, spot: Spot) -> Bool {
  every other, flaw in flaws { other == index or not flaw.covers(spot) }
}

// Weaves a faultless length.
pub fn Cloth.new(take plan: Draft) -> Cloth {
  claim result.flaws.is_empty()

  Cloth { fabric: Fabric.weave(spot => plan.crossing(spot)), draft: plan }
}

// Adds the next event of the cloth's history. Returns false, and changes nothing, if the flaw
// wouldn't show or might hide an earlier one.
pub fn Cloth.suffer(edit self, flaw: Flaw) -> Bool {
  claim @flaws == if result { old @flaws + [flaw] } else { old @flaws }
  claim if not result { identical(self, old self) }
  claim every spot: Spot {
    if not flaw.covers(spot) { @fabric.at(spot) == (old @fabric).at(spot) }
  }

  // A mend stays within its patch. This is said without `covers`, in case that's wrong.
  claim if flaw is :darn(patch) | :inset(patch) | :reweave(patch) {
    every spot: Spot {
      if @fabric.at(spot) != (old @fabric).at(spot) {
        patch.first.pick <= spot.pick <= patch.last.pick
          and patch.first.end <= spot.end <= patch.last.end
      }
    }
  }

  if @telltales.any(spot => flaw.covers(spot)) { return false }

  fabric = Fabric.weave(spot => @crossing_after(flaw, spot))
  telltale = flaw.area().find(spot => @is_telltale(fabric, spot)) else return false
  prove flaw.covers(telltale) and @is_telltale(fabric, telltale)
  prove every spot: Spot { fabric.at(spot) == @crossing_after(flaw, spot) }
  prove every spot: Spot { flaw.covers(spot) or fabric.at(spot) == @fabric.at(spot) }
  @fabric = fabric
  @flaws.push(flaw)
  @telltales.push(telltale)
  true
}

fn Cloth.crossing_after(self, flaw: Flaw, spot: Spot) -> Crossing {
  crossing = @fabric.at(spot)
  if not flaw.covers(spot) { return crossing }
  site = Site { spot, crossing, shaft: @shaft(spot.end), treadle: @treadle(spot.pick) }
  flaw.alter(site, @draft)
}

// Whether the altered fabric looks different here, where no earlier flaw could be the reason.
fn Cloth.is_telltale(self, altered: Fabric, spot: Spot) -> Bool {
  @flaws.all(earlier => not earlier.covers(spot))
    and altered.at(spot).face() != @draft.crossing(spot).face()
}

// The shaft that this end was really threaded through.
fn Cloth.shaft(self, end: End) -> Shaft {
  for flaw in @flaws {
    if flaw is :misthreading(wrong, shaft) and wrong == end { return shaft }
  }

  @draft.shaft(end)
}

// The treadle that was really pressed for this pick.
fn Cloth.treadle(self, pick: Pick) -> Treadle {
  for flaw in @flaws {
    if flaw is :mispick(wrong, treadle) and wrong == pick { return treadle }
  }

  @draft.treadle(pick)
}
