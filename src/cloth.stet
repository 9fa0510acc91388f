// A length of cloth and its history. Only this module changes a cloth, so its claims hold for every
// one that the game deals.
import ./draft { Draft, Shaft, Treadle, top_side }
import ./fabric { Fabric }
import ./flaw { Flaw, Site }
import ./grid { Area, End, Pick, Spot }
import ./picture { faces_are_drawn_apart, is_drawn_apart }
import ./yarn { Crossing, Thread }

pub type Cloth {
  pub readonly draft: Draft,
  pub readonly flaws: List<Flaw> = [],
  // For each flaw, a crossing that gives it away.
  pub readonly telltales: List<Spot> = [],
  pub readonly fabric: Fabric,
}
  // Each flaw changes the face of the cloth at a crossing that no other flaw touches.
  claim @telltales.size == @flaws.size
  claim every index, spot in @telltales {
    @flaws[index].covers(spot)
      and is_clear_of_others(@flaws, index, spot)
      and @fabric.at(spot).face() != @draft.crossing(spot).face()
  }

  // There's no damage that isn't on the list.
  claim every spot: Spot {
    if @flaws.all(flaw => not flaw.covers(spot)) { @fabric.at(spot) == @draft.crossing(spot) }
  }

  // A loom fault runs along its thread from edge to edge, except where another flaw meets it.
  claim every index, flaw in @flaws {
    every spot: Spot {
      if is_clear_of_others(@flaws, index, spot) { follows(@fabric.at(spot), flaw, @draft, spot) }
    }
  }

spec fn is_clear_of_others(flaws: [Flaw], index: Int, spot: Spot) -> Bool {
  every other, flaw in flaws { other == index or not flaw.covers(spot) }
}

// Whether a crossing on a faulty thread has that thread's fault, and is otherwise as planned. This
// is said without `covers` or `alter`, in case they're wrong.
spec fn follows(crossing: Crossing, flaw: Flaw, plan: Draft, spot: Spot) -> Bool {
  planned = plan.crossing(spot)
  expected = match flaw {
    :misthreading(end, shaft) if spot.end == end => Crossing {
      ..planned,
      top: top_side(shaft, plan.treadle(spot.pick)),
    }
    :stray_end(end, dye) if spot.end == end => Crossing {
      ..planned,
      warp: Thread { ..planned.warp, dye },
    }
    :mispick(pick, treadle) if spot.pick == pick => Crossing {
      ..planned,
      top: top_side(plan.shaft(spot.end), treadle),
    }
    else => return true
  }

  crossing == expected
}

// A wrong shaft or treadle can weave some crossings rightly, so following it isn't enough. A loom
// fault also shows all along its thread: each time that the weave repeats its telltale, or for a
// stray end, each time that it's on top.
pub proof fn loom_faults_never_fade(cloth: Cloth, index: Size, spot: Spot) {
  require index < cloth.flaws.size
  claim if is_clear_of_others(cloth.flaws, index, spot)
      and should_show(cloth.flaws[index], cloth.telltales[index], cloth.draft, spot) {
    cloth.fabric.at(spot).face() != cloth.draft.crossing(spot).face()
  }
}

spec fn should_show(flaw: Flaw, telltale: Spot, plan: Draft, spot: Spot) -> Bool {
  match flaw {
    :misthreading(end, _) =>
      spot.end == end and plan.treadle(spot.pick) == plan.treadle(telltale.pick)
    :stray_end(end, _) => spot.end == end and plan.crossing(spot).top is :warp
    :mispick(pick, _) => spot.pick == pick and plan.shaft(spot.end) == plan.shaft(telltale.end)
    else => false
  }
}

// Each flaw is drawn: thread by thread, its telltale isn't the picture that sound cloth would be.
pub proof fn each_flaw_is_drawn(cloth: Cloth, sound: Fabric, index: Size) {
  require index < cloth.flaws.size
  require every spot: Spot { sound.at(spot) == cloth.draft.crossing(spot) }
  claim is_drawn_apart(cloth.fabric, sound, cloth.telltales[index])

  faces_are_drawn_apart(cloth.fabric, sound, cloth.telltales[index])
}

// Weaves a faultless length.
pub fn Cloth.new(take plan: Draft) -> Cloth {
  claim result.flaws.is_empty()

  Cloth { fabric: Fabric.weave(spot => plan.crossing(spot)), draft: plan }
}

// Adds the next event of the cloth's history. Returns false, and changes nothing, if the flaw
// wouldn't show or might hide an earlier one.
pub fn Cloth.suffer(edit self, flaw: Flaw) -> Bool {
  claim @flaws == if result { old @flaws + [flaw] } else { old @flaws }
  claim if not result { identical(self, old self) }
  claim every spot: Spot {
    if not flaw.covers(spot) { @fabric.at(spot) == (old @fabric).at(spot) }
  }

  // A mend stays within its patch. This is said without `covers`, in case that's wrong.
  claim if flaw is :darn(patch) | :inset(patch) | :reweave(patch) {
    every spot: Spot {
      if @fabric.at(spot) != (old @fabric).at(spot) {
        patch.first.pick <= spot.pick <= patch.last.pick
          and patch.first.end <= spot.end <= patch.last.end
      }
    }
  }

  if @telltales.any(spot => flaw.covers(spot)) { return false }

  fabric = Fabric.weave(spot => @crossing_after(flaw, spot))
  telltale = flaw.area().find(spot => @is_telltale(fabric, spot)) else return false
  prove flaw.covers(telltale) and @is_telltale(fabric, telltale)
  prove every spot: Spot {
    if @flaws.all(earlier => not earlier.covers(spot)) {
      follows(fabric.at(spot), flaw, @draft, spot)
    }
  } by {
    first_flaw_here(self, flaw, spot)
  }

  @fabric = fabric
  @flaws.push(flaw)
  @telltales.push(telltale)
  true
}

// Where no earlier flaw is in the way, the loom's own shaft and treadle are the planned ones.
proof fn first_flaw_here(cloth: Cloth, flaw: Flaw, spot: Spot) {
  claim if cloth.flaws.all(earlier => not earlier.covers(spot)) {
    follows(cloth.crossing_after(flaw, spot), flaw, cloth.draft, spot)
  }
}

fn Cloth.crossing_after(self, flaw: Flaw, spot: Spot) -> Crossing {
  crossing = @fabric.at(spot)
  if not flaw.covers(spot) { return crossing }
  site = Site { spot, crossing, shaft: @shaft(spot.end), treadle: @treadle(spot.pick) }
  flaw.alter(site, @draft)
}

// Whether the altered fabric looks different here, where no earlier flaw could be the reason.
fn Cloth.is_telltale(self, altered: Fabric, spot: Spot) -> Bool {
  @flaws.all(earlier => not earlier.covers(spot))
    and altered.at(spot).face() != @draft.crossing(spot).face()
}

// The first of the flaws that has changed a crossing in the area, or none if the area is clean.
pub fn Cloth.spoiler(self, area: Area) -> Flaw? {
  claim (result is none) == @is_as_drafted(area)

  @flaws.first_where(flaw => {
    flaw.area().overlap(area) is some(both) and both.find(spot => @is_changed(spot)) is not none
  })
}

// Slubs are in the draft, so they aren't changes.
fn Cloth.is_changed(self, spot: Spot) -> Bool { @fabric.at(spot) != @draft.crossing(spot) }

// Whether every crossing in the area is just as a faultless loom wove it.
pub spec fn Cloth.is_as_drafted(self, area: Area) -> Bool {
  every spot: Spot {
    if area.first.pick <= spot.pick <= area.last.pick
        and area.first.end <= spot.end <= area.last.end {
      @fabric.at(spot) == @draft.crossing(spot)
    }
  }
}

// The shaft that this end was really threaded through.
fn Cloth.shaft(self, end: End) -> Shaft {
  for flaw in @flaws {
    if flaw is :misthreading(wrong, shaft) and wrong == end { return shaft }
  }

  @draft.shaft(end)
}

// The treadle that was really pressed for this pick.
fn Cloth.treadle(self, pick: Pick) -> Treadle {
  for flaw in @flaws {
    if flaw is :mispick(wrong, treadle) and wrong == pick { return treadle }
  }

  @draft.treadle(pick)
}
