import ./eye
import ./picture
import ./samples { aged, corner_camera }
import ./tweeds { Colorway, Pattern, Tweed }
import ./zoom { Zoom }

test "every pattern has room for a flaw of every cause, with the loom's faults first" {
  cloth = aged(Tweed { pattern: each(Pattern.all), colors: :forest }, 9, 1)
  expect cloth.flaws.map(flaw => flaw.cause()) == Cause.all.map(cause => cause)
}

test "a seed always gives the same history, and another seed gives another" {
  tweed = Tweed { pattern: :donegal, colors: :city }
  expect aged(tweed, 3, 7).flaws == aged(tweed, 3, 7).flaws
  expect aged(tweed, 3, 7).flaws != aged(tweed, 3, 8).flaws
}

test "no two patches touch" (tweed: Tweed, seed: u32) {
  patches = aged(tweed, 9, seed).flaws.filter(flaw => flaw.kind() is not :loom_fault)
  for index, flaw in patches {
    for other in patches[..index] { expect flaw.area().find(spot => other.covers(spot)) is none }
  }
}

test "a patch's middle is well clear of every other flaw" (tweed: Tweed, seed: u32) {
  flaws = aged(tweed, 9, seed).flaws
  for patch in flaws.filter(flaw => flaw.kind() is not :loom_fault) {
    expect flaws.filter(flaw => flaw.area().distance(patch.area().middle()) < 8) == [patch]
  }
}

// The loom fault's thread, from one edge of the cloth to the other, in stretches of four crossings.
fn stretches(fault: Flaw) -> List<Area> {
  match fault {
    :misthreading(end, _) | :stray_end(end, _) => List.filled_by(72, at => Area {
      first: Spot { pick: 4 * at, end },
      last: Spot { pick: 4 * at + 3, end },
    })
    :mispick(pick, _) => List.filled_by(36, at => Area {
      first: Spot { pick, end: 4 * at },
      last: Spot { pick, end: 4 * at + 3 },
    })
    else => []
  }
}

test "a loom fault shows in every four crossings that no other flaw meets" (
  tweed: Tweed,
  seed: u32,
) {
  cloth = aged(tweed, 9, seed)
  for fault in cloth.flaws[..3] {
    others = cloth.flaws.filter(flaw => flaw != fault)
    clear = stretches(fault)
      .filter(stretch => stretch.find(spot => others.any(flaw => flaw.covers(spot))) is none)

    expect 2 * clear.size > stretches(fault).size
    for stretch in clear {
      expect stretch.find(spot => cloth.fabric.at(spot).face() != cloth.draft.crossing(spot).face())
        is not none
    }
  }
}

// Whether any pixel of the area differs between the two cloths.
fn looks_different(a: Cloth, b: Cloth, area: Area, zoom: Zoom) -> Bool {
  camera = corner_camera(zoom)
  found = area.find(spot => {
    (left, top) = camera.locate(spot)
    (x, y) = (left + zoom.scale / 3, top + zoom.scale / 3)
    picture.pixel(a.fabric, camera, 0, x, y) != picture.pixel(b.fabric, camera, 0, x, y)
  })

  found is not none
}

test "every flaw that's dealt can be seen at every zoom" (tweed: Tweed, seed: u32) {
  cloth = aged(tweed, 5, seed)
  sound = Cloth(tweed.draft())
  for flaw in cloth.flaws {
    for zoom in Zoom.all { expect looks_different(cloth, sound, flaw.area(), zoom) }
  }
}

// The signs from afar have a test of their own, below.
fn check_plain_to_see(cloth: Cloth) {
  sound = Cloth(cloth.draft)
  for flaw in cloth.flaws {
    for zoom in [Zoom.arms_length, :in_hand, :glass, :threads] {
      contrasts = eye.contrasts(cloth.fabric, sound.fabric, flaw.area(), zoom)
      expect 4 * contrasts.count(contrast => contrast >= 4.0) >= contrasts.size
      expect contrasts.any(contrast => contrast >= if zoom is :arms_length { 8.0 } else { 16.0 })
    }
  }
}

test "zoomed in, a quarter of each flaw's pixels are plainly changed" (tweed: Tweed, seed: u32) {
  set_time_limit(120s)
  check_plain_to_see(aged(tweed, 9, seed))
}

test "zoomed in, every flaw is plain in every pattern and colorway" {
  check_plain_to_see(aged(Tweed { pattern: each(Pattern.all), colors: each(Colorway.all) }, 9, 1))
}

test "there's a wrong color for every dye" {
  right = each(Dye.all)
  expect Dye.all.any(dye => dye.color.contrast(right.color) >= least_contrast)
}

// The most that any of the area's pixels changes from afar as the light drifts over it.
fn shimmer(cloth: Cloth, area: Area) -> Int {
  camera = corner_camera(:afar)
  (left, top) = camera.locate(area.first)
  (right, bottom) = camera.locate(area.last)
  var most = 0
  for y in top..=bottom {
    for x in left..=right {
      levels = List
        .filled_by(9, i => picture.pixel(cloth.fabric, camera, 16 * i, x, y).lightness())
        .sorted()
      most = max(most, levels[8] - levels[0])
    }
  }

  most
}

// A stray end doesn't shine, but it's a faint line of the wrong color.
test "from afar, every other flaw shimmers enough to notice" {
  cloth = aged(Tweed { pattern: each(Pattern.all), colors: each(Colorway.city, :forest) }, 9, 3)
  for flaw in cloth.flaws.filter(flaw => flaw.cause() is not :stray_end) {
    expect shimmer(cloth, flaw.area()) >= 6
  }
}

fn gives_a_sign(cloth: Cloth, flaw: Flaw) -> Bool {
  match flaw.cause() {
    :misthreading | :mispick => eye.shimmers_along(cloth.fabric, flaw.area())
    :stray_end => eye.shows_a_line(cloth.fabric, Cloth(cloth.draft).fabric, flaw.area())
    else => eye.shimmers_within(cloth.fabric, flaw.area())
  }
}

// The cloths are as crowded as can be, since a patch may cover part of a faulty thread.
test "every flaw that's dealt gives a sign from afar" (grain: u32, seed: u32) {
  set_time_limit(120s)
  var rng = random.new(seed)
  for pattern in Pattern.all {
    tweed = Tweed { pattern, colors: Colorway.all[rng.below(Colorway.all.size)], grain }
    cloth = secondhand(tweed.draft(), 9, edit rng)
    expect cloth.flaws.filter(flaw => not gives_a_sign(cloth, flaw)) == []
  }
}
