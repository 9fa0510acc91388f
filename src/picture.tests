import ./bundle
import ./grid { Area, center }
import ./samples { aged, corner_camera }
import ./tweeds { Pattern, Tweed }
import ./yarn { Crossing }

fn sound_fabric(pattern: Pattern) -> Fabric {
  plan = Tweed { pattern, colors: :coast }.draft()
  Fabric.weave(spot => plan.crossing(spot))
}

fn flawed_fabric(pattern: Pattern) -> Fabric {
  aged(Tweed { pattern, colors: :coast }, 9, 1).fabric
}

fn check_averages(fabric: Fabric, light: Light) {
  for (zoom, span) in [(Zoom.afar, 4), (:arms_length, 2)] {
    for at in 0..(288 / span) * (144 / span) {
      (x, y) = (at % (288 / span), at / (288 / span))
      near = List.filled_by(
        span * span,
        i => pixel(
          fabric,
          corner_camera(:in_hand),
          light,
          x * span + i % span,
          y * span + i / span,
        ),
      )
      far = pixel(fabric, corner_camera(zoom), light, x, y)
      expect far.red == near.sum(color => Int(color.red)) / near.size
      expect far.green == near.sum(color => Int(color.green)) / near.size
      expect far.blue == near.sum(color => Int(color.blue)) / near.size
    }
  }
}

test "a pixel from afar is the average of its crossings as they look in the hand" {
  check_averages(flawed_fabric(each(Pattern.all)), each(0, 50, 143))
}

test "the table shows all around the cloth" {
  fabric = sound_fabric(:herringbone)
  for (x, y) in [(-1, 0), (0, -1), (72, 0), (0, 36)] {
    expect pixel(fabric, corner_camera(:afar), 0, x, y) == table_top
  }

  expect pixel(fabric, corner_camera(:afar), 0, 71, 35) != table_top
}

// A red warp and a green weft, with the warp on top at just one crossing.
fn one_raised_crossing(raised: Spot) -> Fabric {
  Fabric.weave(spot => Crossing {
    warp: Thread { dye: :madder },
    weft: Thread { dye: :lovat },
    top: if spot == raised { :warp } else { :weft },
  })
}

// Draws the crossing's square: = for the warp, | for the weft and . for the table.
fn sketch(fabric: Fabric, spot: Spot, zoom: Zoom) -> List<Text> {
  (left, top) = corner_camera(zoom).locate(spot)
  List.filled_by(
    zoom.scale,
    y => List
      .filled_by(zoom.scale, x => {
        color = pixel(fabric, corner_camera(zoom), 0, left + x, top + y)
        if color == table_top { "." } else if color.red > color.green { "=" } else { "|" }
      })
      .join(""),
  )
}

test "up close, the upper thread runs unbroken and the lower one passes beneath it" {
  fabric = one_raised_crossing(center)
  next = Spot { ..center, pick: center.pick + 1 }
  expect sketch(fabric, center, :threads)
    == [".||||.", "======", "======", "======", "======", ".||||."]
  expect sketch(fabric, next, :threads)
    == [".||||.", "=||||=", "=||||=", "=||||=", "=||||=", ".||||."]
  expect sketch(fabric, center, :glass) == ["===", "===", "||."]
  expect sketch(fabric, next, :glass) == ["||=", "||=", "||."]
}

test "the same thread is on top in the hand as under the glass" (raised: Spot) {
  fabric = one_raised_crossing(raised)
  expect sketch(fabric, raised, :in_hand) == ["="]
  expect sketch(fabric, raised, :glass)[1][1] == '='
  expect sketch(fabric, raised, :threads)[3][3] == '='
}

test "up close, a slub is thick, worn yarn is thin, and a hole shows the table" {
  for (condition, column) in [
    (Condition.slub, "======"),
    (:sound, ".====."),
    (:worn, "..==.."),
    (:missing, "......"),
  ] {
    crossing = Crossing {
      warp: Thread { dye: :madder, condition },
      weft: Thread { dye: :lovat, condition: :missing },
      top: :warp,
    }

    expect sketch(Fabric.weave(_ => crossing), center, :threads).map(row => Text(row[..1])).join("")
      == column
  }
}

test "up close, new yarn has a twist that old yarn has lost" {
  for (condition, shades) in [(Condition.sound, 1), (:fresh, 2)] {
    thread = Thread { dye: :madder, condition }
    fabric = Fabric.weave(_ => Crossing { warp: thread, weft: thread, top: :warp })
    along_the_top = List.filled_by(6, x => pixel(fabric, corner_camera(:threads), 0, 60 + x, 62))
    expect Set.of(along_the_top).size == shades
  }
}

// Which rows of a crossing's square its warp covers, or which columns its weft does.
table strips(zoom: Zoom, condition: Condition) -> Str {
  _      | :missing         => "......"
  _      | :slub            => "######"
  :glass | :worn            => ".#."
  :glass | :sound or :fresh => "##."
  _      | :worn            => "..##.."
  _      | :sound or :fresh => ".####."
}

// The thread that should show at this pixel of a crossing's square, if either does.
fn showing(crossing: Crossing, zoom: Zoom, x: Int, y: Int) -> Side? {
  if zoom is :in_hand {
    return if crossing.upper().condition is :missing { none } else { crossing.top }
  }

  has_warp = strips(zoom, crossing.warp.condition)[y] == '#'
  has_weft = strips(zoom, crossing.weft.condition)[x] == '#'
  if has_warp and has_weft {
    crossing.top
  } else if has_warp {
    :warp
  } else if has_weft {
    :weft
  } else {
    none
  }
}

fn redyed(thread: Thread) -> Thread {
  Thread { ..thread, dye: if thread.dye is :navy { :straw } else { :navy } }
}

// A pixel shows a thread if it changes when that thread is dyed another color.
fn check_threads(fabric: Fabric, areas: [Area], light: Light) {
  new_warp =
    Fabric.weave(spot => Crossing { ..fabric.at(spot), warp: redyed(fabric.at(spot).warp) })
  new_weft =
    Fabric.weave(spot => Crossing { ..fabric.at(spot), weft: redyed(fabric.at(spot).weft) })
  for zoom in [Zoom.in_hand, :glass, :threads] {
    (camera, size) = (corner_camera(zoom), zoom.scale)
    for area in areas {
      for y in area.first.end * size..(area.last.end + 1) * size {
        for x in area.first.pick * size..(area.last.pick + 1) * size {
          side =
            showing(fabric.at(Spot { pick: x / size, end: y / size }), zoom, x % size, y % size)
          color = pixel(fabric, camera, light, x, y)
          expect (color != pixel(new_warp, camera, light, x, y)) == (side == :warp)
          expect (color != pixel(new_weft, camera, light, x, y)) == (side == :weft)
          expect side is not none or zoom is :in_hand or color == table_top
        }
      }
    }
  }
}

fn around(spot: Spot) -> Area {
  Area {
    first: Spot.nearest(spot.pick - 8, spot.end - 8),
    last: Spot.nearest(spot.pick + 8, spot.end + 8),
  }
}

type Place = Int where 0 <= it < bundle.bundle_size

test "a dealt cloth shows the same threads at the three closest zooms" (
  seed: u32,
  place: Place,
  spot: Spot,
  light: Light,
) {
  set_time_limit(120s)
  cloth = bundle.deal(seed)[place].cloth
  check_threads(cloth.fabric, cloth.flaws.map(flaw => flaw.area()) + [around(spot)], light)
}

test "in the hand, a float still shows its own thread in the brightest light" {
  cloth = bundle.deal(14)[2].cloth
  check_threads(cloth.fabric, cloth.flaws.map(flaw => flaw.area()), 34)
}

test "every flaw and every corner shows the same threads at the three closest zooms" {
  cloth = aged(Tweed { pattern: each(Pattern.all), colors: :hillside }, 9, 1)
  corners =
    [(0, 0), (287, 0), (0, 143), (287, 143)].map(((pick, end)) => around(Spot { pick, end }))
  check_threads(cloth.fabric, cloth.flaws.map(flaw => flaw.area()) + corners, 0)
}
