import random
import ./grid { center }
import ./history
import ./tweeds { Pattern, Tweed }
import ./yarn { Crossing }

fn sound_fabric(pattern: Pattern) -> Fabric {
  plan = Tweed { pattern, colors: :coast }.draft()
  Fabric.weave(spot => plan.crossing(spot))
}

fn flawed_fabric(pattern: Pattern) -> Fabric {
  var rng = random.new(1)
  history.secondhand(Tweed { pattern, colors: :coast }.draft(), 9, edit rng).fabric
}

// A window that has the cloth's top left corner in its own.
fn corner(zoom: Zoom) -> Camera { Camera { zoom, left: 0, top: 0, width: 0, height: 0 } }

fn check_averages(fabric: Fabric, light: Light) {
  for (zoom, span) in [(Zoom.afar, 4), (:arms_length, 2)] {
    for at in 0..(288 / span) * (144 / span) {
      (x, y) = (at % (288 / span), at / (288 / span))
      near = List.filled_by(
        span * span,
        i => pixel(fabric, corner(:in_hand), light, x * span + i % span, y * span + i / span),
      )
      far = pixel(fabric, corner(zoom), light, x, y)
      expect far.red == near.sum(color => Int(color.red)) / near.size
      expect far.green == near.sum(color => Int(color.green)) / near.size
      expect far.blue == near.sum(color => Int(color.blue)) / near.size
    }
  }
}

test "a pixel from afar is the average of its crossings as they look in the hand" {
  check_averages(flawed_fabric(each(Pattern.all)), each(0, 50, 143))
}

test "the table shows all around the cloth" {
  fabric = sound_fabric(:herringbone)
  for (x, y) in [(-1, 0), (0, -1), (72, 0), (0, 36)] {
    expect pixel(fabric, corner(:afar), 0, x, y) == table_top
  }

  expect pixel(fabric, corner(:afar), 0, 71, 35) != table_top
}

// A red warp and a green weft, with the warp on top at just one crossing.
fn one_raised_crossing(raised: Spot) -> Fabric {
  Fabric.weave(spot => Crossing {
    warp: Thread { dye: :madder },
    weft: Thread { dye: :lovat },
    top: if spot == raised { :warp } else { :weft },
  })
}

// Draws the crossing's square: = for the warp, | for the weft and . for the table.
fn sketch(fabric: Fabric, spot: Spot, zoom: Zoom) -> List<Text> {
  (left, top) = corner(zoom).locate(spot)
  List.filled_by(
    zoom.scale,
    y => List
      .filled_by(zoom.scale, x => {
        color = pixel(fabric, corner(zoom), 0, left + x, top + y)
        if color == table_top { "." } else if color.red > color.green { "=" } else { "|" }
      })
      .join(""),
  )
}

test "up close, the upper thread runs unbroken and the lower one passes beneath it" {
  fabric = one_raised_crossing(center)
  next = Spot { ..center, pick: center.pick + 1 }
  expect sketch(fabric, center, :threads)
    == [".||||.", "======", "======", "======", "======", ".||||."]
  expect sketch(fabric, next, :threads)
    == [".||||.", "=||||=", "=||||=", "=||||=", "=||||=", ".||||."]
  expect sketch(fabric, center, :glass) == ["===", "===", "||."]
  expect sketch(fabric, next, :glass) == ["||=", "||=", "||."]
}

test "the same thread is on top in the hand as under the glass" (raised: Spot) {
  fabric = one_raised_crossing(raised)
  expect sketch(fabric, raised, :in_hand) == ["="]
  expect sketch(fabric, raised, :glass)[1][1] == '='
  expect sketch(fabric, raised, :threads)[3][3] == '='
}

test "up close, a slub is thick, worn yarn is thin, and a hole shows the table" {
  for (condition, column) in [
    (Condition.slub, "======"),
    (:sound, ".====."),
    (:worn, "..==.."),
    (:missing, "......"),
  ] {
    crossing = Crossing {
      warp: Thread { dye: :madder, condition },
      weft: Thread { dye: :lovat, condition: :missing },
      top: :warp,
    }

    expect sketch(Fabric.weave(_ => crossing), center, :threads).map(row => Text(row[..1])).join("")
      == column
  }
}

test "up close, new yarn has a twist that old yarn has lost" {
  for (condition, shades) in [(Condition.sound, 1), (:fresh, 2)] {
    thread = Thread { dye: :madder, condition }
    fabric = Fabric.weave(_ => Crossing { warp: thread, weft: thread, top: :warp })
    along_the_top = List.filled_by(6, x => pixel(fabric, corner(:threads), 0, 60 + x, 62))
    expect Set.of(along_the_top).size == shades
  }
}
