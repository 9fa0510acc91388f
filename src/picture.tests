import ./tweeds { Pattern, Tweed }

fn sound_fabric(pattern: Pattern) -> Fabric {
  plan = Tweed { pattern, colors: :coast }.draft()
  Fabric.weave(spot => plan.crossing(spot))
}

// A window that has the cloth's top left corner in its own.
fn corner(zoom: Zoom) -> Camera { Camera { zoom, left: 0, top: 0, width: 0, height: 0 } }

test "a pixel from afar is the average of its crossings as they look in the hand" {
  fabric = sound_fabric(each(Pattern.all))
  for (zoom, span) in [(Zoom.afar, 4), (:arms_length, 2)] {
    for (x, y) in [(0, 0), (17, 5), (288 / span - 1, 144 / span - 1)] {
      near = List.filled_by(
        span * span,
        i => pixel(fabric, corner(:in_hand), x * span + i % span, y * span + i / span),
      )
      far = pixel(fabric, corner(zoom), x, y)
      expect far.red == near.sum(color => Int(color.red)) / near.size
      expect far.green == near.sum(color => Int(color.green)) / near.size
      expect far.blue == near.sum(color => Int(color.blue)) / near.size
    }
  }
}

test "the table shows all around the cloth" {
  fabric = sound_fabric(:herringbone)
  for (x, y) in [(-1, 0), (0, -1), (72, 0), (0, 36)] {
    expect pixel(fabric, corner(:afar), x, y) == table_top
  }

  expect pixel(fabric, corner(:afar), 71, 35) != table_top
}
