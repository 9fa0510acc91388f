import ./tweeds { Tweed }

const houndstooth = Tweed { pattern: :houndstooth, colors: :moorland }.draft()

// Draws the cloth's top left corner, with a # for each crossing that `is_filled` accepts.
fn corner(draft: Draft, size: End, is_filled: fn(Crossing) -> Bool) -> List<Text> {
  var rows = List<Text>()
  for end in 0..size {
    var row = ""
    for pick in 0..size {
      row.add(if is_filled(draft.crossing(Spot { pick, end })) { "#" } else { "." })
    }

    rows.push(row)
  }

  rows
}

test "a straight threading weaves a twill: over two, under two, and a step along in each row" {
  expect corner(houndstooth, 5, crossing => crossing.top is :warp)
    == ["#..##", "##..#", ".##..", "..##.", "#..##"]
}

test "threading and treadling on opposites gives plain weave" {
  plain = Draft { ..houndstooth, threading: [0, 2], treadling: [0, 2] }
  expect corner(plain, 3, crossing => crossing.top is :warp) == ["#.#", ".#.", "#.#"]
}

test "four dark threads and four light ones turn a twill into houndstooth" {
  expect corner(houndstooth, 8, crossing => crossing.upper().dye is :peat) == [
    "#####..#",
    "######..",
    "####.##.",
    "####..##",
    ".##.....",
    "..##....",
    "#..#....",
    "##......",
  ]
}

test "flecks are only in the weft, and are a small part of it" {
  flecked = Draft { ..houndstooth, fleck: :rust }
  expect not corner(flecked, 60, crossing => crossing.warp.dye is :rust).join("").contains("#")
  expect 60 < corner(flecked, 60, crossing => crossing.weft.dye is :rust).join("").count("#") < 300
}

test "a length has about three slubs in its warp, and three in its weft" {
  var in_warp = 0, in_weft = 0
  for grain in 0..20 {
    plan = Draft { ..houndstooth, grain: u32(grain) }
    for at in 0..288 * 144 {
      crossing = plan.crossing(Spot { pick: at % 288, end: at / 288 })
      if crossing.warp.condition is :slub { in_warp += 1 }
      if crossing.weft.condition is :slub { in_weft += 1 }
    }
  }

  expect 40 < in_warp / slub_length < 80 and 40 < in_weft / slub_length < 80
}
