import ./player { Player }
import ./samples { misthreading }
import ./zoom { Zoom }

test "the verdict says what was paid, and what the cloth was worth" {
  for (keys, verdict) in [
    ("1o110\r", "Yours for £110 (she'd have taken £105). It's worth £175, so you make £65."),
    ("o180\r", "Yours for £180 (she'd have taken £120). It's worth £175, so you lose £5."),
    ("2o110\r", "She refuses £110, but would have taken £130. It's worth £175."),
    ("op", "You pass. It's worth £175, and she'd have taken £120."),
  ] {
    var player = Player([misthreading])
    expect player.press(keys).contains(verdict)
  }
}

test "the review says that a mark is wrong, even on a flaw that another mark names" {
  var player = Player([misthreading])
  expect player.press("1L2Jop").contains("she'd have taken £115")
  screen = player.press("\t\t")
  expect player.state.cursor == player.state.lot.marks[1].spot
  expect screen.contains("this mark is wrong")
}

test "the review gives credit where it's due" {
  var player = Player([misthreading])
  expect player.press("1op").contains("You named this misthreaded end")
  player = Player()
  expect player.press("op\t").contains("no flaws at all")
}

test "a mark from afar on the line that shimmers most names the misthreaded end" {
  var player = Player.with_bundle(11)
  screen = player.press("k".repeat(11) + "1op")
  expect screen.contains("named 1/2")
  expect screen.contains("You pass. It's worth £150, and she'd have taken £99.")
  expect screen.contains("You named this misthreaded end (loom fault, £25 off).")
}

// Bundle 11's misthreaded end is end 33.
test "at every zoom, a mark counts five threads from a loom fault, and not six" {
  (end, price, remark) = each(
    (27, 124, "You marked sound cloth."),
    (28, 99, "You named this misthreaded end"),
    (38, 99, "You named this misthreaded end"),
    (39, 124, "You marked sound cloth."),
  )
  var player = Player.with_bundle(11)
  player.state.zoom = each(Zoom.all)
  player.go_to(end, pick: 145)
  screen = player.press("1op")
  expect screen.contains("she'd have taken £{price}.") and screen.contains(remark)
}

// Bundle 2's moth hole ends at pick 112.
test "a mark and its remark reach five threads from a patch, and not six" {
  (key, pick, price, remark) = each(
    ("2", 117, 105, "You named this moth hole (wear, £35 off)."),
    ("2", 118, 138, "You marked sound cloth."),
    ("3", 117, 138, "You found but misnamed this moth hole (wear, £35 off)."),
    ("3", 118, 138, "You marked sound cloth."),
  )
  var player = Player.with_bundle(2)
  player.go_to(end: 35, pick: pick)
  screen = player.press("{key}op")
  expect screen.contains("she'd have taken £{price}.") and screen.contains(remark)
}

test "where two flaws are within reach, the remark is about the one whose middle is nearer" {
  var player = Player.with_bundle(1)
  _ = player.press("op")
  player.go_to(end: 72, pick: 108)
  expect player.press("").contains("You missed this mispick")
  player.go_to(end: 72, pick: 109)
  expect player.press("").contains("You missed this misthreaded end")
}

test "away from a cloth's only flaw, the remark counts it in the singular" {
  var player = Player.with_bundle(1)
  expect player.press("opnopnop").contains("You missed this snag")
  screen = player.press("K")
  expect screen.contains("You named 0 of 1 flaw.") and screen.contains("n next cloth")
}
