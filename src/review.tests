import ./player { Player }

test "where two flaws are within reach, the remark is about the one whose middle is nearer" {
  var player = Player.with_bundle(1)
  _ = player.press("op")
  player.go_to(end: 72, pick: 108)
  expect player.press("").contains("You missed this mispick")
  player.go_to(end: 72, pick: 109)
  expect player.press("").contains("You missed this misthreaded end")
}

test "away from a cloth's only flaw, the remark counts it in the singular" {
  var player = Player.with_bundle(1)
  expect player.press("opnopnop").contains("You missed this snag")
  screen = player.press("K")
  expect screen.contains("You named 0 of 1 flaw.") and screen.contains("n next cloth")
}
