import ./grid { Spot }
import ./player { Player }

test "a mark is drawn on the cloth, and lowers the estimate" {
  var player = Player()
  expect player.press("").contains("estimate £200")
  screen = player.press("1L2L2L3")
  expect screen.contains("▀L▀▀▀▀▀W▀▀▀▀▀W▀▀▀▀▀M▀")
  expect screen.contains("wear 2×£35") and screen.contains("estimate £95")
}

test "a mark can be changed or erased from three threads away, but not from four" {
  var player = Player()
  expect player.press("+++1lll3").contains("estimate £190")
  expect player.press("llll2").contains("estimate £155")
  expect player.press("jjjjx").contains("estimate £155")
  expect player.press("kx").contains("estimate £190")
}

test "marks on neighboring pixels both stay, and the one that isn't erased still counts" {
  var player = Player.with_bundle(11)
  player.go_to(end: 29, pick: 145)
  expect player.press("1j1").contains("estimate £150")
  expect player.press("x").contains("estimate £175")
  expect player.state.lot.marks.map(mark => mark.spot) == [Spot { pick: 144, end: 28 }]
  expect player.press("o99\r")
    .contains("Yours for £99 (she'd have taken £99). It's worth £150, so you make £51.")
}
