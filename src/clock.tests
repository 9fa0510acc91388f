// The three minutes that the player has with each cloth.
import extra/tui { Run, Style }
import ./player { Player }

test "the clock is red and reversed for the last twenty seconds" {
  alarm = Style { color: :red, bold: true, reverse: true }
  var player = Player.with_bundle(2)
  for (wait, time, style) in [
    (159s, "0:21", Style { bold: true }),
    (1s - 1ms, "0:21", Style { bold: true }),
    (1ms, "0:20", alarm),
    (19s, "0:01", alarm),
  ] {
    _ = player.wait(wait)
    expect player.frame().runs()[0].last() == Run { text: time, style }
  }
}
