// The example in README.md. If this has to change, so does that.
import ./player { Player, prose }

test "the example plays as shown" {
  var player = Player.at_start(11)
  for (keys, said) in [
    ("\r", "Cloth 1 of 5: moss and straw houndstooth"),
    ("KKjj+++", "moss end 33 under moss pick 145"),
    ("1", "estimate £175"),
    ("---JJJJjj1", "estimate £150"),
    ("KKKKk7", "7 jacket £70 (chalked)"),
    ("o", "her lowest price is between £82 and £97"),
    ("97", "You offer £97_"),
  ] {
    expect prose(player.press(keys)).contains(said)
  }

  verdict = prose(player.press("\r"))
  expect verdict.contains("profit £123 named 2/2")
  expect verdict.contains("The jacket is clean: £70 more.")
  expect verdict.contains("Yours for £97 (she'd have taken £85). It's worth £150, so you make £53.")
}
