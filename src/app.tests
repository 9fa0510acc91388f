// Tab's tour of the marks before the deal, and of the flaws and wrong marks after it.
import ./player { Player }

const left = "\x1b[D"
const down = "\x1b[B"

// Picks and ends are numbered from 1 here, as they are on the screen.
fn Player.spot_after(edit self, keys: Str) -> (Int, Int) {
  _ = @press(keys)
  (@state.cursor.pick + 1, @state.cursor.end + 1)
}

test "Tab goes on to the next flaw after moving, zooming and the guide, until the next cloth" {
  var player = Player.with_bundle(2)
  expect player.spot_after("op+++\t\t\t") == (86, 90) and player.press("").contains("this snag")
  expect player.spot_after("{down}\t") == (187, 64) and player.press("").contains("this darn")
  expect player.spot_after("{left}-+??\t") == (144, 16)
  expect player.press("").contains("this misthreaded end")
  expect player.press("nop\t").contains("this stray end")
}

test "Tab goes on from a mark that the cursor has left, or that was erased or replaced" {
  (keys, picks) = each((down, [157, 145, 151]), ("x", [157, 145, 157]), ("2", [157, 151, 145]))
  var player = Player.with_bundle(2)
  expect player.spot_after("+++1L1L1\t\t") == (151, 73)
  _ = player.press(keys)
  for pick in picks { expect player.spot_after("\t") == (pick, 73) }
}

test "the tour starts again at the deal" {
  var player = Player.with_bundle(2)
  expect player.spot_after("+++1L1L1\t\t") == (151, 73)
  expect player.press(each("op", "o1\r", "o999\r") + "\t").contains("this misthreaded end")
}

test "Tab passes over the mark that the cursor is on, unless it's the only one" {
  var player = Player.with_bundle(2)
  expect player.spot_after("+++1\t") == (145, 73)
  expect player.spot_after("L1\t") == (145, 73)
  expect player.spot_after("\t") == (151, 73)
}

test "a mark that's made after Tab has come to the last one is next" {
  var player = Player.with_bundle(2)
  expect player.spot_after("+++1\tL1L\t") == (151, 73)
}

test "Tab gets past two flaws that have the same middle" {
  var player = Player([:misthreading(71, 2), :mispick(143, 1), :stray_end(20, :rust)])
  _ = player.press("op")
  for end in [72, 21, 72, 21] { expect player.spot_after("\t") == (144, end) }
}
