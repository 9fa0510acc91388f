import ./books { Aim, make_marks, names }
import ./cause { Kind }
import ./keyboard { down_arrow, escape, left_arrow }
import ./player { Player, spot_at }
import ./samples { darn, misthreading }

fn Player.spot_after(edit self, keys: Str) -> Spot {
  _ = @press(keys)
  @state.cursor
}

test "Tab goes around the marks" {
  var player = Player()
  _ = player.press("\t1L2J")
  for pick in [144, 168, 144] {
    _ = player.press("\t")
    expect player.state.cursor == Spot { pick, end: 72 }
  }
}

test "after the deal, Tab visits each flaw and each wrong mark, and says what it is" {
  var player = Player([misthreading, darn])
  expect player.press("2J3Jop").contains("You named 0 of 2 flaws.")
  expect player.press("\t")
    .contains("You found but misnamed this misthreaded end (loom fault, £25 off).")
  expect player.press("\t").contains("You missed this darn (mend, £10 off).")
  expect player.press("").contains("over one and under one")
  expect player.press("\t").contains("misthreaded end")
  expect player.press("\t").contains("You marked sound cloth.")
  expect player.press("\t").contains("misthreaded end")
}

test "Tab goes on to the next flaw after moving, zooming and the guide, until the next cloth" {
  var player = Player.with_bundle(2)
  expect player.spot_after("op+++\t\t\t") == spot_at(end: 90, pick: 86)
  expect player.press("").contains("this snag")
  expect player.spot_after("{down_arrow}\t") == spot_at(end: 64, pick: 187)
  expect player.press("").contains("this darn")
  expect player.spot_after("{left_arrow}-+??\t") == spot_at(end: 16, pick: 144)
  expect player.press("").contains("this misthreaded end")
  expect player.press("nop\t").contains("this stray end")
}

test "Tab goes on from a mark that the cursor has left, or that was erased or replaced" {
  (keys, picks) =
    each((down_arrow, [157, 145, 151]), ("x", [157, 145, 157]), ("2", [157, 151, 145]))
  var player = Player.with_bundle(2)
  expect player.spot_after("+++1L1L1\t\t") == spot_at(end: 73, pick: 151)
  _ = player.press(keys)
  for pick in picks {
    expect player.spot_after("\t") == spot_at(end: 73, pick: pick)
  }
}

test "the tour starts again at the deal" {
  var player = Player.with_bundle(2)
  expect player.spot_after("+++1L1L1\t\t") == spot_at(end: 73, pick: 151)
  expect player.press(each("op", "o1\r", "o999\r") + "\t").contains("this misthreaded end")
}

test "Tab passes over the mark that the cursor is on, unless it's the only one" {
  var player = Player.with_bundle(2)
  expect player.spot_after("+++1\t") == spot_at(end: 73, pick: 145)
  expect player.spot_after("L1\t") == spot_at(end: 73, pick: 145)
  expect player.spot_after("\t") == spot_at(end: 73, pick: 151)
}

test "a mark that's made after Tab has come to the last one is next" {
  var player = Player.with_bundle(2)
  expect player.spot_after("+++1\tL1L\t") == spot_at(end: 73, pick: 151)
}

test "Tab gets past two flaws that have the same middle" {
  var player = Player([:misthreading(71, 2), :mispick(143, 1), :stray_end(20, :rust)])
  _ = player.press("op")
  for end in [72, 21, 72, 21] {
    expect player.spot_after("\t") == spot_at(end: end, pick: 144)
  }
}

// A plain version of the tour. Each stop is numbered as it's made, and keeps its number.
type Itinerary { stops: List<(Int, Spot)> = [], made: Int = 0, last_visited: Int = 0 }

fn Itinerary.add(edit self, spot: Spot) {
  @made += 1
  @stops.push((@made, spot))
}

fn Itinerary.erase(edit self, cursor: Spot) {
  @stops.retain(((_, spot)) => spot.distance(cursor) > 3)
}

// Returns where the cursor should be after Tab.
fn Itinerary.tab(edit self, cursor: Spot) -> Spot {
  in_turn = @stops.sorted_by(((number, _)) => (number <= @last_visited, number))
  (number, spot) =
    in_turn.first_where(((_, spot)) => spot != cursor) else in_turn.first() else return cursor
  @last_visited = number
  spot
}

type TourStep =
  | tab
  | nudge
  | stride
  | closer
  | farther
  | walk_to_stop(u8)
  | mark(Kind)
  | erase
  | chalk
  | guide
  | look_at_offer
  | ask_to_quit
  | deal_or_next_cloth(is_pass: Bool)

// Each leg is two steps, and then perhaps a Tab, so that Tab comes up often.
test "whatever the player does between Tabs, each goes to the next stop in the order" (
  seed: u32,
  legs: [(TourStep, TourStep, Bool); 12],
) {
  set_time_limit(120s)
  var player = Player.with_bundle(seed, (40, 10)), tour = Itinerary {}
  var steps: List<TourStep> = [:mark(:wear), :stride, :mark(:mend), :stride, :mark(:wear), :tab]
  for (first, second, ends_with_tab) in legs {
    steps.extend([first, second])
    if ends_with_tab { steps.push(:tab) }
  }

  _ = player.wait(1s)
  for step in steps {
    (cursor, is_open) = (player.state.cursor, player.state.lot.is_open())
    match step {
      :tab => {
        _ = player.press("\t")
        expect player.state.cursor == tour.tab(cursor)
      }
      :nudge => _ = player.press("l")
      :stride => _ = player.press("L")
      :closer => _ = player.press("++")
      :farther => _ = player.press("-")
      :walk_to_stop(which) => if not tour.stops.is_empty() {
        player.state.cursor = tour.stops[which % tour.stops.size].1
      }
      :mark(kind) => {
        _ = player.press("{Int(kind) + 1}")
        if is_open {
          tour.erase(cursor)
          tour.add(cursor)
        }
      }
      :erase => {
        _ = player.press("x")
        if is_open { tour.erase(cursor) }
      }
      :chalk => _ = player.press("4")
      :guide => _ = player.press("?l?")
      :look_at_offer => _ = player.press("o{escape}")
      :ask_to_quit => _ = player.press("qn")
      :deal_or_next_cloth(is_pass) => {
        _ = player.press(if not is_open { "n" } else if is_pass { "op" } else { "o999\r" })
        if player.state.screen is :ledger { return }
        tour = Itinerary {}
        if is_open {
          for spot in flaws_and_wrong_marks(player.state.lot) { tour.add(spot) }
        }
      }
    }
  }
}

test "Tab comes to every flaw and every wrong mark, and tells the truth about each" (
  seed: u32,
  aims: [Aim; 5],
) {
  set_time_limit(120s)
  var player = Player.with_bundle(seed, (80, 10))
  flaws = copy player.state.lot.cloth.flaws
  marks = make_marks(edit player, flaws, aims)
  wrong = marks.filter(mark => not flaws.any(flaw => names(mark, flaw))).map(mark => mark.spot)
  var unseen = flaws.map(flaw => flaw.area().middle()) + wrong
  _ = player.press("op")
  for _ in 0..flaws.size + wrong.size {
    screen = player.press("\t")
    here = player.state.cursor
    unseen.retain(spot => spot != here)

    blames_a_mark =
      screen.contains("You marked sound cloth.") or screen.contains("this mark is wrong.")
    expect if wrong.has(here) {
      blames_a_mark or screen.contains("misnamed")
    } else {
      not blames_a_mark
    }

    if flaws.first_where(flaw => flaw.area().middle() == here) is some(flaw) {
      expect screen.contains("this {flaw.cause().title} (")
      expect screen.contains("You named this") == marks.any(mark => names(mark, flaw))
    }
  }

  expect unseen == []
}
