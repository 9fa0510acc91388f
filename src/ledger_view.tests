// Plays whole bundles, keeps books from the rules alone, and compares them with the screens.
import ./amount { Typing, type_amount }
import ./books { Aim, Miss, make_marks, money, names, worth_with }
import ./cutter { Garment, Survey }
import ./grid { Spot }
import ./keyboard { backspace }
import ./player { Player }

type Ending = offer_as_typed | offer_near_her_price(Miss) | pass

type Chalking = at(Garment, Spot) | where_clean(Garment) | rub_out

data Turn {
  aims: List<Aim>,
  chalking: List<Chalking>,
  runs_out_of_time: Bool,
  typing: List<Typing>,
  ending: Ending,
} where aims.size <= 5 and chalking.size <= 3 and typing.size <= 6

// Returns the piece that should then be on the cloth, and whether it's clean.
fn chalk_out(
  edit player: Player,
  survey: Survey,
  open: [Garment],
  steps: [Chalking],
) -> (Garment, Bool)? {
  var piece: (Garment, Bool)? = none
  for step in steps {
    (garment, cursor) = match step {
      :at(garment, spot) => (garment, spot)
      :where_clean(garment) => (garment, survey.clean_spot(garment) else player.state.cursor)
      :rub_out => {
        _ = player.press("0")
        piece = none
        continue
      }
    }

    player.state.cursor = cursor
    _ = player.press(garment.key)
    if open.has(garment) { piece = (garment, survey.is_clean(garment, cursor)) }
  }

  screen = player.press("")
  for garment in Garment.all {
    entry = "{garment.key} {garment.name} £{garment.fee}"
    expect screen.contains(entry) == open.has(garment)
    expect screen.contains("{entry} (chalked)")
      == (piece is some((chalked, _)) and chalked == garment)
  }

  piece
}

// Returns the offer that was made, if any, and the screen's answer.
fn haggle(edit player: Player, turn: Turn, lowest: Int) -> (Int?, Text) {
  if turn.runs_out_of_time { expect player.wait(3m).contains("Time's up") }
  expect player.press("o").contains("You offer £_")
  var amount = type_amount(edit player, turn.typing)
  if turn.ending is :offer_near_her_price(miss) {
    amount = lowest + miss
    expect player.press(backspace.repeat(4) + "{amount}").contains("You offer £{amount}_")
  }

  if turn.ending is :pass { return (none, player.press("p")) }
  if amount == 0 { (none, player.press("\rp")) } else { (amount, player.press("\r")) }
}

fn has_row(screen: Str, words: Str) -> Bool {
  screen.lines().any(line => line.words().list().join(" ") == "│ {words} │")
}

fn check_books(seed: u32, turns: [Turn; 5]) {
  var player = Player.with_bundle(seed, (80, 22)), rows = List<Text>(), total = 0, best = 0
  var open: List<Garment> = copy Garment.all[..], surveys = List<Survey>()
  for turn in turns {
    lot = copy player.state.lot
    flaws = lot.cloth.flaws
    survey = Survey(lot.cloth.value)
    piece = chalk_out(edit player, survey, open, turn.chalking)
    surveys.push(survey)
    marks = make_marks(edit player, flaws, turn.aims)
    named = flaws.filter(flaw => marks.any(mark => names(mark, flaw)))
    wrong = marks.count(mark => not flaws.any(flaw => names(mark, flaw)))
    (worth, lowest) = (worth_with(flaws), worth_with(named) * lot.seller.share / 100 + 10 * wrong)
    (offer, screen) = haggle(edit player, turn, lowest)
    var paid = "-"
    var profit = 0
    var verdict = "You pass. It's worth £{worth}, and she'd have taken £{lowest}."
    if offer is some(amount) and amount >= lowest {
      (paid, profit) = ("£{amount}", worth - amount)
      result = if profit < 0 { "lose £{-profit}" } else { "make £{profit}" }
      verdict =
        "Yours for {paid} (she'd have taken £{lowest}). It's worth £{worth}, so you {result}."
    } else if offer is some(amount) {
      verdict = "She refuses £{amount}, but would have taken £{lowest}. It's worth £{worth}."
    }

    var fee = "-"
    if piece is some((garment, is_clean)) {
      if paid == "-" {
        expect screen.contains(
          "The {garment.name} would have been {if is_clean { "clean." } else { "spoiled by" }}"
        )
      } else if is_clean {
        expect screen.contains("The {garment.name} is clean: £{garment.fee} more.")
        (fee, profit) = (money(garment.fee), profit + garment.fee)
        open.retain(other => other != garment)
      } else {
        expect screen.contains("The {garment.name} is spoiled by")
          and screen.contains(": £{garment.fee} less.")
        (fee, profit) = (money(-garment.fee), profit - garment.fee)
      }
    } else {
      expect not Garment.all.any(garment => screen.contains("The {garment.name}"))
    }

    total += profit
    best += worth - worth * lot.seller.share / 100
    rows.push("{lot.tweed.title()} {named.size}/{flaws.size} £{worth} {paid} {fee} {money(profit)}")
    expect screen.contains(verdict) and screen.contains("profit {money(total)} ")

    // A second offer isn't heard.
    expect player.press("o999\r").contains(verdict)
    _ = player.press("n")
  }

  best += cutter.fees(cutter.best_plan(surveys))
  ledger = player.press("")
  expect rows.filter(row => not has_row(ledger, row)) == []
  expect ledger.lines().count(line => line.contains("£")) == 5 + 2
  expect has_row(ledger, "Your profit {money(total)}")
  expect has_row(ledger, "With a perfect eye and perfect nerve £{best}") and total <= best
}

test "what's typed is what's paid, and the ledger adds up" (seed: u32, turns: [Turn; 5]) {
  set_time_limit(120s)
  check_books(seed, turns)
}

test "the ledger adds up a gain, a loss, a refusal, a pass and an empty offer" {
  aims = List.filled_by(5, flaw => Aim { flaw: u8(flaw), right: 0, down: 0, kind: none })
  turn = Turn {
    aims,
    chalking: [],
    runs_out_of_time: each(false, true),
    typing: [],
    ending: :offer_as_typed,
  }

  check_books(8, [
    Turn { ..turn, ending: :offer_near_her_price(0) },
    Turn { ..turn, typing: [:digit(1), :look_again, :digit(9), :digit(0), :digit(9), :digit(1)] },
    Turn { ..turn, ending: :offer_near_her_price(-1) },
    Turn { ..turn, typing: [:digit(9), :digit(9), :digit(9)], ending: :pass },
    turn,
  ])
}

test "the ledger adds up clean, spoiled and uncut pieces, and a second try at a filled order" {
  turn = Turn {
    aims: [],
    chalking: [],
    runs_out_of_time: false,
    typing: [],
    ending: :offer_near_her_price(0),
  }

  check_books(2, [
    Turn { ..turn, chalking: [:at(:waistcoat, Spot { pick: 144, end: 68 })] },
    Turn { ..turn, chalking: [:where_clean(:cap)], ending: :offer_near_her_price(-1) },
    Turn { ..turn, chalking: [:where_clean(:cap), :rub_out, :where_clean(:waistcoat)] },
    Turn { ..turn, chalking: [:where_clean(:cap), :where_clean(:waistcoat)] },
    Turn { ..turn, chalking: [:where_clean(:cap)] },
  ])
}

test "the ledger has each piece, and a perfect figure that cuts each cloth once" {
  var player = Player.with_bundle(1)
  expect player.press("opn7o110\r").contains("profit £160 ")
  _ = player.press("n")
  player.go_to(end: 1, pick: 1)
  expect player.press("47o158\r").contains("The cap is clean")
  ledger = player.press("nopnopn")
  rows = ledger.lines()
    .filter(line => line.contains("/"))
    .map(line => line.words().list().last_items(3).join(" "))
  expect rows == ["- £0 │", "£70 £160 │", "£15 £22 │", "- £0 │", "- £0 │"]
  expect has_row(ledger, "named worth paid piece profit") and has_row(ledger, "Your profit £182")
  expect has_row(ledger, "With a perfect eye and perfect nerve £309")
  expect has_row(ledger, "You have a good eye for cloth.")
  expect player.press("\r").contains("4 cap £15  5 waistcoat £30  6 skirt £50  7 jacket £70")
  expect player.state.seed == 2
}

test "the perfect figure counts pieces that the player never chalked" {
  (seed, best) = each((2, 369), (11, 396))
  var player = Player.with_bundle(u32(seed))
  expect has_row(player.press("opn".repeat(5)), "With a perfect eye and perfect nerve £{best}")
}

// Bundle 2's third cloth is sound, and so worth £200.
test "the ledger's remark tells breaking even from a pound gained or lost" {
  (third_deal, profit, remark) = each(
    ("op", "£0", "You go home with what you came with."),
    ("o199\r", "£1", "It covers the bus fare."),
    ("o200\r", "£0", "You go home with what you came with."),
    ("o201\r", "-£1", "The seller hopes that you'll call again soon."),
  )
  var player = Player.with_bundle(2)
  ledger = player.press("opnopn{third_deal}nopnopn")
  expect has_row(ledger, "Your profit {profit}") and has_row(ledger, remark)
}

test "at 80 by 24, the ledger has room for the longest name and a great loss" {
  var player = Player.with_bundle(2)
  ledger = player.press("7o999\rn".repeat(5))
  expect has_row(ledger, "heather and oatmeal striped hopsack 0/3 £105 £999 -£70 -£964")
  expect not ledger.contains("…")
}

test "bundle 0 follows bundle 4294967295" {
  var player = Player.with_bundle(4294967295)
  expect player.press("opn".repeat(5) + "\r?").starts_with("The Invisible Mend: bundle 0\n")
}

test "each cloth of a bundle starts afresh, and the ledger adds them up" {
  var player = Player.with_bundle(7), total = 0
  for number in 1..=5 {
    screen = player.press("")
    expect screen.contains("Cloth {number} of 5")
      and screen.contains("profit {pounds(total)}  3:00")
    expect screen.contains("from afar") and screen.contains("estimate £200")
    _ = player.wait(30s)
    total += player.state.lot.value() - 190

    // The first n comes before the deal, and does nothing.
    _ = player.press("n+L3o190\r")
    _ = player.wait(30s)
    _ = player.press("+n")
  }

  rows = player.press("").lines().map(line => Text(line))
  expect rows.count(row => row.contains("£190")) == 5
  expect rows.any(row => row.contains("Your profit") and row.contains(" {pounds(total)} "))
  _ = player.wait(1m)
  expect player.press("\r").contains("profit £0  3:00") and player.state.seed == 8
}
