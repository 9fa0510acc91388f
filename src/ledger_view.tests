// Plays whole bundles, keeps books from the rules alone, and compares them with the screens.
import ./appraisal { Mark }
import ./cause { Kind }
import ./cutter { Garment, Survey }
import ./flaw { Flaw }
import ./grid { Spot }
import ./player { Player, prose }

type Digit = Int where 0 <= it <= 9
type Miss = Int where -7 <= it <= 7

// A mark near the middle of one of the flaws. With no kind, it has that flaw's.
data Aim { flaw: u8, right: Miss, down: Miss, kind: Kind? }

type Typing =
  | digit(Digit)
  | point
  | comma
  | backspace
  | look_again
  | look_until_time_is_up
  | ask_to_quit
  | stray_key

type Ending = offer_as_typed | offer_near_her_price(Miss) | pass

type Chalking = at(Garment, Spot) | where_clean(Garment) | rub_out

data Turn {
  aims: List<Aim>,
  chalking: List<Chalking>,
  runs_out_of_time: Bool,
  typing: List<Typing>,
  ending: Ending,
} where aims.size <= 5 and chalking.size <= 3 and typing.size <= 6

table cost(kind: Kind) -> Int {
  :loom_fault => 25
  :wear       => 35
  :mend       => 10
}

fn money(amount: Int) -> Text { "{if amount < 0 { "-" } else { "" }}£{amount.abs()}" }

fn is_near(spot: Spot, first: Spot, last: Spot, threads: Int) -> Bool {
  first.pick - threads <= spot.pick <= last.pick + threads
    and first.end - threads <= spot.end <= last.end + threads
}

fn names(mark: Mark, flaw: Flaw) -> Bool {
  mark.kind == flaw.kind() and is_near(mark.spot, flaw.area().first, flaw.area().last, 5)
}

fn worth_with(flaws: [Flaw]) -> Int { 200 - flaws.sum(flaw => cost(flaw.kind())) }

// Returns the marks that should then be on the cloth.
fn make_marks(edit player: Player, flaws: [Flaw], aims: [Aim]) -> List<Mark> {
  var marks = List<Mark>()
  for aim in aims {
    flaw = flaws.get(aim.flaw % max(flaws.size, 1)) else Flaw.mispick(100, 0)
    middle = flaw.area().middle()
    spot = Spot.nearest(middle.pick + aim.right, middle.end + aim.down)
    kind = aim.kind else flaw.kind()
    marks.retain(mark => not is_near(mark.spot, spot, spot, 3))
    marks.push(Mark { spot, kind })
    player.state.cursor = spot
    expect player.press("{Int(kind) + 1}")
      .contains("estimate {money(200 - marks.sum(mark => cost(mark.kind)))}")
  }

  marks
}

// Returns the piece that should then be on the cloth, and whether it's clean.
fn chalk_out(
  edit player: Player,
  survey: Survey,
  open: [Garment],
  steps: [Chalking],
) -> (Garment, Bool)? {
  var piece: (Garment, Bool)? = none
  for step in steps {
    (garment, cursor) = match step {
      :at(garment, spot) => (garment, spot)
      :where_clean(garment) => (garment, survey.clean_spot(garment) else player.state.cursor)
      :rub_out => {
        _ = player.press("0")
        piece = none
        continue
      }
    }

    player.state.cursor = cursor
    _ = player.press(garment.key)
    if open.has(garment) { piece = (garment, survey.is_clean(garment, cursor)) }
  }

  screen = player.press("")
  for garment in Garment.all {
    entry = "{garment.key} {garment.name} £{garment.fee}"
    expect screen.contains(entry) == open.has(garment)
    expect screen.contains("{entry} (chalked)")
      == (piece is some((chalked, _)) and chalked == garment)
  }

  piece
}

// Returns the whole pounds that the screen then shows, or 0 if it shows none.
fn type_amount(edit player: Player, typing: [Typing]) -> Int {
  var field = "", has_come_back = false
  for step in typing {
    screen = match step {
      :digit(_) | :point | :comma => {
        if has_come_back { (field, has_come_back) = ("", false) }
        key: Text = match step {
          :digit(digit) => "{digit}"
          :comma => ","
          else => "."
        }

        if not field.has('.') {
          field = if step is :digit(_) { (field + key).first_bytes(3) } else { field + "." }
        }

        if field == "0" { field = "" }
        player.press(key)
      }
      :backspace => {
        has_come_back = false
        _ = field.pop()
        player.press("\x7f")
      }
      :look_again | :look_until_time_is_up => {
        // Once the time is up, Esc doesn't leave the offer.
        if not player.press("\x1b").contains("You offer") { has_come_back = true }
        if step is :look_until_time_is_up { _ = player.wait(3m) }
        player.press("o")
      }
      :ask_to_quit => player.press(if player.state.is_mid_bundle() { "qn" } else { "" })
      :stray_key => player.press("o-x\t")
    }

    expect screen.contains("You offer £{field}_")
  }

  field.trim_suffix(".").to_int() else 0
}

// Returns the offer that was made, if any, and the screen's answer.
fn haggle(edit player: Player, turn: Turn, lowest: Int) -> (Int?, Text) {
  if turn.runs_out_of_time { expect player.wait(3m).contains("Time's up") }
  expect player.press("o").contains("You offer £_")
  var amount = type_amount(edit player, turn.typing)
  if turn.ending is :offer_near_her_price(miss) {
    amount = lowest + miss
    expect player.press("\x7f\x7f\x7f\x7f{amount}").contains("You offer £{amount}_")
  }

  if turn.ending is :pass { return (none, player.press("p")) }
  if amount == 0 { (none, player.press("\rp")) } else { (amount, player.press("\r")) }
}

fn has_row(screen: Str, words: Str) -> Bool {
  screen.lines().any(line => line.words().list().join(" ") == "│ {words} │")
}

fn check_books(seed: u32, turns: [Turn; 5]) {
  var player = Player.with_bundle(seed, (80, 22)), rows = List<Text>(), total = 0, best = 0
  var open: List<Garment> = copy Garment.all[..], surveys = List<Survey>()
  for turn in turns {
    lot = copy player.state.lot
    flaws = lot.cloth.flaws
    survey = Survey(lot.cloth.value)
    piece = chalk_out(edit player, survey, open, turn.chalking)
    surveys.push(survey)
    marks = make_marks(edit player, flaws, turn.aims)
    named = flaws.filter(flaw => marks.any(mark => names(mark, flaw)))
    wrong = marks.count(mark => not flaws.any(flaw => names(mark, flaw)))
    (worth, lowest) = (worth_with(flaws), worth_with(named) * lot.seller.share / 100 + 10 * wrong)
    (offer, screen) = haggle(edit player, turn, lowest)
    var paid = "-"
    var profit = 0
    var verdict = "You pass. It's worth £{worth}, and she'd have taken £{lowest}."
    if offer is some(amount) and amount >= lowest {
      (paid, profit) = ("£{amount}", worth - amount)
      result = if profit < 0 { "lose £{-profit}" } else { "make £{profit}" }
      verdict =
        "Yours for {paid} (she'd have taken £{lowest}). It's worth £{worth}, so you {result}."
    } else if offer is some(amount) {
      verdict = "She refuses £{amount}, but would have taken £{lowest}. It's worth £{worth}."
    }

    var fee = "-"
    if piece is some((garment, is_clean)) {
      if paid == "-" {
        expect screen.contains(
          "The {garment.name} would have been {if is_clean { "clean." } else { "spoiled by" }}"
        )
      } else if is_clean {
        expect screen.contains("The {garment.name} is clean: £{garment.fee} more.")
        (fee, profit) = (money(garment.fee), profit + garment.fee)
        open.retain(other => other != garment)
      } else {
        expect screen.contains("The {garment.name} is spoiled by")
          and screen.contains(": £{garment.fee} less.")
        (fee, profit) = (money(-garment.fee), profit - garment.fee)
      }
    } else {
      expect not Garment.all.any(garment => screen.contains("The {garment.name}"))
    }

    total += profit
    best += worth - worth * lot.seller.share / 100
    rows.push("{lot.tweed.title()} {named.size}/{flaws.size} £{worth} {paid} {fee} {money(profit)}")
    expect screen.contains(verdict) and screen.contains("profit {money(total)} ")

    // A second offer isn't heard.
    expect player.press("o999\r").contains(verdict)
    _ = player.press("n")
  }

  best += cutter.fees(cutter.best_plan(surveys))
  ledger = player.press("")
  expect rows.filter(row => not has_row(ledger, row)) == []
  expect ledger.lines().count(line => line.contains("£")) == 5 + 2
  expect has_row(ledger, "Your profit {money(total)}")
  expect has_row(ledger, "With a perfect eye and perfect nerve £{best}") and total <= best
}

test "what's typed is what's paid, and the ledger adds up" (seed: u32, turns: [Turn; 5]) {
  set_time_limit(120s)
  check_books(seed, turns)
}

// Each burst is some digits and then another key, so that the field is often full.
test "whatever is typed, and however often she comes back, the offer is the pounds in the field" (
  bursts: [([Digit; 4], u8, Typing); 6],
) {
  set_time_limit(120s)
  var player = Player(), typing = List<Typing>()
  for (digits, count, last) in bursts {
    for digit in digits[..count % 5] { typing.push(:digit(digit)) }
    typing.push(last)
  }

  _ = player.wait(1s)
  _ = player.press("o")
  amount = type_amount(edit player, typing)
  screen = player.press("\r")
  if amount == 0 {
    expect player.state.lot.is_open() and screen.contains("You offer")
  } else {
    expect screen.contains(if amount < 120 { "refuses £{amount}," } else { "Yours for £{amount} " })
  }
}

test "the ledger adds up a gain, a loss, a refusal, a pass and an empty offer" {
  aims = List.filled_by(5, flaw => Aim { flaw: u8(flaw), right: 0, down: 0, kind: none })
  turn = Turn {
    aims,
    chalking: [],
    runs_out_of_time: each(false, true),
    typing: [],
    ending: :offer_as_typed,
  }

  check_books(8, [
    Turn { ..turn, ending: :offer_near_her_price(0) },
    Turn { ..turn, typing: [:digit(1), :look_again, :digit(9), :digit(0), :digit(9), :digit(1)] },
    Turn { ..turn, ending: :offer_near_her_price(-1) },
    Turn { ..turn, typing: [:digit(9), :digit(9), :digit(9)], ending: :pass },
    turn,
  ])
}

test "the ledger adds up clean, spoiled and uncut pieces, and a second try at a filled order" {
  turn = Turn {
    aims: [],
    chalking: [],
    runs_out_of_time: false,
    typing: [],
    ending: :offer_near_her_price(0),
  }

  check_books(2, [
    Turn { ..turn, chalking: [:at(:waistcoat, Spot { pick: 144, end: 68 })] },
    Turn { ..turn, chalking: [:where_clean(:cap)], ending: :offer_near_her_price(-1) },
    Turn { ..turn, chalking: [:where_clean(:cap), :rub_out, :where_clean(:waistcoat)] },
    Turn { ..turn, chalking: [:where_clean(:cap), :where_clean(:waistcoat)] },
    Turn { ..turn, chalking: [:where_clean(:cap)] },
  ])
}

test "the ledger has each piece, and a perfect figure that cuts each cloth once" {
  var player = Player.with_bundle(1)
  expect player.press("opn7o110\r").contains("profit £160 ")
  _ = player.press("n")
  player.go_to(end: 1, pick: 1)
  expect player.press("47o158\r").contains("The cap is clean")
  ledger = player.press("nopnopn")
  rows = ledger.lines()
    .filter(line => line.contains("/"))
    .map(line => line.words().list().last_items(3).join(" "))
  expect rows == ["- £0 │", "£70 £160 │", "£15 £22 │", "- £0 │", "- £0 │"]
  expect has_row(ledger, "named worth paid piece profit") and has_row(ledger, "Your profit £182")
  expect has_row(ledger, "With a perfect eye and perfect nerve £309")
  expect has_row(ledger, "You have a good eye for cloth.")
  expect player.press("\r").contains("4 cap £15  5 waistcoat £30  6 skirt £50  7 jacket £70")
  expect player.state.seed == 2
}

test "the perfect figure counts pieces that the player never chalked" {
  (seed, best) = each((2, 369), (11, 396))
  var player = Player.with_bundle(u32(seed))
  expect has_row(player.press("opn".repeat(5)), "With a perfect eye and perfect nerve £{best}")
}

// Bundle 2's third cloth is sound, and so worth £200.
test "the ledger's remark tells breaking even from a pound gained or lost" {
  (third_deal, profit, remark) = each(
    ("op", "£0", "You go home with what you came with."),
    ("o199\r", "£1", "It covers the bus fare."),
    ("o200\r", "£0", "You go home with what you came with."),
    ("o201\r", "-£1", "The seller hopes that you'll call again soon."),
  )
  var player = Player.with_bundle(2)
  ledger = player.press("opnopn{third_deal}nopnopn")
  expect has_row(ledger, "Your profit {profit}") and has_row(ledger, remark)
}

test "at 80 by 24, the ledger has room for the longest name and a great loss" {
  var player = Player.with_bundle(2)
  ledger = player.press("7o999\rn".repeat(5))
  expect has_row(ledger, "heather and oatmeal striped hopsack 0/3 £105 £999 -£70 -£964")
  expect not ledger.contains("…")
}

// The marks are all right. The range has to hold, unless the screen's own terms let it off.
fn check_advice(screen: Str, flaws: [Flaw], marks: [Mark], lowest: Int) {
  (terms, some(range)) =
    screen.cut_text(", her lowest price is between £") else panic("it suggests no price")
  [least, most] = range.cut('.').0.split_text(" and £").filter_map(price => price.to_int())
    else panic("the range isn't two prices")
  asks_for_one_each = terms.ends_with("If each mark names one flaw, and no flaw is marked twice")
  is_one_each = marks.all(mark => flaws.count(flaw => names(mark, flaw)) == 1)
    and flaws.all(flaw => marks.count(mark => names(mark, flaw)) <= 1)
  if is_one_each or not asks_for_one_each { expect least <= lowest <= most }
}

type Near = Int where -5 <= it <= 5

test "her price is in the range that's shown, on the terms that are shown" (
  seed: u32,
  hits: [(u8, Near, Near); 5],
) {
  set_time_limit(120s)
  var player = Player.with_bundle(seed)
  flaws = copy player.state.lot.cloth.flaws
  for (which, right, down) in hits {
    flaw = flaws[which % flaws.size]
    middle = flaw.area().middle()
    player.state.cursor = Spot.nearest(middle.pick + right, middle.end + down)
    screen = prose(player.press("{Int(flaw.kind()) + 1}o"))
    check_advice(screen, flaws, player.state.lot.marks, player.state.lot.lowest_price())
    _ = player.press("\x1b")
  }
}

test "Tab comes to every flaw and every wrong mark, and tells the truth about each" (
  seed: u32,
  aims: [Aim; 5],
) {
  set_time_limit(120s)
  var player = Player.with_bundle(seed, (80, 10))
  flaws = copy player.state.lot.cloth.flaws
  marks = make_marks(edit player, flaws, aims)
  wrong = marks.filter(mark => not flaws.any(flaw => names(mark, flaw))).map(mark => mark.spot)
  var unseen = flaws.map(flaw => flaw.area().middle()) + wrong
  _ = player.press("op")
  for _ in 0..flaws.size + wrong.size {
    screen = player.press("\t")
    here = player.state.cursor
    unseen.retain(spot => spot != here)

    blames_a_mark =
      screen.contains("You marked sound cloth.") or screen.contains("this mark is wrong.")
    expect if wrong.has(here) {
      blames_a_mark or screen.contains("misnamed")
    } else {
      not blames_a_mark
    }

    if flaws.first_where(flaw => flaw.area().middle() == here) is some(flaw) {
      expect screen.contains("this {flaw.cause().title} (")
      expect screen.contains("You named this") == marks.any(mark => names(mark, flaw))
    }
  }

  expect unseen == []
}

test "bundle 0 follows bundle 4294967295" {
  var player = Player.with_bundle(4294967295)
  expect player.press("opn".repeat(5) + "\r?").starts_with("The Invisible Mend: bundle 0\n")
}
