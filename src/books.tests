// The rules of marks and money, worked out again from their wording. The tests of several screens
// compare the game with these books, so they share none of its code for appraisal.
import ./appraisal { Mark }
import ./cause { Kind }
import ./flaw { Flaw }
import ./grid { Spot }
import ./player { Player }

table cost(kind: Kind) -> Int {
  :loom_fault => 25
  :wear       => 35
  :mend       => 10
}

pub fn money(amount: Int) -> Text { "{if amount < 0 { "-" } else { "" }}£{amount.abs()}" }

fn is_near(spot: Spot, first: Spot, last: Spot, threads: Int) -> Bool {
  first.pick - threads <= spot.pick <= last.pick + threads
    and first.end - threads <= spot.end <= last.end + threads
}

pub fn names(mark: Mark, flaw: Flaw) -> Bool {
  mark.kind == flaw.kind() and is_near(mark.spot, flaw.area().first, flaw.area().last, 5)
}

pub fn worth_with(flaws: [Flaw]) -> Int { 200 - flaws.sum(flaw => cost(flaw.kind())) }

pub type Miss = Int where -7 <= it <= 7

// A mark near the middle of one of the flaws. With no kind, it has that flaw's.
pub data Aim { flaw: u8, right: Miss, down: Miss, kind: Kind? }

// Returns the marks that should then be on the cloth.
pub fn make_marks(edit player: Player, flaws: [Flaw], aims: [Aim]) -> List<Mark> {
  var marks = List<Mark>()
  for aim in aims {
    flaw = flaws.get(aim.flaw % max(flaws.size, 1)) else Flaw.mispick(100, 0)
    middle = flaw.area().middle()
    spot = Spot.nearest(middle.pick + aim.right, middle.end + aim.down)
    kind = aim.kind else flaw.kind()
    marks.retain(mark => not is_near(mark.spot, spot, spot, 3))
    marks.push(Mark { spot, kind })
    player.state.cursor = spot
    expect player.press("{Int(kind) + 1}")
      .contains("estimate {money(200 - marks.sum(mark => cost(mark.kind)))}")
  }

  marks
}
