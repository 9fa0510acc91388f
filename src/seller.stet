// The seller. She takes each cloth to be sound until she's shown otherwise.
import random { Rng }
import ./appraisal { Mark, is_named, sound_value, value, wrong_marks }
import ./flaw { Flaw }

// Each mark that's wrong puts her price up by this much.
pub const wrong_mark_penalty = 10

// The percentage of a cloth's worth that she'll settle for.
pub type Share = Int where 55 <= it <= 85

// The player can tell her mood, but not where her share lies within it.
pub table Mood | words: Str                   | least: Share | most: Share {
  keen         | "keen to be rid of this one" | 55           | 65
  patient      | "in no hurry to sell"        | 65           | 75
  fond         | "fond of this one"           | 75           | 85
}

pub data Seller { mood: Mood, share: Share } where mood.least <= share <= mood.most

pub fn Seller.choose(edit rng: Rng) -> Seller {
  mood = Mood.all[rng.below(Mood.all.size)]
  Seller { mood, share: rng.between(mood.least, mood.most) }
}

pub fn share_of(worth: Int, share: Share) -> Int { (worth * share).floor_div(100) }

pub fn Seller.lowest_price(self, flaws: [Flaw], marks: [Mark]) -> Int {
  // A player who names every flaw, and nothing else, can always buy at a profit.
  claim if flaws.all(flaw => is_named(flaw, marks)) and marks.all(mark => mark.is_right(flaws)) {
    value(flaws) <= 0 or result < value(flaws)
  }

  // No marks talk her down below her share of what the cloth is really worth.
  claim result >= share_of(value(flaws), @share)

  share_of(sound_value - conceded(flaws, marks), @share)
    + wrong_mark_penalty * wrong_marks(flaws, marks)
}

// What she admits that the flaws take off the cloth's worth. Each counts once, however often it's
// marked.
fn conceded(flaws: [Flaw], marks: [Mark]) -> Int {
  flaws.sum(flaw => if is_named(flaw, marks) { Int(flaw.kind().cost) } else { 0 })
}

// Her price doesn't rise when marks change, if no flaw is lost and no more of them are wrong.
pub proof fn better_marks_never_cost(seller: Seller, flaws: [Flaw], marks: [Mark], better: [Mark]) {
  require every flaw in flaws { is_named(flaw, better) or not is_named(flaw, marks) }
  require wrong_marks(flaws, better) <= wrong_marks(flaws, marks)
  claim seller.lowest_price(flaws, better) <= seller.lowest_price(flaws, marks)

  prove conceded(flaws, better) >= conceded(flaws, marks)
}
