// Places on a length of cloth.
//
// The cloth lies unrolled from left to right. Its warp threads, or *ends*, run that way, and are
// counted from the top. Its weft threads, or *picks*, cross them, and are counted from the left.

import ./yarn { Side }

pub const pick_count = 288
pub const end_count = 144

pub type Pick = Int where 0 <= it < pick_count
pub type End = Int where 0 <= it < end_count

// Where one pick crosses one end.
pub data Spot { pick: Pick, end: End }

pub const center = Spot { pick: pick_count / 2, end: end_count / 2 }

// Returns none for a place that's off the cloth.
pub fn Spot.at(pick: Int, end: Int) -> Spot? {
  Spot { pick: try Pick.of(pick), end: try End.of(end) }
}

// The spot on the cloth that's nearest to a place which may be off it.
pub fn Spot.nearest(pick: Int, end: Int) -> Spot {
  Spot { pick: pick.clamp(0, pick_count - 1), end: end.clamp(0, end_count - 1) }
}

// The spot that's this many crossings further along the warp or the weft thread through this one.
pub fn Spot.along(self, side: Side, steps: i8) -> Spot? {
  if side is :warp { Spot.at(@pick + steps, @end) } else { Spot.at(@pick, @end + steps) }
}

// How many threads apart two spots are, along the cloth or across it, whichever is more.
pub fn Spot.distance(self, other: Spot) -> Int {
  max((@pick - other.pick).abs(), (@end - other.end).abs())
}

// A rectangle of crossings, from its top left corner to its bottom right one, including both.
pub data Area { first: Spot, last: Spot } where first.pick <= last.pick and first.end <= last.end

pub fn Area.has(self, spot: Spot) -> Bool {
  @first.pick <= spot.pick <= @last.pick and @first.end <= spot.end <= @last.end
}

pub fn Area.width(self) -> Int { @last.pick - @first.pick + 1 }

pub fn Area.height(self) -> Int { @last.end - @first.end + 1 }

pub fn Area.middle(self) -> Spot {
  Spot { pick: (@first.pick + @last.pick) / 2, end: (@first.end + @last.end) / 2 }
}

// The crossings that are in both areas, if there are any.
pub fn Area.overlap(self, other: Area) -> Area? {
  first = Spot { pick: max(@first.pick, other.first.pick), end: max(@first.end, other.first.end) }
  last = Spot { pick: min(@last.pick, other.last.pick), end: min(@last.end, other.last.end) }
  if first.pick <= last.pick and first.end <= last.end { Area { first, last } } else { none }
}

// How many threads outside the area a spot is.
pub fn Area.distance(self, spot: Spot) -> Int {
  spot.distance(Spot {
    pick: spot.pick.clamp(@first.pick, @last.pick),
    end: spot.end.clamp(@first.end, @last.end),
  })
}

// Returns the first spot in the area that passes the test.
pub fn Area.find(self, is_wanted: fn(Spot) -> Bool) -> Spot? {
  for end in @first.end..=@last.end {
    for pick in @first.pick..=@last.pick {
      spot = Spot { pick, end }
      if is_wanted(spot) { return spot }
    }
  }

  none
}

expect Spot.at(287, 143) == Spot { pick: 287, end: 143 }
expect Spot.at(288, 0) is none and Spot.at(0, -1) is none
