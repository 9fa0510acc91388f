// The state of the interface, and what the player can do to it.
import random
import ./cloth { Cloth }
import ./grid { Spot, center }
import ./history
import ./tweeds { Pattern, Tweed }
import ./zoom { Zoom }

pub data App { tweed: Tweed, cloth: Frozen<Cloth>, cursor: Spot = center, zoom: Zoom = :afar }

pub fn App.new(seed: u32) -> App {
  var rng = random.new(seed)
  tweed = Tweed.choose(Pattern.all[rng.below(Pattern.all.size)], edit rng)
  App { tweed, cloth: Frozen.of(history.secondhand(tweed.draft(), 5, edit rng)) }
}

// Moves the cursor by a number of steps, whose length suits the zoom.
pub fn App.move_cursor(edit self, right: i8, down: i8) {
  @cursor = Spot.nearest(@cursor.pick + right * @zoom.step, @cursor.end + down * @zoom.step)
}
