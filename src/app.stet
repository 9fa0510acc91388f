// The state of the interface, and what the player can do to it.
import ./fabric { Fabric }
import ./grid { Spot, center }
import ./tweeds { Tweed }
import ./zoom { Zoom }

pub data App { tweed: Tweed, fabric: Frozen<Fabric>, cursor: Spot = center, zoom: Zoom = :afar }

pub fn App.new(tweed: Tweed) -> App {
  plan = tweed.draft()
  App { tweed, fabric: Frozen.of(Fabric.weave(spot => plan.crossing(spot))) }
}

// Moves the cursor by a number of steps, whose length suits the zoom.
pub fn App.move_cursor(edit self, right: i8, down: i8) {
  @cursor = Spot.nearest(@cursor.pick + right * @zoom.step, @cursor.end + down * @zoom.step)
}
