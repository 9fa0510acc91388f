// Plays the game with no terminal. The tests of several screens use this.
import colors { ColorSupport }
import extra/term_ui as ui
import extra/tui
import ./app { App }
import ./flaw { Flaw }
import ./grid { Spot }
import ./keyboard { escape }
import ./samples { herringbone_lot }
import ./view

pub data Player { state: App, session: ui.Session, palette: ColorSupport = :true_color }

// As the game starts, with the guide open.
pub fn Player.at_start(seed: u32) -> Player {
  Player { state: App.new(seed), session: ui.Session.new((80, 24)) }
}

// At the table with one cloth. The seller wants £120 for it if she takes it to be sound.
pub fn Player.new(flaws: [Flaw] = [], size: (Int, Int) = (80, 24)) -> Player {
  at_the_table(App.with_lots(0, [herringbone_lot(flaws)]), size)
}

pub fn Player.with_bundle(seed: u32, size: (Int, Int) = (80, 24)) -> Player {
  at_the_table(App.new(seed), size)
}

fn at_the_table(take state: App, size: (Int, Int)) -> Player {
  state.show_table()
  Player { state, session: ui.Session.new(size) }
}

pub fn Player.frame(edit self) -> tui.Frame {
  @session.render((edit provider) => with ui.View = edit provider {
    view.show(edit @state, @palette)
  })
}

// Types the keys, and returns the text that's then on the screen.
pub fn Player.press(edit self, keys: Str) -> Text {
  @session.send_keys(keys, uses_alt: false)
  @frame().text()
}

// Ends and picks are numbered from 1 here, and the end comes first, as on the screen.
pub fn spot_at(end: Int, pick: Int) -> Spot {
  Spot.at(pick - 1, end - 1) else panic("that's off the cloth")
}

pub fn Player.go_to(edit self, end: Int, pick: Int) { @state.cursor = spot_at(end, pick) }

pub fn Player.wait(edit self, time: Duration) -> Text {
  @session.advance(time)
  @frame().text()
}

// The screen's words on one line, without the sides of a card.
pub fn prose(screen: Str) -> Text { screen.words().filter(word => word != "│").join(" ") }

pub type Key =
  | left
  | far_right
  | up
  | closer
  | farther
  | loom
  | wear
  | mend
  | erase
  | cap
  | jacket
  | rub_out
  | tab
  | offer
  | digit
  | enter
  | pass
  | next
  | guide
  | compare
  | back
  | quit
  | wait_a_minute

pub type Keys = List<Key> where it.size <= 30

table bytes_of(key: Key) -> Str {
  :left          => "h"
  :far_right     => "L"
  :up            => "K"
  :closer        => "+"
  :farther       => "-"
  :loom          => "1"
  :wear          => "2"
  :mend          => "3"
  :erase         => "x"
  :cap           => "4"
  :jacket        => "7"
  :rub_out       => "0"
  :tab           => "\t"
  :offer         => "o"
  :digit         => "9"
  :enter         => "\r"
  :pass          => "p"
  :next          => "n"
  :guide         => "?"
  :compare       => "c"
  :back          => escape
  :quit          => "q"
  :wait_a_minute => ""
}

pub fn Player.take_step(edit self, key: Key) -> Text {
  if key is :wait_a_minute { @wait(1m) } else { @press(bytes_of(key)) }
}
