// The pocket guide: how to play, a specimen of each thing that the player may find, and the orders.
import ./cause { Cause }
import ./cloth { Cloth }
import ./fabric { Fabric }
import ./flaw { Flaw }
import ./grid { Area, Spot }
import ./tailor { Piece }
import ./tweeds { Tweed }

pub type Topic = introduction | flaw(Cause) | slub | orders

pub const topics: List<Topic> =
  [Topic.introduction] + Cause.all.map(cause => Topic.flaw(cause)) + [Topic.slub, Topic.orders]

// This grain happens to put a slub in the weft near the middle.
const specimen_tweed = Tweed { pattern: :herringbone, colors: :moorland, grain: 2 }

// Specimens are centered here, where the twill runs one way for a while.
const middle = Spot { pick: 100, end: 67 }

pub type Guide {
  pub readonly page: Page = Page(0),
  // The player has asked for her cloth. That lasts over the pages that can't show it.
  pub readonly wants_cloth: Bool = false,
}

pub fn Guide.new() -> Guide { Guide {} }

// Whether the open guide shows the player's cloth beside the specimen.
pub fn Guide.is_cloth_held_up(self) -> Bool { @wants_cloth and @page.can_compare() }

// Holds the cloth up, or puts it down again. This does nothing on a page that can't show it.
pub fn Guide.toggle_cloth(edit self) {
  if @page.can_compare() { @wants_cloth = not @wants_cloth }
}

pub fn Guide.put_cloth_down(edit self) { @wants_cloth = false }

// The last page is followed by the first.
pub fn Guide.turn(edit self, pages: i8) {
  @page = Page((@page.number + pages).floor_mod(topics.size))
}

// A page's specimen is woven and aged like any other cloth, so the guide can't mislead.
pub data Page { number: Size, specimen: Frozen<Fabric>, focus: Spot } where number < topics.size

pub fn Page.new(number: Size) -> Page {
  require number < topics.size

  var cloth = Cloth(specimen_tweed.draft())
  topic = topics[number]
  if topic is :flaw(cause) and not cloth.suffer(example(cause)) { panic("a specimen doesn't show") }
  focus = if topic is :slub { find_slub(cloth.fabric) } else { middle }
  Page { number, specimen: Frozen.of(cloth.fabric), focus }
}

pub fn Page.topic(self) -> Topic { topics[@number] }

// Whether the player can hold her own cloth up beside this page's specimen.
pub fn Page.can_compare(self) -> Bool { @topic() is :flaw(_) | :slub }

// The page on orders shows a corner of a chalked piece.
pub fn Page.piece(self) -> Piece? {
  if @topic() is :orders { Piece(:cap, @focus) } else { none }
}

fn example(cause: Cause) -> Flaw {
  match cause {
    :misthreading => :misthreading(middle.end, 0)
    :stray_end => :stray_end(middle.end, :rust)
    :mispick => :mispick(middle.pick, 1)
    :threadbare => :threadbare(around(middle, 6, 6))
    :moth_hole => :moth_hole(around(middle, 3, 3))
    :snag => :snag(around(middle, 4, 0))
    :darn => :darn(around(middle, 4, 4))
    :inset => :inset(around(middle, 4, 4))
    :reweave => :reweave(around(middle, 4, 4))
  }
}

fn around(spot: Spot, picks: u8, ends: u8) -> Area {
  Area {
    first: Spot.nearest(spot.pick - picks, spot.end - ends),
    last: Spot.nearest(spot.pick + picks, spot.end + ends),
  }
}

fn find_slub(fabric: Fabric) -> Spot {
  inland = around(middle, 80, 50)
  start = inland.find(spot => fabric.at(spot).weft.condition is :slub)
    else panic("the specimen has no slub")
  Spot.nearest(start.pick, start.end + 3)
}

test "each page's specimen shows what the page is about" {
  page = Page(each(0..topics.size))
  match page.topic() {
    :introduction => expect page.number == 0
    :flaw(cause) => expect example(cause).cause() == cause and example(cause).covers(page.focus)
    :slub => expect page.specimen.at(page.focus).weft.condition is :slub
    :orders => expect page.piece()?.corner == page.focus
  }
}
