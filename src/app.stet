// The state of the interface, and what the player can do to it.
import ./amount { Amount }
import ./appraisal { Mark }
import ./bundle { times_filled }
import ./cause { Kind }
import ./grid { Spot, center }
import ./guide { Guide }
import ./lot { Lot, inspection_time }
import ./tailor { Order, Piece }
import ./tour { Tour }
import ./zoom { Zoom }

pub type Screen = guide | table | time_up | offer | ledger

pub type App {
  pub readonly seed: u32,
  pub readonly done: List<Lot> = [],
  pub readonly lot: Lot,  // This is the cloth on the table.
  pub readonly waiting: List<Lot>,
  pub readonly screen: Screen = :guide,
  pub is_leaving: Bool = false,  // The player is being asked whether she means to quit.
  pub guide: Guide = Guide(),
  pub cursor: Spot = center,
  pub zoom: Zoom = :afar,
  pub readonly tour: Tour = Tour(),
  pub amount: Amount = Amount(),
  // How long the program had run when `keep_time` was last called.
  pub readonly now: Duration = 0s,
}
  // No order pays twice, since a filled one is never chalked again.
  claim every order: Order { times_filled(@done + [@lot], order) <= 1 }
  claim if @lot.piece is some(piece) { times_filled(@done, piece.order) == 0 }
  claim every lot in @waiting { lot.piece is none }

  // Before the deal, the player's place on the tour is among her marks.
  claim if @lot.outcome is none { @tour.stops_behind <= @lot.marks.size }

pub fn App.new(seed: u32) -> App { App.with_lots(seed, bundle.deal(seed)) }

pub fn App.with_lots(seed: u32, take lots: List<Lot>) -> App {
  require not lots.is_empty() and lots.all(lot => lot.piece is none)

  var waiting = lots
  lot = waiting.remove(0)
  App { seed, lot, waiting }
}

// Only the first bundle starts at the guide.
pub fn App.begin_next_bundle(edit self) {
  self = App { ..App.new(@seed +% 1), screen: :table, guide: @guide, now: @now }
}

// After the last cloth, this opens the ledger.
pub fn App.next_cloth(edit self) {
  require not @lot.is_open()

  // No cloth is lost from the ledger, or counted twice.
  claim identical(@done + [@lot] + @waiting, old @done + [old @lot] + old @waiting)
  claim if (old @waiting).is_empty() {
    @screen is :ledger
  } else {
    @done.size == old @done.size + 1 and @tour.stops_behind == 0
  }

  if @waiting.is_empty() {
    @screen = :ledger
    return
  }

  @done.push(replace(edit @lot, @waiting.remove(0)))
  (@cursor, @zoom, @tour) = (center, :afar, Tour())
}

pub fn App.is_mid_bundle(self) -> Bool {
  @screen is not :ledger and (not @done.is_empty() or @lot.time_left < inspection_time)
}

pub fn App.lots_so_far(self) -> List<Lot> { @done + [@lot] }

// The clock runs only while the cloth is on the screen, at the table or in the guide.
pub fn App.is_clock_running(self) -> Bool {
  is_on_screen = @screen is :table or (@screen is :guide and @guide.is_cloth_held_up())
  is_on_screen and not @is_leaving and @lot.is_open()
}

// Pages 2 to 11 are the ones with a specimen.
spec fn App.is_cloth_in_view(self) -> Bool {
  not @is_leaving
    and (@screen is :table
      or (@screen is :guide and @guide.wants_cloth and 2 <= @guide.page.number + 1 <= 11))
}

// Telling the clock the same time again does nothing.
pub fn App.keep_time(edit self, now: Duration) {
  claim @now == now
  claim if (old self).is_cloth_in_view() and old @lot.outcome is none {
    @lot.time_left == max(old @lot.time_left - (now - old @now), 0s)
      and @screen == if @lot.time_left > 0s { old @screen } else { :time_up }
      and @lot.marks == old @lot.marks
      and @lot.outcome is none
  } else {
    identical(@lot, old @lot) and @screen == old @screen
  }

  // No cloth is left in view once its time is up, unless there's been a deal.
  claim if @is_cloth_in_view() { @lot.time_left > 0s or @lot.outcome is not none }

  // The clock leaves the player's place, her chalk and her guide alone.
  claim @cursor == old @cursor and @zoom == old @zoom and @lot.piece == old @lot.piece
  claim identical(@guide, old @guide)

  // Only the player opens the offer. If the clock did, a key that was meant for the cloth could
  // become part of the amount.
  claim (@screen is :offer) == (old @screen is :offer)

  passed = now - replace(edit @now, now)
  if not @is_clock_running() { return }
  @lot.spend(passed)
  if not @lot.can_inspect() { @screen = :time_up }
}

// Once the time is up, the cloth stays folded until the deal is over.
pub fn App.show_table(edit self) {
  claim (@screen is :table) == (@lot.time_left > 0s or @lot.outcome is not none)

  if @lot.can_inspect() or not @lot.is_open() { @screen = :table } else { @screen = :time_up }
}

// The guide opens at the page where it was left, but without the player's cloth.
pub fn App.open_guide(edit self) {
  @screen = :guide
  @guide.put_cloth_down()
}

// Moves the cursor by a number of steps, whose length suits the zoom.
pub fn App.move_cursor(edit self, right: i8, down: i8) {
  @cursor = Spot.nearest(@cursor.pick + right * @zoom.step, @cursor.end + down * @zoom.step)
}

pub fn App.mark(edit self, kind: Kind) {
  claim if (old @lot).can_inspect() {
    @tour.marks_ahead(@lot)
      == (old @tour).marks_left_ahead(old @lot, old @cursor) + [Mark { spot: @cursor, kind }]
  }

  @tour.drop_stops_near(@lot, @cursor)
  @lot.mark(Mark { spot: @cursor, kind })
}

pub fn App.erase(edit self) {
  // The marks that were ahead on the tour are still ahead, apart from any that are erased.
  claim if (old @lot).can_inspect() {
    @tour.marks_ahead(@lot) == (old @tour).marks_left_ahead(old @lot, old @cursor)
  }

  @tour.drop_stops_near(@lot, @cursor)
  @lot.erase(@cursor)
}

// This does nothing if the order has been filled.
pub fn App.chalk(edit self, order: Order) {
  claim if old @lot.outcome is none
      and old @lot.time_left > 0s
      and times_filled(@done, order) == 0 {
    @lot.piece == Piece(order, @cursor)
  } else {
    identical(@lot, old @lot)
  }

  if bundle.open_orders(@done).has(order) { @lot.chalk(Piece(order, @cursor)) }
}

pub fn App.rub_out(edit self) { @lot.chalk(none) }

pub fn App.visit_next(edit self) {
  claim (@cursor, @tour) == (old @tour).next(old @lot, old @cursor)
  claim identical(self, App { ..old self, cursor: @cursor, tour: @tour })

  (@cursor, @tour) = @tour.next(@lot, @cursor)
}

pub fn App.open_offer(edit self) {
  claim @amount.is_carried_over and @amount.pounds == old @amount.pounds
  claim @amount.has_point == old @amount.has_point

  @screen = :offer
  @amount.carry_over()
}

// This does nothing until some pounds have been typed.
pub fn App.make_offer(edit self) {
  // The pounds in the field are the ones that are paid, if any are.
  claim if old @lot.outcome is none
      and (old @amount).text().trim_suffix(".").to_int() is some(typed) {
    @amount.text() == ""
      and @tour.stops_behind == 0
      and if typed >= (old @lot).lowest_price() {
        @lot.outcome is some(:bought(paid)) and paid == typed
      } else {
        @lot.outcome is some(:refused(offered)) and offered == typed
      }
  } else {
    identical(@lot, old @lot)
  }

  offer = @amount.offer() else return
  @lot.make_offer(offer)
  @show_outcome()
}

pub fn App.pass(edit self) {
  claim if old @lot.outcome is none { @lot.outcome == :passed and @tour.stops_behind == 0 }

  @lot.pass()
  @show_outcome()
}

fn App.show_outcome(edit self) {
  (@screen, @zoom, @amount, @tour) = (:table, :afar, Amount(), Tour())
}
