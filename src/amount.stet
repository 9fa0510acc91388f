// The amount that the player types for her offer.
import ./lot { Offer }

type Digit = Int where 0 <= it <= 9
type Pounds = Int where 0 <= it <= 999

pub type Amount {
  pub readonly pounds: Pounds = 0,  // This is 0 while there are none.
  pub readonly has_point: Bool = false,
  // It was left from an earlier visit to the offer, and the player hasn't begun to edit it.
  pub readonly is_carried_over: Bool = false,
}

pub fn Amount.new() -> Amount { Amount {} }

// What the field shows.
pub fn Amount.text(self) -> Text {
  // It reads as the pounds that would be offered, and as no number if there are none.
  claim result.trim_suffix(".").to_int() == if @pounds > 0 { some(Int(@pounds)) } else { none }
  claim result.ends_with(".") == @has_point

  digits: Text = if @pounds > 0 { "{@pounds}" } else { "" }
  if @has_point { digits + "." } else { digits }
}

// Returns none if there are no pounds.
pub fn Amount.offer(self) -> Offer? { Offer.of(@pounds) }

pub fn Amount.carry_over(edit self) { @is_carried_over = true }

pub fn Amount.type_digit(edit self, digit: Digit) {
  // Old digits never join a new one, and pence never join the pounds.
  claim not @is_carried_over
  claim if old @is_carried_over {
    @pounds == digit and not @has_point
  } else if old @has_point or old @pounds >= 100 {
    identical(self, old self)
  } else {
    @pounds == 10 * old @pounds + digit and not @has_point
  }

  if @is_carried_over { self = Amount() }
  if not @has_point and @pounds < 100 { @pounds = 10 * @pounds + digit }
}

pub fn Amount.type_point(edit self) {
  claim @has_point
    and not @is_carried_over
    and @pounds == if old @is_carried_over { 0 } else { old @pounds }

  if @is_carried_over { self = Amount() }
  @has_point = true
}

pub fn Amount.backspace(edit self) {
  claim not @has_point and not @is_carried_over
  claim @pounds == if old @has_point { old @pounds } else { old @pounds / 10 }

  @is_carried_over = false
  if @has_point { @has_point = false } else { @pounds /= 10 }
}
