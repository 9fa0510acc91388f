import ./grid { Spot }

test "a tweed is named for its colors and its pattern" {
  expect Tweed { pattern: :gun_club, colors: :coast }.title() == "navy and mist gun club check"
}

test "a gun club check puts its accent in every other dark stripe" {
  plan = Tweed { pattern: :gun_club, colors: :coast }.draft()
  expect [0, 4, 8, 12, 16].map(end => plan.crossing(Spot { pick: 0, end }).warp.dye)
    == [:navy, :mist, :gorse, :mist, :navy]
}

// So a longer float is always the sign of a flaw.
test "no thread of a sound tweed passes over or under three others" {
  plan = Tweed { pattern: each(Pattern.all), colors: :moorland }.draft()
  for pick in 0..20 {
    for end in 0..20 {
      top = plan.crossing(Spot { pick, end }).top
      expect [1, 2].any(step => plan.crossing(Spot { pick: pick + step, end }).top != top)
      expect [1, 2].any(step => plan.crossing(Spot { pick, end: end + step }).top != top)
    }
  }
}
