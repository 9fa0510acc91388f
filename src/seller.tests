import ./samples { keen_seller, mark }

const flaws: List<Flaw> = [:misthreading(40, 2), :mispick(10, 0)]

test "her price comes down for each flaw that's named, once" {
  expect keen_seller.lowest_price(flaws, []) == 120
  expect keen_seller.lowest_price(flaws, [mark(100, 40, :loom_fault)]) == 105
  expect keen_seller.lowest_price(flaws, [mark(100, 40, :loom_fault), mark(200, 40, :loom_fault)])
    == 105
  expect keen_seller.lowest_price(flaws, [mark(100, 40, :loom_fault), mark(10, 90, :loom_fault)])
    == 90
}

test "a mark of the wrong kind, or on sound cloth, puts her price up" {
  expect keen_seller.lowest_price(flaws, [mark(100, 40, :wear)]) == 130
  expect keen_seller.lowest_price(flaws, [mark(100, 90, :loom_fault), mark(200, 90, :mend)]) == 140
}

test "marking a loom fault as all three kinds is worse than leaving it alone" {
  hedged = [mark(50, 40, :loom_fault), mark(100, 40, :wear), mark(150, 40, :mend)]
  expect keen_seller.lowest_price(flaws, hedged) > keen_seller.lowest_price(flaws, [])
}
