test "a remainder that divides evenly gives each seller the same" {
  expect shares(11_200, 1) == [11_200] and shares(11_200, 4) == [2800, 2800, 2800, 2800]
  expect shares(30_000.94, 2) == [15_000.47, 15_000.47] and shares(0, 3) == [0, 0, 0]
}

// Rounded to the nearest cent, these would pay out $99.99, $200.01, $0.02, nothing and $30,000.96.
test "the odd cents go to the first sellers, so that none is lost or made up" {
  expect shares(100, 3) == [33.34, 33.33, 33.33] and shares(200, 3) == [66.67, 66.67, 66.66]
  expect shares(0.01, 2) == [0.01, 0] and shares(0.01, 4) == [0.01, 0, 0, 0]
  expect shares(30_000.94, 4) == [7500.24, 7500.24, 7500.23, 7500.23]
}

test "the largest amount can be shared" {
  expect shares(money.most, each(1, 2, 3, 4)).sum() == money.most
}

test "the shares are what dealing the cents out one at a time would give" (
  cents: u8,
  count: SellerCount,
) {
  var dealt = List<Amount>.filled(count, 0)
  for turn in 0..Int(cents) { dealt[turn % count] += 0.01 }
  expect shares(Usd.units(cents), count) == dealt
}
