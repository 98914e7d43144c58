test "the first range has round steps, and the expected price in its middle" {
  expect PriceRange.around(280_000).prices(5) == [240_000, 260_000, 280_000, 300_000, 320_000]
  expect PriceRange.around(512_345.67) == PriceRange { low: 412_345.67, high: 612_345.67 }
}

test "a range stops at zero and at the largest price" {
  expect PriceRange.around(0).prices(5) == [0, 0.01, 0.02]
  expect PriceRange { low: 5, high: 105 }.slid(:lower) == PriceRange { low: 0, high: 100 }
  expect PriceRange.around(most).slid(:higher).high == most
}

test "the prices rise from one end to the other" (range: PriceRange) {
  prices = range.prices(each(2, 3, 5, 9))
  expect prices.is_sorted() and prices.first() == range.low and prices.last() == range.high
}

test "sliding keeps the width" (range: PriceRange, direction: Direction) {
  slid = range.slid(direction)
  expect slid.high - slid.low == range.high - range.low
}
