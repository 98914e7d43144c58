import ./samples { fixed_cost, percent_cost }

test "costs are paid in order until the money runs out" {
  elm = [fixed_cost("Tax", 4200), percent_cost("Commission", 6), fixed_cost("Title", 1800)]
  expect pay(elm, 320_000) == Deductions { paid: [4200, 19_200, 1800], left: 294_800 }
  expect pay(elm, 5000) == Deductions { paid: [4200, 300, 500], left: 0 }
  expect pay(elm, 4300) == Deductions { paid: [4200, 100, 0], left: 0 }
}

test "each percentage is of the whole price, and is rounded by itself, halves up" {
  both = [percent_cost("Listing", 3), percent_cost("Selling", 3)]
  expect pay(both, 100_000.49) == Deductions { paid: [3000.01, 3000.01], left: 94_000.47 }
  expect pay(both, 100_000.50) == Deductions { paid: [3000.02, 3000.02], left: 94_000.46 }
  expect percent_cost("Half", 50).amount_at(0.01) == 0.01
  expect percent_cost("Sliver", 0.001).amount_at(499.99) == 0
}

test "costs whose total is too large to hold are still paid exactly" {
  most: Debt = Usd.units(Int.max_value())
  half: Amount = Usd.units(1 << 62)
  huge = [percent_cost("Half", 50), fixed_cost("All", most), fixed_cost("More", most)]
  expect pay(huge, most) == Deductions { paid: [half, most - half, 0], left: 0 }
}
