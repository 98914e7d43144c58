import ./samples { Few, Levy, fixed_cost, percent_cost, small_costs }

test "costs are paid in order until the money runs out" {
  elm = [fixed_cost("Tax", 4200), percent_cost("Commission", 6), fixed_cost("Title", 1800)]
  expect pay(elm, 320_000) == Deductions { paid: [4200, 19_200, 1800], left: 294_800 }
  expect pay(elm, 5000) == Deductions { paid: [4200, 300, 500], left: 0 }
  expect pay(elm, 4300) == Deductions { paid: [4200, 100, 0], left: 0 }
}

test "each percentage is of the whole price, and is rounded by itself, halves up" {
  both = [percent_cost("Listing", 3), percent_cost("Selling", 3)]
  expect pay(both, 100_000.49) == Deductions { paid: [3000.01, 3000.01], left: 94_000.47 }
  expect pay(both, 100_000.50) == Deductions { paid: [3000.02, 3000.02], left: 94_000.46 }
  expect percent_cost("Half", 50).amount_at(0.01) == 0.01
  expect percent_cost("Sliver", 0.001).amount_at(499.99) == 0
}

test "costs whose total is too large to hold are still paid exactly" {
  most: Debt = Usd.units(Int.max_value())
  half: Amount = Usd.units(1 << 62)
  huge = [percent_cost("Half", 50), fixed_cost("All", most), fixed_cost("More", most)]
  expect pay(huge, most) == Deductions { paid: [half, most - half, 0], left: 0 }
}

// A slow model: each percentage is of the whole price, and is rounded by itself, halves up.
fn cents_left(costs: [Cost], price: Int) -> Int {
  var left = price
  for cost in costs {
    left -= match cost.charge {
      :fixed(amount) => amount.units
      :percent(rate) => {
        exact = price * rate.units
        exact / 100_000 + if exact % 100_000 >= 50_000 { 1 } else { 0 }
      }
    }
  }

  max(left, 0)
}

test "what's left, and the prices that leave a sum, match a model that tries every price" (
  levies: List<Levy>,
  cents: Few,
  is_doubled: Bool,
) {
  // Equal rates round up together, which is when a higher price leaves less.
  some_costs = if is_doubled { levies.first_items(2) + levies.first_items(2) } else { copy levies }
  all = small_costs(some_costs)
  left = List.filled_by(200, price => cents_left(all, price))
  for price, expected in left { expect pay(all, Usd.units(price)).left.units == expected }

  sum: Debt = Usd.units(cents)
  expect first_price_leaving(all, sum)?.units == left.find(cents).map(price => Int(price))
  expect price_always_leaving(all, sum)?.units
    == left.find_last_where(one => one < cents).map(price => price + 1)
}

test "the highest price isn't always the one that leaves most" {
  // The highest price ends in 7 cents, and all five round up at 5.
  tenths = List.filled_by(5, at => percent_cost("Fee{at}", 10))
  at_top = pay(tenths, money.most).left
  expect first_price_leaving(tenths, at_top + 0.02) == money.most - 0.03
  expect first_price_leaving(tenths, at_top + 0.03) is none
  expect price_always_leaving(tenths, at_top + 0.01) is none
  expect price_always_leaving(tenths, at_top) == money.most
}
