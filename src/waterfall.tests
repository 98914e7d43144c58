import ./samples { liens_of }

test "money pours down the list until it runs out" {
  liens = liens_of([100, 50, 80])
  expect pay_by_record(liens, 0) == Payouts { creditors: [0, 0, 0], seller: 0 }
  expect pay_by_record(liens, 100.01) == Payouts { creditors: [100, 0.01, 0], seller: 0 }
  expect pay_by_record(liens, 230) == Payouts { creditors: [100, 50, 80], seller: 0 }
  expect pay_by_record(liens, 230.01) == Payouts { creditors: [100, 50, 80], seller: 0.01 }
}

test "with no claims, the seller keeps the price" {
  expect pay_by_record([], 500) == Payouts { creditors: [], seller: 500 }
}

test "claims whose total is too large to hold are still paid exactly" {
  most: Debt = money.Usd.units(Int.max_value())
  expect pay_by_record(liens_of([most, most]), most) == Payouts { creditors: [most, 0], seller: 0 }
}
