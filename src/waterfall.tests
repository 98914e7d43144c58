import ./samples { liens_of }

test "money pours down the list until it runs out" {
  liens = liens_of([100, 50, 80])
  expect pay_by_record(liens, 0) == Poured { creditors: [0, 0, 0], remainder: 0 }
  expect pay_by_record(liens, 100.01) == Poured { creditors: [100, 0.01, 0], remainder: 0 }
  expect pay_by_record(liens, 230) == Poured { creditors: [100, 50, 80], remainder: 0 }
  expect pay_by_record(liens, 230.01) == Poured { creditors: [100, 50, 80], remainder: 0.01 }
}

test "with no claims, the seller keeps the price" {
  expect pay_by_record([], 500) == Poured { creditors: [], remainder: 500 }
}

test "claims whose total is too large to hold are still paid exactly" {
  most: Debt = money.Usd.units(Int.max_value())
  expect pay_by_record(liens_of([most, most]), most)
    == Poured { creditors: [most, 0], remainder: 0 }
}

fn paid(amounts: [Debt], agreements: [Agreement], price: Amount) -> List<Amount> {
  pay(liens_of(amounts), agreements, price).creditors
}

test "a small claim lifted over a large one leaves the one between them alone" {
  c_over_a = [Agreement { yielder: 0, lifted: 2 }]
  expect paid([100, 50, 30], c_over_a, 20) == [0, 0, 20]
  expect paid([100, 50, 30], c_over_a, 120) == [70, 20, 30]
  expect paid([100, 50, 30], c_over_a, 160) == [80, 50, 30]
}

test "a large claim lifted over a small one gets only that one's place" {
  c_over_a = [Agreement { yielder: 0, lifted: 2 }]
  expect paid([30, 50, 100], c_over_a, 60) == [0, 30, 30]
  expect paid([30, 50, 100], c_over_a, 160) == [10, 50, 100]
}

test "a limit is the part of the lifted claim that goes first" {
  up_to_30 = [Agreement { yielder: 0, lifted: 1, limit: 30 }]
  expect paid([100, 100], up_to_30, 20) == [0, 20]
  expect paid([100, 100], up_to_30, 110) == [80, 30]
  expect paid([100, 100], up_to_30, 150) == [100, 50]
}

test "a limit above the lifted claim doesn't overpay it" {
  expect paid([100, 40], [Agreement { yielder: 0, lifted: 1, limit: 500 }], 100) == [60, 40]
}

test "a claim lifted over two others, one at a time, leaves them in their order" {
  to_the_top = [Agreement { yielder: 1, lifted: 2 }, Agreement { yielder: 0, lifted: 2 }]
  expect paid([100, 100, 100], to_the_top, 150) == [50, 0, 100]
  expect paid([100, 100, 100], to_the_top, 250) == [100, 50, 100]
}
