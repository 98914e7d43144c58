import ./samples { Few, Levy, Lift, agreements_of, closing_of, small_costs, small_liens }

const house = `{"price":280000,"claims":[{"creditor":"Roofer","amount":30000.5,"recorded":"2023-06-30"},{"creditor":"Bank","amount":250000,"recorded":"2015-03-02"}],"agreements":[{"yielder":"Bank","lifted":"Roofer","limit":100}]}`

test "a closing reads back as it was saved" (
  first: Few,
  rest: List<Few>,
  lifts: List<Lift>,
  levies: List<Levy>,
  price: Amount?,
  seller_count: SellerCount,
) {
  liens = small_liens(first, rest)
  var closing = closing_of(liens, agreements_of(lifts, liens.size), small_costs(levies))
  closing.price = price
  closing.seller_count = seller_count
  expect decode(encode(closing)) == closing
}

test "any claim reads back, and keeps its turn within its day" (one: Lien, name: Name) {
  var closing = closing_of([one], [])
  _ = closing.add_lien(Lien { ..one, creditor: name }) catch _ { return }
  expect decode(encode(closing)) == closing
}

test "claims may be written in any order" {
  closing = decode(house)
  expect closing.name(0) == "Bank" and closing.liens[1].amount == 30_000.50
  expect closing.agreements == [Agreement { yielder: 0, lifted: 1, limit: 100 }]
}

test "a file that breaks a rule is refused" {
  (good, bad) = each(
    ("30000.5", "30000.505"),
    ("30000.5", "0"),
    ("280000", "-1"),
    ("2023-06-30", "2023-06-31"),
    (`"creditor":"Bank"`, `"creditor":"ROOFER"`),
    ("Bank", `Bank\nSigned`),
    (`"yielder":"Bank"`, `"yielder":"Nobody"`),
    (`"yielder":"Bank"`, `"yielder":"Roofer"`),
    ("limit", "limti"),
  )
  expect decode(house.replace(good, bad)) fails Damaged { .. }
}

test "a file whose costs break a rule is refused" {
  listed = `{"costs":[{"name":"Tax","amount":4200},{"name":"Agent","percent":6},{"name":"Fee","percent":44}],`
  with_costs = listed + house.trim_prefix("\{")
  expect decode(with_costs).costs.map(cost => cost.charge)
    == [:fixed(4200), :percent(6), :percent(44)]

  (good, bad) = each(
    ("4200", "0"),
    ("4200", "-1"),
    (":6", ":0"),
    (":6", ":2.5555"),
    (":44", ":44.001"),
    (":44", ":9000000000000000"),
    ("Tax", "roofer"),
    ("Tax", "FEE"),
    ("Tax", " "),
    (`,"amount":4200`, ""),
    (`"amount":4200`, `"amount":4200,"percent":1`),
  )
  expect decode(with_costs.replace(good, bad)) fails Damaged { .. }
}

test "a claim is saved as it was entered, whatever the closing date" (one: Lien, date: time.Date?) {
  var closing = closing_of([one], [])
  closing.set_date(date) catch _ {}  // A date that's refused leaves none.
  expect decode(encode(closing)) == closing and decode(encode(closing)).liens == [one]
}

test "a file whose interest breaks a rule is refused" {
  dated = house.replace(`"claims"`, `"closing_date":"2028-02-16","claims"`)
  growing = dated.replace("30000.5", `30000.5,"per_day":10,"good_through":"2028-02-15"`)
  expect decode(growing).owed(1) == 30_010.50

  (good, bad) = each(
    (`"per_day":10,`, ""),
    (`,"good_through":"2028-02-15"`, ""),
    (`"per_day":10`, `"per_day":0`),
    (`"per_day":10`, `"per_day":0.001`),
    ("2028-02-15", "2027-02-29"),
    ("2028-02-16", "2027-02-29"),
    ("30000.5", "92233720368547758.07"),
  )
  expect decode(growing.replace(good, bad)) fails Damaged { .. }
}

fn house_with_sellers(count: Str) -> Text {
  house.replace(`"claims"`, `"sellers":` + count + `,"claims"`)
}

test "a file has from one to four sellers, and one if it doesn't say" {
  count = each(1..5)
  expect decode(house_with_sellers("{count}")).seller_count == count
  expect decode(house).seller_count == 1
}

test "a file with any other number of sellers is refused" {
  count = each("0", "5", "-2", "2.5", `"two"`, "258", "18446744073709551618")
  expect decode(house_with_sellers(count)) fails Damaged { .. }
}
