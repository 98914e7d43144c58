import ./samples { Few, Lift, agreements_of, closing_of, small_liens }

const house = `{"price":280000,"claims":[{"creditor":"Roofer","amount":30000.5,"recorded":"2023-06-30"},{"creditor":"Bank","amount":250000,"recorded":"2015-03-02"}],"agreements":[{"yielder":"Bank","lifted":"Roofer","limit":100}]}`

test "a closing reads back as it was saved" (
  first: Few,
  rest: List<Few>,
  lifts: List<Lift>,
  price: Amount?,
) {
  liens = small_liens(first, rest)
  var closing = closing_of(liens, agreements_of(lifts, liens.size))
  closing.price = price
  expect decode(encode(closing)) == closing
}

test "any claim reads back, and keeps its turn within its day" (one: Lien, name: Name) {
  var closing = closing_of([one], [])
  _ = closing.add_lien(Lien { ..one, creditor: name }) catch _ { return }
  expect decode(encode(closing)) == closing
}

test "claims may be written in any order" {
  closing = decode(house)
  expect closing.name(0) == "Bank" and closing.liens[1].amount == 30_000.50
  expect closing.agreements == [Agreement { yielder: 0, lifted: 1, limit: 100 }]
}

test "a file that breaks a rule is refused" {
  (good, bad) = each(
    ("30000.5", "30000.505"),
    ("30000.5", "0"),
    ("280000", "-1"),
    ("2023-06-30", "2023-06-31"),
    (`"creditor":"Bank"`, `"creditor":"ROOFER"`),
    ("Bank", `Bank\nSigned`),
    (`"yielder":"Bank"`, `"yielder":"Nobody"`),
    (`"yielder":"Bank"`, `"yielder":"Roofer"`),
    ("limit", "limti"),
  )
  expect decode(house.replace(good, bad)) fails Damaged { .. }
}
