// One seller, a name of four lines and details of two.
const tall = Needs { selected: 4, totals: 2, details: 2, seller_count: 1, is_contradicted: false }

test "the list gives way first, then the separator, the heading, the selected row and the details" {
  (height, has_separator, has_heading, list, details) = each(
    (12, true, true, 6, 2),
    (10, true, true, 4, 2),
    (9, false, true, 4, 2),
    (8, false, false, 4, 2),
    (6, false, false, 2, 2),
    (5, false, false, 2, 1),
    (3, false, false, 1, 0),
  )
  expect for_ladder(tall, height) == Allotment { has_heading, list, has_separator, details }
}

test "the separator and the heading go before further sellers shorten the list" {
  four_sellers = Needs { ..tall, selected: 1, totals: 5, seller_count: 4 }
  (height, has_separator, has_heading, list) =
    each((14, true, true, 5), (13, false, true, 5), (12, false, false, 5), (11, false, false, 4))
  expect for_ladder(four_sellers, height)
    == Allotment { has_heading, list, has_separator, details: 2 }
}

test "the agreements get what the ladder can spare, from one line to five" {
  expect [30, 20, 19, 16, 5].map(height => for_agreements(tall, height, 0)) == [5, 5, 4, 1, 1]
  expect for_agreements(Needs { ..tall, selected: 7 }, 20, 0) == 3
  expect for_agreements(Needs { ..tall, selected: 1, totals: 0, is_contradicted: true }, 14, 0) == 4
}

test "a selected agreement may take all but one line of the ladder" {
  expect [3, 11, 40].map(selected => for_agreements(tall, 16, selected)) == [3, 11, 11]
}
