import ./closing_file
import ./desk { Desk }
import ./money { Debt }
import ./samples {
  Few, Lift, at_every_price, closing_of, consistent_agreements_of, date, liens_of, small_liens,
}
import ./typing { clear, home }

test "the list says who signs what, and what everyone is then paid" {
  agreements = [
    Agreement { yielder: 1, lifted: 2 },
    Agreement { yielder: 1, lifted: 0 },
    Agreement { yielder: 0, lifted: 2, limit: 100 },
  ]
  var closing = closing_of(liens_of([1000, 500, 300]), agreements)
  closing.price = 1050
  expect write(closing) == """
    AGREEMENTS NEEDED

    They take effect in this order.

    1. To be signed by B
       B ($500.00, recorded 2002-01-01)
       gives up its place, wholly, to
       C ($300.00, recorded 2003-01-01).

    3. To be signed by A
       A ($1,000.00, recorded 2001-01-01)
       gives up its place, up to $100.00, to
       C ($300.00, recorded 2003-01-01).

    DRAFTED BUT NOT NEEDED

    2. B gives up its place to A, wholly.

    PAYOUTS AT $1,050.00

    Creditor                Owed  By record  As agreed
    A                   1,000.00   1,000.00     950.00
    B                     500.00      50.00       0.00
    C                     300.00       0.00     100.00
    Seller's remainder                 0.00       0.00
    Total                          1,050.00   1,050.00

    """
}

test "each seller has a row in both columns, and the odd cents go to the first" {
  var closing = closing_of(liens_of([1000]), [])
  closing.price = 1100
  closing.seller_count = 3
  expect write(closing).ends_with("""
    Creditor           Owed  By record  As agreed
    A              1,000.00   1,000.00   1,000.00
    Seller 1 of 3                33.34      33.34
    Seller 2 of 3                33.33      33.33
    Seller 3 of 3                33.33      33.33
    Total                     1,100.00   1,100.00

    """)
}

test "a list with every section has them in order" {
  saved = """
    \{
      "price": 160, "closing_date": "2028-02-25", "sellers": 2,
      "costs": [\{"name": "Fee", "percent": 10}],
      "claims": [
        \{"creditor": "Alder", "amount": 100, "recorded": "2020-01-01",
          "per_day": 1, "good_through": "2028-02-15"},
        \{"creditor": "Birch", "amount": 100, "recorded": "2020-01-01"},
        \{"creditor": "Cedar", "amount": 50, "recorded": "2021-01-01"}
      ],
      "agreements": [
        \{"yielder": "Cedar", "lifted": "Alder"},
        \{"yielder": "Birch", "lifted": "Cedar", "limit": 20}
      ]
    }
    """
  expect write(closing_file.decode(saved)) == """
    AGREEMENTS NEEDED

    Closing date 2028-02-25

    They take effect in this order.

    2. To be signed by Birch
       Birch ($100.00, recorded 2020-01-01)
       gives up its place, up to $20.00, to
       Cedar ($50.00, recorded 2021-01-01).

    DRAFTED BUT NOT NEEDED

    1. Cedar gives up its place to Alder, wholly.

    TIES IN RECORDING DATE

    Recorded on 2020-01-01: Alder, then Birch.
    This order comes from how the claims were entered, so check it.

    INTEREST

    Alder: $100.00 and 10 days at $1.00, or $10.00, after 2028-02-15.

    PAYOUTS AT $160.00

    Creditor           Owed  By record  As agreed
    Fee (cost, 10%)   16.00      16.00      16.00
    Alder            110.00     110.00     110.00
    Birch            100.00      34.00      14.00
    Cedar             50.00       0.00      20.00
    Seller 1 of 2                 0.00       0.00
    Seller 2 of 2                 0.00       0.00
    Total                       160.00     160.00

    """
}

test "with no agreements and no price, it says that none is needed" {
  expect write(closing_of(liens_of([5]), []))
    == "AGREEMENTS NEEDED\n\nNone. The claims are paid in recording order.\n"
}

test "there's no list under a contradiction" {
  both_ways = [Agreement { yielder: 0, lifted: 1 }, Agreement { yielder: 1, lifted: 0 }]
  expect write(closing_of(liens_of([5, 5]), both_ways)) fails Refusal { .. }
}

test "each signature that's asked for changes a payout, and no other is needed" (
  first: Few,
  rest: List<Few>,
  lifts: List<Lift>,
) {
  liens = small_liens(first, rest)
  drafted = consistent_agreements_of(lifts, liens)
  list = write(closing_of(liens, drafted))
  var signed = List<Agreement>()
  for at, one in drafted {
    signer = liens[one.yielder].creditor
    is_asked = list.contains("\n{at + 1}. To be signed by {signer}\n")
    expect is_asked != list.contains("\n{at + 1}. {signer} gives up its place")
    expect is_asked
      == (at_every_price(liens, drafted[..at]) != at_every_price(liens, drafted[..at + 1]))
    if is_asked { signed.push(one) }
  }

  expect at_every_price(liens, signed) == at_every_price(liens, drafted)
}

const how_entered = "This order comes from how the claims were entered, so check it."

test "the list tells of a tie, in the order that a mended date has left it" {
  var desk = Desk()
  _ = desk.press("aFirst\r100\r2020-01-01\raSecond\r100\r2020-01-01\r")
  expect desk.list() == """
    AGREEMENTS NEEDED

    None. The claims are paid in recording order.

    TIES IN RECORDING DATE

    Recorded on 2020-01-01: First, then Second.
    {how_entered}

    """

  _ = desk.press("p100\r")
  expect desk.list().contains("2020-01-01: First, then Second.\n{how_entered}\n\nPAYOUTS AT")
  expect desk.list().contains("\nFirst               100.00     100.00     100.00\n")

  _ = desk.press("{home}e\r\r{clear}2020-01-02\r")
  expect not desk.list().contains("TIES") and not desk.list().contains("entered")

  _ = desk.press("e\r\r{clear}2020-01-01\r")
  expect desk.list().contains("2020-01-01: Second, then First.\n{how_entered}\n")
  expect desk.list().contains("\nSecond              100.00     100.00     100.00\n")
}

type Day = Int where 1 <= it <= 4

test "the list names the claims of each shared date as they were entered, and no others" (
  days: [Day; 6],
  count: Few,
  lifts: List<Lift>,
  price: Amount?,
) {
  var entered = liens_of(List<Debt>.filled(min(count, days.size), 100))
  for at, edit lien in entered { lien.recorded = date("2020-01-0{days[at]}") }
  var closing = closing_of(entered, consistent_agreements_of(lifts, entered))
  closing.price = price

  var expected = List<Text>()
  for day in 1..=4 {
    names = entered.filter(lien => lien.recorded.day == day).map(lien => Text(lien.creditor))
    if names.size > 1 {
      expected.push("Recorded on 2020-01-0{day}: {names.join(", then ")}.\n{how_entered}")
    }
  }

  list = write(closing)
  told = list.split_text("\n\n").map(part => Text(part.trim()))
  expect told.filter(part => part.contains("entered")) == expected
  expect list.contains("TIES") == (expected.size > 0)
}
