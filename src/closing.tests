import ./samples {
  Few, Levy, Lift, agreements_of, closing_of, date, fixed_cost, liens_of, percent_cost, small_costs,
  small_liens, with_interest,
}

fn lien(creditor: waterfall.Name, recorded: Str) -> Lien {
  Lien { creditor, amount: 10, recorded: date(recorded) }
}

fn Closing.order(self) -> Text { @liens.map(lien => lien.creditor).join("") }

// Each agreement as its yielder and then its lifted claim.
fn Closing.pairs(self) -> List<Text> {
  @agreements.map(each => "{@liens[each.yielder].creditor}{@liens[each.lifted].creditor}")
}

fn three_with_two_agreements() -> Closing {
  lifts = [Agreement { yielder: 1, lifted: 2 }, Agreement { yielder: 0, lifted: 2 }]
  closing_of(liens_of([100, 50, 30]), lifts)
}

test "claims rank by date, and within a day by which was listed first" {
  listed = [lien("Z", "2020-05-01"), lien("Y", "2019-12-31"), lien("X", "2020-05-01")]
  var closing = closing_of(listed, [])
  expect closing.order() == "YZX"
  expect closing.replace_lien(1, lien("W", "2020-05-01")) == 1 and closing.order() == "YWX"
  expect closing.replace_lien(0, lien("Y", "2020-05-01")) == 2 and closing.order() == "WXY"
}

test "two claims can't have one name" {
  var closing = closing_of(liens_of([10, 10]), [])
  expect closing.add_lien(lien("a", "2020-01-01")) fails NameTaken {}
  expect closing.replace_lien(1, lien("A", "2020-01-01")) fails NameTaken {}
  expect closing.replace_lien(0, lien("a", "2001-01-01")) == 0
}

test "agreements follow their creditors as claims come, move and go" {
  var closing = three_with_two_agreements()
  expect closing.add_lien(lien("D", "1999-01-01")) == 0 and closing.pairs() == ["BC", "AC"]
  expect closing.replace_lien(1, lien("E", "9999-12-31")) == 3 and closing.pairs() == ["BC", "EC"]
  closing.remove_lien(1)
  expect closing.order() == "DCE" and closing.pairs() == ["EC"]
}

test "there are no payouts while agreements contradict each other" {
  var closing = three_with_two_agreements()
  expect closing.payouts(140) == Payouts { costs: [], creditors: [100, 10, 30], sellers: [0] }
  closing.draft(Agreement { yielder: 2, lifted: 0 })
  expect closing.payouts(140) is none and closing.contradictions()[0].agreements == [1, 2]
}

test "an agreement can't be changed while a later one rests on it" {
  var closing = three_with_two_agreements()
  expect closing.withdraw(0) fails RestedOn { later: 1 }
  expect closing.set_limit(0, 5) fails RestedOn { later: 1 }
  closing.withdraw(1)
  closing.set_limit(0, 5)
  expect closing.agreements == [Agreement { yielder: 1, lifted: 2, limit: 5 }]
}

test "a later agreement between other creditors is no obstacle" {
  lifts = [Agreement { yielder: 0, lifted: 2 }, Agreement { yielder: 1, lifted: 3 }]
  var closing = closing_of(liens_of([10, 10, 10, 10]), lifts)
  closing.withdraw(0)
  expect closing.pairs() == ["BD"]
}

test "either side of a contradiction may give way" {
  var closing = three_with_two_agreements()
  closing.draft(Agreement { yielder: 2, lifted: 0 })
  closing.withdraw(each(1, 2))
  expect closing.contradictions() == []
}

test "a contradiction doesn't free an agreement that a third creditor's rests on" {
  lifts = [Agreement { yielder: 0, lifted: 1 }, Agreement { yielder: 1, lifted: 2 }]
  var closing = closing_of(liens_of([100_000, 50_000, 30_000]), lifts)
  expect closing.payouts(100_000)?.creditors == [50_000, 20_000, 30_000]

  closing.draft(
    each(Agreement { yielder: 1, lifted: 0 }, Agreement { yielder: 0, lifted: 1, limit: 5 })
  )
  expect closing.contradictions()[0].agreements == [0, 2]
  expect closing.withdraw(0) fails RestedOn { later: 1 }
  expect closing.set_limit(0, 5) fails RestedOn { later: 1 }

  closing.withdraw(2)
  expect closing.payouts(100_000)?.creditors == [50_000, 20_000, 30_000]
}

test "a circle of three is settled from its last agreement" {
  circle = [
    Agreement { yielder: 0, lifted: 1 },
    Agreement { yielder: 1, lifted: 2 },
    Agreement { yielder: 2, lifted: 0 },
  ]
  var closing = closing_of(liens_of([100, 50, 30]), circle)
  expect closing.withdraw(each(0, 1)) fails RestedOn { later: 2 }
  closing.withdraw(2)
  expect closing.contradictions() == []
}

test "either of two rival limits may be changed to match the other" {
  rivals = [Agreement { yielder: 0, lifted: 1, limit: 5 }, Agreement { yielder: 0, lifted: 1 }]
  var closing = closing_of(liens_of([100, 50]), rivals)
  at = each(0, 1)
  closing.set_limit(at, rivals[1 - at].limit)
  expect closing.contradictions() == []
}

test "a new limit takes the place of the old one, and isn't added to it" {
  var closing = closing_of(liens_of([100, 80]), [Agreement { yielder: 0, lifted: 1, limit: 30 }])
  closing.set_limit(0, 50)
  expect closing.payouts(100)?.creditors == [50, 50]
  closing.set_limit(0, 0.01)
  expect closing.payouts(100)?.creditors == [99.99, 0.01]
}

test "a creditor that gave up its place can come back ahead by way of a third's" {
  lifts = [Agreement { yielder: 1, lifted: 2 }, Agreement { yielder: 0, lifted: 1 }]
  expect closing_of(liens_of([100, 100, 100]), lifts).payouts(100)?.creditors == [0, 100, 0]
}

test "a limit that's signed for twice can be lost twice" {
  up_to_30 = Agreement { yielder: 0, lifted: 1, limit: 30 }
  lifts = [up_to_30, Agreement { yielder: 1, lifted: 2 }, up_to_30]
  expect closing_of(liens_of([100, 100, 100]), lifts).payouts(100)?.creditors == [40, 30, 30]
}

test "an agreement is overtaken only at a price that can be entered" {
  most: Debt = money.Usd.units(Int.max_value())
  lifts = [Agreement { yielder: 2, lifted: 3 }, Agreement { yielder: 1, lifted: 2 }]
  expect closing_of(liens_of([most - 0.01, 5, 5, 5]), lifts).standings() == [:overtaken, :sound]
  expect closing_of(liens_of([most, 5, 5, 5]), lifts).standings() == [:sound, :sound]
}

test "the claims share what the costs leave, and agreements don't reach the costs" {
  both = [fixed_cost("Tax", 10), percent_cost("Commission", 10)]
  closing = closing_of(liens_of([100, 50]), [Agreement { yielder: 0, lifted: 1 }], both)
  expect closing.payouts(100) == Payouts { costs: [10, 10], creditors: [30, 50], sellers: [0] }
  expect closing.payouts(200) == Payouts { costs: [10, 20], creditors: [100, 50], sellers: [20] }
  expect closing.payouts(11) == Payouts { costs: [10, 1], creditors: [0, 0], sellers: [0] }
  expect closing.without_agreements().payouts(100)
    == Payouts { costs: [10, 10], creditors: [80, 0], sellers: [0] }
}

test "a name is unique across claims and costs" {
  var closing = closing_of(liens_of([10]), [], [fixed_cost("Tax", 1), fixed_cost("Fee", 1)])
  expect closing.add_cost(fixed_cost(each("a", "TAX"), 5)) fails NameTaken {}
  expect closing.replace_cost(1, fixed_cost(each("a", "TAX"), 5)) fails NameTaken {}
  expect closing.add_lien(lien("tax", "2020-01-01")) fails NameTaken {}
  expect closing.replace_lien(0, lien("tax", "2020-01-01")) fails NameTaken {}
  closing.replace_cost(0, fixed_cost("TAX", 5))
  expect closing.costs == [fixed_cost("TAX", 5), fixed_cost("Fee", 1)]
}

test "percentages may come to half, and a corrected one isn't counted twice" {
  var closing = closing_of([], [], [percent_cost("Commission", 6), fixed_cost("Tax", 1)])
  expect closing.add_cost(percent_cost("Fee", 44.001)) fails OverHalf {}
  expect closing.replace_cost(1, percent_cost("Tax", 44.001)) fails OverHalf {}
  closing.replace_cost(0, percent_cost("Commission", 50))
  closing.remove_cost(0)
  closing.add_cost(percent_cost("Fee", 50))
  expect closing.costs == [fixed_cost("Tax", 1), percent_cost("Fee", 50)]
}

test "a claim is cleared only above the last price at which rounding leaves it short" {
  both = [percent_cost("Listing", 3), percent_cost("Selling", 3)]
  closing = closing_of(liens_of([94_000.47]), [], both)
  expect closing.payouts(100_000.49)?.creditors == [94_000.47]
  expect closing.payouts(100_000.50)?.creditors == [94_000.46]
  expect closing.price_to_clear(0) == 100_000.51
}

test "an agreement is overtaken only if the costs can leave enough to reach its signer" {
  lifts = [Agreement { yielder: 2, lifted: 3 }, Agreement { yielder: 1, lifted: 2 }]
  (left, standing) = each((money.Usd(5), Standing.sound), (5.01, :overtaken))
  closing = closing_of(liens_of([5, 5, 5, 5]), lifts, [fixed_cost("Tax", money.most - left)])
  expect closing.standings() == [standing, :sound]
}

test "a whole agreement covers interest, and a limit stays as it's written" {
  var liens = liens_of([100, 30])
  liens[1] = with_interest(liens[1], 1, "2028-02-15")
  var closing = closing_of(liens, [Agreement { yielder: 0, lifted: 1 }])
  closing.set_date(date("2028-02-20"))
  expect closing.payouts(100)?.creditors == [65, 35] and closing.price_to_clear(1) == 35
  closing.set_limit(0, 30)
  expect closing.payouts(100)?.creditors == [70, 30] and closing.price_to_clear(1) == 135
  expect closing.liens == liens
}

test "no date, claim or correction makes a claim owed more than the largest amount" {
  largest = with_interest(liens_of([money.most])[0], 0.01, "2028-02-15")
  var closing = closing_of([largest], [])
  closing.set_date(date("2028-02-15"))
  before = copy closing
  expect closing.set_date(date("2028-02-16")) fails OwedTooMuch { creditor: "A" }

  earlier = with_interest(largest, 0.01, "2028-02-14")
  expect closing.replace_lien(0, earlier) fails OwedTooMuch { creditor: "A" }
  expect closing.add_lien(Lien { ..earlier, creditor: "B" }) fails OwedTooMuch { creditor: "B" }
  expect closing == before
}

test "the sellers share the remainder, and their number reaches no cost, creditor or signature" (
  amounts: [Few; 3],
  levies: List<Levy>,
  lifts: List<Lift>,
  count: SellerCount,
  cents: u8,
) {
  liens = small_liens(amounts[0], amounts[1..])
  alone = closing_of(liens, agreements_of(lifts, liens.size), small_costs(levies))
  var several = copy alone
  several.seller_count = count
  expect several.standings() == alone.standings() and several.ladder() == alone.ladder()

  price = money.Usd.units(cents)
  expect (several.payouts(price) is none) == (alone.payouts(price) is none)
  (some(had), some(has)) = (alone.payouts(price), several.payouts(price)) else return
  left = price - had.costs.sum() - had.creditors.sum()
  expect had.sellers == [left] and has == Payouts { ..had, sellers: has.sellers }
  expect has.sellers.size == count and has.sellers.sum() == left
  expect several.without_agreements().payouts(price)?.sellers == has.sellers
}
