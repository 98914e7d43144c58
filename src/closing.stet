// One sale: its price, date, sellers and costs, the claims against the house and the agreements
// between their creditors. This file works out its figures, and closing_edits changes it.
import time
import unicode
import ./contradictions { Contradiction, has_rival, is_circle, is_in_a_circle, is_named }
import ./costs { Cost, charged, due_to_cost, max_percent, net }
import ./interest { accrued, cents_owed, fits }
import ./ladder { Ladder, holds_the_claims, is_counted, needed, pays_as_agreed, shares_add_up }
import ./money { Amount, Debt }
import ./sellers { SellerCount }
import ./waterfall { Agreement, Lien, are_among, due, loss, nothing_rests_on, rests_on }

part closing_edits, proofs/closing

pub type Closing {
  pub price: Amount? = none,
  pub readonly date: time.Date? = none,
  pub seller_count: SellerCount = 1,
  // In the order that they were entered, which is the order that they're paid.
  pub readonly costs: List<Cost> = [],
  // As they were entered. `owed` and `liens_at_closing` add the interest.
  pub readonly liens: List<Lien> = [],
  // In the order that they were drafted, which is the order that they take effect.
  pub readonly agreements: List<Agreement> = [],
}
  claim is_in_recording_order(@liens)
  claim are_among(@agreements, @liens.size)
  claim are_within_half(@costs)
  claim every lien in @liens { fits(lien, @date) }

// An agreement that's needed is either sound or overtaken.
pub type Standing = not_needed | sound | overtaken

// Where a price goes: to each cost, each creditor and each seller.
pub data Payouts { costs: List<Amount>, creditors: List<Amount>, sellers: List<Amount> }

pub fn Payouts.total(self) -> Amount { @costs.sum() + @creditors.sum() + @sellers.sum() }

pub fn Closing.new() -> Closing { Closing {} }

pub fn Closing.name(self, who: Size) -> Str { @liens[who].creditor }

// What a creditor is owed on the closing date.
pub fn Closing.owed(self, who: Size) -> Debt {
  require who < @liens.size

  claim result.units == cents_owed(@liens[who], @date)

  interest.owed(@liens[who], @date) else panic("each claim fits in an amount")
}

pub fn Closing.liens_at_closing(self) -> List<Lien> {
  claim result == as_owed(self)
  claim every who, lien in result { lien.amount.units == cents_owed(@liens[who], @date) }

  List.filled_by(@liens.size, who => Lien { ..@liens[who], amount: @owed(who), interest: none })
}

pub fn Closing.contradictions(self) -> List<Contradiction> {
  claim every at, each in @agreements {
    is_named(result, at) == (is_in_a_circle(@agreements, at) or has_rival(@agreements, each))
  }

  contradictions.find(@agreements, @liens.size)
}

// The only way for the rest of the program to get a payout.
pub fn Closing.payouts(self, price: Amount) -> Payouts? {
  // **No payout under a contradiction.**
  claim (result is none) == (@contradictions().size > 0)
  claim every path: List<Size> {
    if is_circle(@agreements, path) { result is none }
  }

  claim every each in @agreements {
    if has_rival(@agreements, each) { result is none }
  }

  // Nothing else holds the payouts back.
  claim if result is none {
    any at, each in @agreements {
      is_in_a_circle(@agreements, at) or has_rival(@agreements, each)
    }
  }

  claim if result is some(paid) {
    paid.costs.size == @costs.size and paid.creditors.size == @liens.size
  }

  // **To the cent.**
  claim if result is some(paid) {
    paid.costs.sum() + paid.creditors.sum() + paid.sellers.sum() == price
  }

  // The sellers share the remainder.
  claim if result is some(paid) {
    paid.sellers.sum() == remainder(self, price)
      and paid.sellers == sellers.shares(remainder(self, price), @seller_count)
  }

  // What a cost receives has nothing to do with the claims or the agreements.
  claim if result is some(paid) {
    every at in 0..@costs.size { paid.costs[at].units == due_to_cost(@costs, price, at) }
  }

  claim if result is some(paid) {
    every who in 0..@liens.size {
      paid.creditors[who].units == due(as_owed(self), @agreements, net(@costs, price), who)
    }
  }

  // **Costs first.** No creditor gets anything while a cost is short, and nor does a seller.
  claim if result is some(paid) {
    every at, cost in @costs {
      paid.costs[at].units == charged(cost, price)
        or (paid.sellers.sum() == 0 and every payout in paid.creditors { payout == 0 })
    }
  }

  if not @contradictions().is_empty() { return none }
  deducted = costs.pay(@costs, price)
  poured = waterfall.pay(@liens_at_closing(), @agreements, deducted.left)
  shares = sellers.shares(poured.remainder, @seller_count)
  Payouts { costs: deducted.paid, creditors: poured.creditors, sellers: shares }
}

pub fn Closing.expected_payouts(self) -> Payouts? {
  claim result == if @price is some(price) { @payouts(price) } else { none }

  @payouts(try @price)
}

pub fn Closing.without_agreements(self) -> Closing {
  claim result.liens == @liens and result.agreements.size == 0
  claim is_same_sale(self, result)

  Closing { ..self, agreements: [] }
}

// Agreements that contradict each other settle no order, so the claims then stand as recorded.
pub fn Closing.ladder(self) -> Ladder {
  claim holds_the_claims(result.rungs, as_owed(self)) and is_counted(result.rungs)
  claim if @contradictions().is_empty() {
    result.is_needed.size == @agreements.size
      and pays_as_agreed(result.rungs, as_owed(self), @agreements)
      and pays_as_agreed(result.rungs, as_owed(self), needed(@agreements, result.is_needed))
  } else {
    pays_as_agreed(result.rungs, as_owed(self), [])
  }

  liens = @liens_at_closing()
  if @contradictions().is_empty() { Ladder(liens, @agreements) } else { Ladder(liens, []) }
}

// The lowest price at which, and at every price above which, a creditor is paid in full.
pub fn Closing.price_to_clear(self, who: Size) -> Amount? {
  require who < @liens.size

  claim if @contradictions().is_empty() and result is some(lowest) {
    lowest > 0 and every price: Amount {
      (if price >= lowest { is_paid_in_full(self, price, who) })
        and (if price.units == lowest.units - 1 { not is_paid_in_full(self, price, who) })
    }
  }

  claim if @contradictions().is_empty() and result is none {
    not is_paid_in_full(self, money.most, who)
  }

  costs.price_always_leaving(@costs, try @ladder().price_to_clear(who))
}

// How each agreement stands once all of them have taken effect, or none under a contradiction.
pub fn Closing.standings(self) -> List<Standing>? {
  claim (result is none) == (@contradictions().size > 0)
  claim if result is some(all) { all.size == @agreements.size }
  claim if result is some(all) {
    every at, each in all { (each is not :not_needed) == @ladder().is_needed[at] }
  }

  // **Overtaken.** A needed agreement is marked so exactly when it is.
  claim if result is some(all) {
    every at, each in all {
      each is :not_needed or (each is :overtaken) == is_ever_out_of_turn(self, @agreements[at])
    }
  }

  if not @contradictions().is_empty() { return none }
  (final, liens) = (@ladder(), @liens_at_closing())
  List<Standing>.filled_by(@agreements.size, at => {
    if not final.is_needed[at] { return :not_needed }
    one = @agreements[at]
    sum = final.price_out_of_turn(one, one.amount_ahead(liens)) else return :sound
    if costs.first_price_leaving(@costs, sum) is none { :sound } else { :overtaken }
  })
}

// The needed agreements that put a limit on the same lift as this one, if it's one of two or more.
pub fn Closing.repeated_limits(self, standings: [Standing], at: Size) -> List<Size>? {
  require at < @agreements.size, standings.size == @agreements.size

  one = @agreements[at]
  if one.limit is none or standings[at] is :not_needed { return none }

  // There are standings only if nothing contradicts, so limits on the same lift are equal.
  var same = List<Size>()
  for other_at, other in @agreements {
    if other == one and standings[other_at] is not :not_needed { same.push(other_at) }
  }

  if same.size > 1 { same } else { none }
}
