// The terms that Closing's claims use, and the lemmas about a whole closing. None of it runs.
part of closing

spec fn are_within_half(all: [Cost]) -> Bool {
  all.sum(cost => if cost.charge is :percent(rate) { rate.units } else { 0 }) <= 50_000
}

spec fn is_in_recording_order(liens: [Lien]) -> Bool {
  every i in 0..liens.size {
    every j in i..liens.size { liens[i].recorded <= liens[j].recorded }
  }
}

spec fn is_last_of_its_day(liens: [Lien], who: Int) -> Bool {
  0 <= who < liens.size and every later in liens[who + 1..] { later.recorded > liens[who].recorded }
}

// **Interest is counted once.** Every figure goes by these, which depend on nothing but the claims
// as they were entered and the closing date as it now stands.
spec fn as_owed(closing: Closing) -> [Lien] {
  closing.liens.map(lien => accrued(lien, closing.date))
}

// What the costs and the claims leave for the sellers, whatever the agreements.
spec fn remainder(closing: Closing, price: Amount) -> Amount {
  money.Usd.units(max(0, net(closing.costs, price).units - waterfall.owed(as_owed(closing))))
}

spec fn is_paid_in_full(closing: Closing, price: Amount, who: Int) -> Bool {
  lien = as_owed(closing).get(who) else return false
  due(as_owed(closing), closing.agreements, net(closing.costs, price), who) == lien.amount.units
}

// Whether, at any price, the signer receives something while the lifted claim receives less than
// the agreement covers.
spec fn is_ever_out_of_turn(closing: Closing, one: Agreement) -> Bool {
  (liens, agreements) = (as_owed(closing), closing.agreements)
  lien = liens.get(one.lifted) else return false
  covered = min(lien.amount.units, (one.limit else lien.amount).units)
  any price: Amount {
    due(liens, agreements, net(closing.costs, price), one.yielder) > 0
      and due(liens, agreements, net(closing.costs, price), one.lifted) < covered
  }
}

// **Same creditors.** Wherever its claims now stand, the closing has just these agreements, each
// with its limit and between the two claims that it names in `liens`.
spec fn has_same_creditors(closing: Closing, liens: [Lien], agreements: [Agreement]) -> Bool {
  closing.agreements.size == agreements.size
    and are_among(agreements, liens.size)
    and every at, was in agreements {
      closing.liens[closing.agreements[at].yielder] == liens[was.yielder]
        and closing.liens[closing.agreements[at].lifted] == liens[was.lifted]
        and closing.agreements[at].limit == was.limit
    }
}

spec fn is_same_sale(before: Closing, after: Closing) -> Bool {
  after.price == before.price
    and after.date == before.date
    and after.seller_count == before.seller_count
    and after.costs == before.costs
}

// **Third parties.** The expected price, the date, the sellers and the costs stay, and whatever the
// costs leave, all but this agreement's two creditors are due what they were. A contradiction only
// holds back what's due, so this carries a payout from before one to after it.
spec fn spares_third_parties(before: Closing, after: Closing, changed: Agreement) -> Bool {
  is_same_sale(before, after) and every price: Amount {
    every who in 0..before.liens.size {
      changed.involves(who)
        or due(as_owed(after), after.agreements, price, who)
          == due(as_owed(before), before.agreements, price, who)
    }
  }
}

// Whether the agreement at this position has no limit, or never costs its signer more than that.
spec fn keeps_to_its_limit(liens: [Lien], agreements: [Agreement], at: Int) -> Bool {
  one = agreements.get(at) else return false
  most = one.limit else return true
  every price: Amount {
    loss(liens, agreements, at, price, one.yielder) <= most.units
  }
}

// If nothing rests on an agreement, third parties are paid as they would be without it.
proof fn can_be_taken_out(liens: [Lien], agreements: [Agreement], at: Int) {
  require nothing_rests_on(agreements, at)

  claim every price: Amount {
    every who in 0..liens.size {
      agreements[at].involves(who)
        or due(liens, agreements, price, who) == due(liens, agreements.without(at), price, who)
    }
  } by {
    if not agreements[at].involves(who) {
      waterfall.others_are_paid_as_without_it(liens, agreements, at, price, who)
    }
  }
}

// If nothing rests on an agreement, a new limit on it reaches no third party, and is kept to.
proof fn a_limit_can_be_changed(liens: [Lien], before: [Agreement], after: [Agreement], at: Int) {
  require are_among(before, liens.size), nothing_rests_on(before, at), after.size == before.size
  require after == before.with_item_at(at, Agreement { ..before[at], limit: after[at].limit })

  claim every price: Amount {
    every who in 0..liens.size {
      before[at].involves(who) or due(liens, after, price, who) == due(liens, before, price, who)
    }
  }

  claim keeps_to_its_limit(liens, after, at)

  // Under the old limit, third parties are paid as they would be without the agreement. So they are
  // under the new one, and that makes the two the same.
  can_be_taken_out(liens, before, at)
  can_be_taken_out(liens, after, at)
  prove every price: Amount {
    if after[at].limit is some(most) {
      loss(liens, after, at, price, after[at].yielder) <= most.units
    }
  } by {
    waterfall.nobody_loses_more_than_the_limit(liens, after, at, price)
  }
}

// The ladder and the payouts are worked out apart, and the screen puts them together.
pub proof fn the_rungs_share_out_the_payouts(
  closing: Closing,
  price: Amount,
  shown: Ladder,
  paid: Payouts,
) {
  require closing.ladder() == shown, closing.payouts(price) == some(paid)

  spec left = net(closing.costs, price)
  claim shares_add_up(shown.rungs, paid.creditors, paid.sellers.sum(), left)
    and paid.costs.sum() + left == price

  ladder.shares_are_poured(shown.rungs, shown.rungs.size, paid.creditors, left.units)
}

// **Only the sellers.** Their number changes no other payout, no rung and nobody's signature.
pub proof fn the_number_of_sellers_reaches_nobody_else(
  one: Closing,
  other: Closing,
  price: Amount,
) {
  require identical(other, Closing { ..one, seller_count: other.seller_count })

  claim (one.payouts(price) is none) == (other.payouts(price) is none)
  claim if one.payouts(price) is some(had) and other.payouts(price) is some(has) {
    has.costs == had.costs
      and has.creditors == had.creditors
      and has.sellers.sum() == had.sellers.sum()
  }

  claim if one.ladder() returns had and other.ladder() returns has { has == had }
  claim if one.standings() returns had and other.standings() returns has { has == had }
}

// No agreement changes a seller's share, down to who has the odd cents.
pub proof fn no_agreement_reaches_a_seller(one: Closing, other: Closing, price: Amount) {
  require is_same_sale(one, other), one.liens == other.liens

  claim if one.payouts(price) is some(had) and other.payouts(price) is some(has) {
    has.sellers == had.sellers
  }
}
