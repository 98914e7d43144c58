// The order in which the dollars of a sale are paid, whatever the price. An agreement can put part
// of a claim in one place and leave the rest in another, so a claim may have several rungs.
// The price here is what reaches the claims, once the costs are paid.
import ./money { Amount, Debt }
import ./waterfall { Agreement, Lien, are_among, due }

part proofs/ladder

// A stretch of one claim. `above` is how much of that claim stands on higher rungs.
pub data Rung { who: Size, amount: Debt, above: Amount = 0 }

pub data Ladder {
  rungs: List<Rung>,
  // For each agreement, whether it moves any rung. An edit to a claim can leave one with no effect.
  is_needed: List<Bool>,
}

// The cents on these rungs.
pub spec fn height(rungs: [Rung]) -> Int { rungs.sum(rung => rung.amount.units) }

// The cents on one creditor's rungs.
pub spec fn held(rungs: [Rung], who: Int) -> Int {
  rungs.sum(rung => if rung.who == who { rung.amount.units } else { 0 })
}

// The cents that land on one creditor's rungs, if `cents` fill the rungs from the top.
pub spec fn poured(rungs: [Rung], cents: Int, who: Int) -> Int {
  claim 0 <= result <= held(rungs, who)
  claim if cents >= height(rungs) { result == held(rungs, who) }

  last = rungs.last() else return 0
  higher = rungs[..rungs.size - 1]
  share = min(last.amount.units, max(0, cents - height(higher)))
  poured(higher, cents, who) + if last.who == who { share } else { 0 }
}

// Whether pouring any price down these rungs gives each creditor what it's due.
pub spec fn pays_as_agreed(rungs: [Rung], liens: [Lien], agreements: [Agreement]) -> Bool {
  every price: Amount {
    every who in 0..liens.size {
      poured(rungs, price.units, who) == due(liens, agreements, price, who)
    }
  }
}

// Whether each claim is on these rungs, to the cent, and nothing else is.
pub spec fn holds_the_claims(rungs: [Rung], liens: [Lien]) -> Bool {
  height(rungs) == waterfall.owed(liens) and every who: Size {
    held(rungs, who) == if who < liens.size { liens[who].amount.units } else { 0 }
  }
}

// Whether each rung's `above` is right.
pub spec fn is_counted(rungs: [Rung]) -> Bool {
  every at, rung in rungs { rung.above.units == held(rungs[..at], rung.who) }
}

// The agreements that are marked as needed, which are the ones that get signed.
pub spec fn needed(agreements: [Agreement], is_needed: [Bool]) -> [Agreement] {
  last = agreements.last() else return []
  is_signed = is_needed.last() else return []
  earlier = needed(agreements[..agreements.size - 1], is_needed[..is_needed.size - 1])
  if is_signed { earlier + [last] } else { earlier }
}

pub fn Ladder.new(liens: [Lien], agreements: [Agreement]) -> Ladder {
  proved require are_among(agreements, liens.size)

  claim holds_the_claims(result.rungs, liens)
  claim pays_as_agreed(result.rungs, liens, agreements)
  claim is_counted(result.rungs)

  // **No signature is missed.** The needed agreements alone give the same payouts at every price.
  claim result.is_needed.size == agreements.size
  claim pays_as_agreed(result.rungs, liens, needed(agreements, result.is_needed))

  var rungs = List.filled_by(liens.size, who => Rung { who, amount: liens[who].amount })
  proof starts_by_record(rungs, liens)
  var is_needed = List<Bool>()
  for at, agreement in agreements {
    invariant holds_the_claims(rungs, liens)
    invariant pays_as_agreed(rungs, liens, agreements[..at])
    invariant is_needed.size == at
    invariant pays_as_agreed(rungs, liens, needed(agreements[..at], is_needed))

    lifted = lift(rungs, agreement, agreement.amount_ahead(liens))
    is_needed.push(lifted != rungs)
    rungs = lifted
  }

  spec uncounted = rungs
  count_above(edit rungs, liens.size)
  proof above_moves_no_money(uncounted, rungs)
  Ladder { rungs, is_needed }
}

// This rung's share of its creditor's payout, which fills that creditor's rungs from the top.
// `payouts` has one for each creditor.
pub fn Rung.paid(self, payouts: [Amount]) -> Amount {
  claim result.units == share(self, payouts)

  min(@amount, max(0, payouts[@who] - @above))
}

// What `Rung.paid` returns, in a form that claims can add up.
pub spec fn share(rung: Rung, payouts: [Amount]) -> Int {
  payout = payouts.get(rung.who) else return 0
  min(rung.amount.units, max(0, payout.units - rung.above.units))
}

// **To the cent, on the rungs.** No rung gets anything until those above it are full. A creditor's
// shares add up to its payout, and all the shares and the seller's remainder to the price.
pub spec fn shares_add_up(
  rungs: [Rung],
  payouts: [Amount],
  remainder: Amount,
  price: Amount,
) -> Bool {
  fill_in_order = every at, rung in rungs {
    share(rung, payouts) == min(rung.amount.units, max(0, price.units - height(rungs[..at])))
  }

  make_each_payout = every who, payout in payouts { shares_of(rungs, payouts, who) == payout.units }

  fill_in_order
    and make_each_payout
    and rungs.sum(rung => share(rung, payouts)) + remainder.units == price.units
}

spec fn shares_of(rungs: [Rung], payouts: [Amount], who: Int) -> Int {
  rungs.sum(rung => if rung.who == who { share(rung, payouts) } else { 0 })
}

// The lowest price at which a creditor is paid in full, or none if that's above any price.
pub fn Ladder.price_to_clear(self, who: Size) -> Amount? {
  claim every price: Amount {
    (poured(@rungs, price.units, who) == held(@rungs, who))
      == (result is some(lowest) and price >= lowest)
  }

  last = @rungs.find_last_where(rung => rung.who == who) else panic("each claim has a rung")
  proof clears_with_its_last_rung(@rungs, last, who)
  var price: Amount = 0
  for at, rung in @rungs[..last + 1] {
    invariant price.units == height(@rungs[..at])

    price = try price.checked_add(rung.amount)
  }

  price
}

spec fn is_out_of_turn(rungs: [Rung], agreement: Agreement, ahead: Debt, price: Amount) -> Bool {
  poured(rungs, price.units, agreement.yielder) > 0
    and poured(rungs, price.units, agreement.lifted) < ahead.units
}

// The lowest price that pays the yielder something while the lifted claim has less than `ahead`. No
// payout falls as the price rises, so the one to try is the price that brings the yielder a cent.
pub fn Ladder.price_out_of_turn(self, agreement: Agreement, ahead: Debt) -> Debt? {
  claim if result is some(price) { is_out_of_turn(@rungs, agreement, ahead, price) }
  claim every price: Amount {
    (result is some(lowest) and price >= lowest)
      or not is_out_of_turn(@rungs, agreement, ahead, price)
  }

  var price: Debt = 0.01, lifted_has: Amount = 0
  for at, rung in @rungs {
    invariant price.units == height(@rungs[..at]) + 1
    invariant lifted_has.units == held(@rungs[..at], agreement.lifted)
    invariant held(@rungs[..at], agreement.yielder) == 0

    proof splits_at(@rungs, at + 1)
    if rung.who == agreement.yielder {
      prove poured(@rungs, price.units, agreement.yielder) > 0
      return if lifted_has < ahead { price } else { none }
    }

    // No price reaches the rungs below this one.
    price = try price.checked_add(rung.amount)
    if rung.who == agreement.lifted { lifted_has += rung.amount }
  }

  none
}

// The creditors that this rung could be lifted over, from the top down.
pub fn Ladder.creditors_above(self, rung: Size) -> List<Size> {
  lifted = @rungs[rung].who
  Set.of(@rungs[..rung].map(higher => higher.who)).filter(who => who != lifted).keys()
}

// Deals the two creditors' rungs out again between them: what was promised comes first, and the
// rest is in the order that it was. Everyone else's rungs stay where they are.
fn lift(rungs: [Rung], agreement: Agreement, ahead: Debt) -> List<Rung> {
  claim height(result) == height(rungs)
  claim is_dealt(rungs, result, agreement, ahead.units)

  // How much of the promise has yet to be placed, and how much the yielder has yet to get back.
  var to_place: Amount = ahead, to_return: Amount = 0
  var dealt = List<Rung>()
  for at, rung in rungs {
    invariant to_place.units == max(
      0,
      ahead.units - held(rungs[..at], agreement.lifted) - held(rungs[..at], agreement.yielder),
    )
    invariant to_return.units == min(
      max(0, ahead.units - held(rungs[..at], agreement.lifted)),
      held(rungs[..at], agreement.yielder),
    )
    invariant height(dealt) == height(rungs[..at])
    invariant is_dealt(rungs[..at], dealt, agreement, ahead.units)

    if not agreement.involves(rung.who) {
      add(edit dealt, rung.who, rung.amount)
      continue
    }

    placed: Amount = min(rung.amount, to_place)
    to_place -= placed
    add(edit dealt, agreement.lifted, placed)

    room: Amount = rung.amount - placed
    if rung.who == agreement.yielder {
      to_return += placed
      add(edit dealt, agreement.yielder, room)
    } else {
      returned: Amount = min(room, to_return)
      to_return -= returned
      add(edit dealt, agreement.yielder, returned)
      add(edit dealt, agreement.lifted, room - returned)
    }
  }

  dealt
}

// Adds a rung at the bottom, or widens the last one if it's the same creditor's.
fn add(edit rungs: List<Rung>, who: Size, amount: Amount) {
  claim height(rungs) == height(old rungs) + amount.units
  claim every other: Size {
    held(rungs, other) == held(old rungs, other) + if other == who { amount.units } else { 0 }
  }

  claim every cents: Int {
    every other: Size {
      poured(rungs, cents, other)
        == poured(old rungs, cents, other)
          + if other == who { min(amount.units, max(0, cents - height(old rungs))) } else { 0 }
    }
  }

  if amount == 0 { return }
  if rungs.last()?.who == some(who) {
    rungs[rungs.size - 1].amount += amount
  } else {
    rungs.push(Rung { who, amount })
  }
}

fn count_above(edit rungs: List<Rung>, creditor_count: Size) {
  claim differ_only_in_above(old rungs, rungs)
  claim is_counted(rungs)

  var seen = List<Amount>.filled(creditor_count, 0)
  for at, edit rung in rungs {
    invariant every who in 0..seen.size { seen[who].units == held(rungs[..at], who) }

    rung.above = seen[rung.who]
    seen[rung.who] += rung.amount
  }
}
