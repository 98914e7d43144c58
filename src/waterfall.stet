// Who receives what from a sale. Every list here is in recording order, and a creditor is known by
// its position in that order.
import time
import ./interest { Interest }
import ./money { Amount, Debt }

part proofs/waterfall

pub type Name = Text where not it.is_blank() and not it.chars.any(char => char.is_unsafe_to_print())

// A claim against the house. It's called a lien in the code, where `claim` is a keyword. Payouts
// and rungs go by `amount` alone, so Closing adds the interest to that first.
pub data Lien { creditor: Name, amount: Debt, recorded: time.Date, interest: Interest? = none }

// What each creditor receives, and what that leaves for the sellers.
pub data Poured { creditors: List<Amount>, remainder: Amount }

// The cents that a creditor receives by recording order: what the claims before it leave of the
// price, up to what it's owed.
pub spec fn due_by_record(liens: [Lien], price: Amount, who: Int) -> Int {
  lien = liens.get(who) else return 0
  min(lien.amount.units, max(0, price.units - owed(liens[..who])))
}

pub spec fn owed(liens: [Lien]) -> Int { liens.sum(lien => lien.amount.units) }

// Pours the price down the claims in recording order, as if there were no agreements. It's private
// so that no screen can get a payout from it under a contradiction.
fn pay_by_record(liens: [Lien], price: Amount) -> Poured {
  claim result.creditors.size == liens.size
  claim result.creditors.sum() + result.remainder == price
  claim result.remainder.units == max(0, price.units - owed(liens))
  claim every who in 0..liens.size {
    result.creditors[who].units == due_by_record(liens, price, who)
  }

  var creditors = List<Amount>(), left: Amount = price
  for at, lien in liens {
    invariant creditors.size == at and creditors.sum() + left == price
    invariant left.units == max(0, price.units - owed(liens[..at]))

    paid: Amount = min(lien.amount, left)
    creditors.push(paid)
    left -= paid
  }

  Poured { creditors, remainder: left }
}

// The yielder gives up its place to the lifted claim: to all of that, or to its first `limit`.
pub data Agreement { yielder: Size, lifted: Size, limit: Debt? = none }
  where yielder != lifted, "a creditor can't agree with itself"

pub fn Agreement.involves(self, who: Int) -> Bool {
  // The claims about third parties use this, so widening it would quietly weaken them.
  claim result == (who == @yielder or who == @lifted)

  who == @yielder or who == @lifted
}

pub spec fn are_among(agreements: [Agreement], count: Int) -> Bool {
  every each in agreements { each.yielder < count and each.lifted < count }
}

// How much of the lifted claim goes ahead of the yielder.
pub fn Agreement.amount_ahead(self, liens: [Lien]) -> Debt {
  require @lifted < liens.size

  whole = liens[@lifted].amount
  min(whole, @limit else whole)
}

// The cents that a creditor receives under these agreements. Each of them, in turn, tops the lifted
// claim up out of what the yielder holds.
pub spec fn due(liens: [Lien], agreements: [Agreement], price: Amount, who: Int) -> Int {
  claim result >= 0

  last = agreements.last() else return due_by_record(liens, price, who)
  earlier = agreements[..agreements.size - 1]
  held = due(liens, earlier, price, who)
  if who != last.yielder and who != last.lifted { return held }

  lien = liens.get(last.lifted) else return held
  promised = min(lien.amount.units, (last.limit else lien.amount).units)
  lacking = max(0, promised - due(liens, earlier, price, last.lifted))
  moved = min(lacking, due(liens, earlier, price, last.yielder))
  if who == last.lifted { held + moved } else { held - moved }
}

// Moves money from the yielder to the lifted claim. The two trade only what they hold between them,
// which is what keeps a creditor who stands between them out of it.
fn honor(edit paid: List<Amount>, liens: [Lien], agreement: Agreement) {
  require paid.size == liens.size, agreement.yielder < paid.size, agreement.lifted < paid.size

  claim paid.sum() == (old paid).sum()

  // The yielder keeps nothing while the lifted claim has less than it was promised.
  claim paid[agreement.yielder] == 0 or paid[agreement.lifted] >= agreement.amount_ahead(liens)

  ahead = agreement.amount_ahead(liens)
  if paid[agreement.lifted] >= ahead { return }

  moved = min(paid[agreement.yielder], ahead - paid[agreement.lifted])
  paid[agreement.yielder] -= moved
  paid[agreement.lifted] += moved
}

// Pours the price down the claims, and then honors the agreements in the order they were drafted.
pub fn pay(liens: [Lien], agreements: [Agreement], price: Amount) -> Poured {
  proved require are_among(agreements, liens.size)

  claim result.creditors.size == liens.size
  claim every who in 0..liens.size {
    result.creditors[who].units == due(liens, agreements, price, who)
  }

  // **To the cent.** The payouts and the seller's remainder add up to the price.
  claim result.creditors.sum() + result.remainder == price

  // No agreement changes the seller's remainder.
  claim result.remainder.units == max(0, price.units - owed(liens))

  // Nobody is overpaid, and the seller gets nothing while a creditor is short.
  claim every who in 0..liens.size { result.creditors[who] <= liens[who].amount }
  claim if result.remainder > 0 {
    every who in 0..liens.size { result.creditors[who] == liens[who].amount }
  }

  Poured { creditors, remainder } = pay_by_record(liens, price)
  var paid = take creditors
  for at, agreement in agreements {
    // An agreement only moves money, so the total stays at the price.
    invariant paid.size == liens.size and paid.sum() + remainder == price
    invariant every who in 0..liens.size {
      paid[who].units == due(liens, agreements[..at], price, who)
    }

    invariant every who in 0..liens.size { paid[who] <= liens[who].amount }
    invariant if remainder > 0 {
      every who in 0..liens.size { paid[who] == liens[who].amount }
    }

    honor(edit paid, liens, agreement)
  }

  Poured { creditors: paid, remainder }
}

// **Third parties.** One more agreement changes what nobody receives but its own two creditors.
// The yielder never gains by it, and never loses more than its limit.
pub proof fn an_agreement_binds_only_its_creditors(
  liens: [Lien],
  before: [Agreement],
  after: [Agreement],
  added: Agreement,
  price: Amount,
  who: Int,
) {
  require after == before + [added], are_among(after, liens.size), 0 <= who < liens.size

  spec had = pay(liens, before, price).creditors[who]
  spec has = pay(liens, after, price).creditors[who]
  claim if not added.involves(who) { has == had }
  claim if who == added.lifted { has >= had }
  claim if who == added.yielder { has <= had }
  claim if added.limit is some(limit) { had - has <= limit }
}

// A creditor who signs nothing receives just what recording order gives it, whatever others agree.
pub proof fn a_bystander_is_paid_by_record(
  liens: [Lien],
  agreements: [Agreement],
  price: Amount,
  who: Int,
) {
  require every each in agreements { not each.involves(who) }

  claim due(liens, agreements, price, who) == due_by_record(liens, price, who)

  if agreements.size > 0 {
    a_bystander_is_paid_by_record(liens, agreements[..agreements.size - 1], price, who)
  }
}

// Whether `later` is between one of the creditors of `earlier` and a third.
pub spec fn rests_on(later: Agreement, earlier: Agreement) -> Bool {
  earlier.involves(later.yielder) != earlier.involves(later.lifted)
}

pub spec fn nothing_rests_on(agreements: [Agreement], at: Int) -> Bool {
  0 <= at < agreements.size
    and every later in agreements[at + 1..] { not rests_on(later, agreements[at]) }
}

// An agreement that nothing rests on can be taken out without changing what anyone else receives.
pub proof fn others_are_paid_as_without_it(
  liens: [Lien],
  agreements: [Agreement],
  at: Int,
  price: Amount,
  who: Int,
) {
  require nothing_rests_on(agreements, at), not agreements[at].involves(who)

  claim due(liens, agreements, price, who) == due(liens, agreements.without(at), price, who)

  end = agreements.size - 1
  if at < end {
    others_are_paid_as_without_it(liens, agreements[..end], at, price, who)
    if agreements[end].involves(who) {
      others_are_paid_as_without_it(liens, agreements[..end], at, price, agreements[end].yielder)
      others_are_paid_as_without_it(liens, agreements[..end], at, price, agreements[end].lifted)
    }
  }
}

// The cents that the agreement at this position costs a creditor, once the later ones have acted.
pub spec fn loss(liens: [Lien], agreements: [Agreement], at: Int, price: Amount, who: Int) -> Int {
  if not (0 <= at < agreements.size) { return 0 }
  max(0, due(liens, agreements.without(at), price, who) - due(liens, agreements, price, who))
}

// **Limits.** Wherever an agreement stands, and however it came by its limit, nobody would receive
// more than that limit extra if it were struck out.
pub proof fn nobody_loses_more_than_the_limit(
  liens: [Lien],
  agreements: [Agreement],
  at: Int,
  price: Amount,
) {
  require are_among(agreements, liens.size), 0 <= at < agreements.size

  claim if agreements[at].limit is some(limit) {
    every who in 0..liens.size { loss(liens, agreements, at, price, who) <= limit.units }
  }

  total_loss_is_within_the_limit(liens, agreements, at, price)
}
