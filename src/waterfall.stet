// Who receives what from a sale. Every list here is in recording order, and a creditor is known by
// its position in that order.
import time
import ./money { Amount, Debt }

pub type Name = Text where not it.is_blank()

// A claim against the house. It's called a lien in the code, where `claim` is a keyword.
pub data Lien { creditor: Name, amount: Debt, recorded: time.Date }

pub data Payouts { creditors: List<Amount>, seller: Amount }

// The cents that a creditor receives by recording order: what the claims before it leave of the
// price, up to what it's owed.
pub spec fn due_by_record(liens: [Lien], price: Amount, who: Int) -> Int {
  lien = liens.get(who) else return 0
  min(lien.amount.units, max(0, price.units - owed(liens[..who])))
}

pub spec fn owed(liens: [Lien]) -> Int { liens.sum(lien => lien.amount.units) }

// Pours the price down the claims in recording order, as if there were no agreements.
pub fn pay_by_record(liens: [Lien], price: Amount) -> Payouts {
  claim result.creditors.size == liens.size
  claim result.creditors.sum() + result.seller == price
  claim result.seller.units == max(0, price.units - owed(liens))
  claim every who in 0..liens.size {
    result.creditors[who].units == due_by_record(liens, price, who)
  }

  var creditors = List<Amount>(), left: Amount = price
  for at, lien in liens {
    invariant creditors.size == at and creditors.sum() + left == price
    invariant left.units == max(0, price.units - owed(liens[..at]))
    invariant every who in 0..at { creditors[who].units == due_by_record(liens, price, who) }

    paid: Amount = min(lien.amount, left)
    creditors.push(paid)
    left -= paid
  }

  Payouts { creditors, seller: left }
}
