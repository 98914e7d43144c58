// What a claim has grown to by closing day. That's worked out afresh each time, and never stored.
import time { Date }
import ./money { Amount, Debt, Usd }
import ./waterfall { Lien }

// From a payoff letter: a claim's amount is good through this date, and grows each day after it.
pub data Interest { per_day: Debt, good_through: Date }

// The days after the good-through date, up to and including the closing date.
pub fn Interest.days(self, closing: Date?) -> Int {
  date = closing else return 0
  max(0, time.days_between(@good_through, date))
}

pub spec fn cents_owed(lien: Lien, closing: Date?) -> Int {
  (some(terms), some(date)) = (lien.interest, closing) else return lien.amount.units
  lien.amount.units
    + terms.per_day.units * max(0, date.day_number() - terms.good_through.day_number())
}

pub spec fn fits(lien: Lien, closing: Date?) -> Bool {
  cents_owed(lien, closing) <= money.most.units
}

// What a claim is owed, or none if that's more than the largest amount.
pub fn owed(lien: Lien, closing: Date?) -> Debt? {
  claim (result is not none) == fits(lien, closing)
  claim if result is some(total) { total.units == cents_owed(lien, closing) }

  // Interest never takes anything off, and there's none without a closing date.
  claim if result is some(total) { total >= lien.amount }
  claim if closing is none or lien.interest is none { result == some(lien.amount) }

  terms = lien.interest else return lien.amount
  accrued: Amount = Usd.units(try terms.per_day.units.checked_mul(terms.days(closing)))
  try lien.amount.checked_add(accrued)
}

// A claim with its interest added in. It has no daily sum left, so that can't be counted again.
pub spec fn accrued(lien: Lien, closing: Date?) -> Lien {
  if not fits(lien, closing) { return lien }
  Lien { ..lien, amount: Usd.units(cents_owed(lien, closing)), interest: none }
}
