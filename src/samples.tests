// Claims and costs for the tests to share.
import time
import ./closing { Closing, Payouts }
import ./costs { Cost, Percent, Rate }
import ./interest { Interest }
import ./money { Debt, Usd }
import ./waterfall { Agreement, Lien, Name }

pub fn date(text: Str) -> time.Date { time.Date.parse(text) else panic("{text} isn't a date") }

// Claims for these amounts, named A, B, C and so on, and recorded a year apart.
pub fn liens_of(amounts: [Debt]) -> List<Lien> {
  List.filled_by(amounts.size, at => Lien {
    creditor: "{Char(u8(65 + at))}",
    amount: amounts[at],
    recorded: date("{2001 + at}-01-01"),
  })
}

pub fn with_interest(lien: Lien, per_day: Debt, good_through: Str) -> Lien {
  Lien { ..lien, interest: Interest { per_day, good_through: date(good_through) } }
}

pub fn fixed_cost(name: Name, amount: Debt) -> Cost { Cost { name, charge: :fixed(amount) } }

pub fn percent_cost(name: Name, rate: Rate) -> Cost { Cost { name, charge: :percent(rate) } }

// Small numbers make ties and overlaps likely, and let a test try every price.
pub type Few = Int where 1 <= it <= 12
pub data Lift { yielder: u8, lifted: u8, limit: Few? }

// One to five claims of a few cents each.
pub fn small_liens(first: Few, rest: [Few]) -> List<Lien> {
  var amounts: List<Debt> = [Usd.units(first)]
  for cents in rest.first_items(4) { amounts.push(Usd.units(cents)) }
  liens_of(amounts)
}

// A cost of a few cents, or a percentage that's large enough to come to some.
pub type Levy = cents(Few) | thousandths(Thousandths)
pub type Thousandths = Int where 1 <= it <= 12_500

// Up to four costs, named Fee1, Fee2 and so on.
pub fn small_costs(levies: [Levy]) -> List<Cost> {
  List.filled_by(min(levies.size, 4), at => match levies[at] {
    :cents(count) => fixed_cost("Fee{at + 1}", Usd.units(count))
    :thousandths(count) => percent_cost("Fee{at + 1}", Percent.units(count))
  })
}

// Agreements among this many creditors, which may well contradict each other.
pub fn agreements_of(lifts: [Lift], count: Size) -> List<Agreement> {
  var agreements = List<Agreement>()
  for lift in lifts.first_items(8) {
    (yielder, lifted) = (Int(lift.yielder) % count, Int(lift.lifted) % count)
    limit: Debt? = if lift.limit is some(cents) { Usd.units(cents) } else { none }
    if yielder != lifted { agreements.push(Agreement { yielder, lifted, limit }) }
  }

  agreements
}

// The same, without each one that would contradict those before it.
pub fn consistent_agreements_of(lifts: [Lift], liens: [Lien]) -> List<Agreement> {
  var drafted = List<Agreement>()
  for one in agreements_of(lifts, liens.size) {
    if closing_of(liens, drafted + [one]).contradictions().is_empty() { drafted.push(one) }
  }

  drafted
}

pub fn closing_of(liens: [Lien], agreements: [Agreement], costs: [Cost] = []) -> Closing {
  var closing = Closing()
  for cost in costs {
    closing.add_cost(cost) catch _ { panic("the costs keep the rules") }
  }

  for lien in liens {
    _ = closing.add_lien(lien) catch _ { panic("the names differ") }
  }

  for agreement in agreements { closing.draft(agreement) }
  closing
}

// The payouts at each price, from nothing to more than the claims come to.
pub fn at_every_price(liens: [Lien], agreements: [Agreement]) -> List<Payouts> {
  closing = closing_of(liens, agreements)
  List.filled_by(liens.sum(lien => lien.amount.units) + 2, cents => {
    closing.payouts(Usd.units(cents)) else panic("nothing contradicts")
  })
}
