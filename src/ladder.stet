// The order in which the dollars of a sale are paid, whatever the price. An agreement can put part
// of a claim in one place and leave the rest in another, so a claim may have several rungs.
import ./money { Amount, Debt }
import ./waterfall { Agreement, Lien, Payouts }

// A stretch of one claim. `above` is how much of that claim stands on higher rungs.
pub data Rung { who: Size, amount: Debt, above: Amount = 0 }

pub data Ladder {
  rungs: List<Rung>,
  // For each agreement, whether it moves any rung. An edit to a claim can leave one with no effect.
  is_needed: List<Bool>,
}

pub fn Ladder.new(liens: [Lien], agreements: [Agreement]) -> Ladder {
  var rungs = List.filled_by(liens.size, who => Rung { who, amount: liens[who].amount })
  var is_needed = List<Bool>()
  for agreement in agreements {
    lifted = lift(rungs, agreement, agreement.amount_ahead(liens))
    is_needed.push(lifted != rungs)
    rungs = lifted
  }

  count_above(edit rungs, liens.size)
  Ladder { rungs, is_needed }
}

// This rung's share of its creditor's payout, which fills that creditor's rungs from the top.
pub fn Rung.paid(self, payouts: Payouts) -> Amount {
  min(@amount, max(0, payouts.creditors[@who] - @above))
}

// The lowest price at which a creditor is paid in full, or none if that's above any price.
pub fn Ladder.price_to_clear(self, who: Size) -> Amount? {
  last = @rungs.find_last_where(rung => rung.who == who) else panic("each claim has a rung")
  var price: Amount = 0
  for rung in @rungs[..last + 1] { price = try price.checked_add(rung.amount) }
  price
}

// The creditors that this rung could be lifted over, from the top down.
pub fn Ladder.creditors_above(self, rung: Size) -> List<Size> {
  lifted = @rungs[rung].who
  Set.of(@rungs[..rung].map(higher => higher.who)).filter(who => who != lifted).keys()
}

// Deals the two creditors' rungs out again between them: what was promised comes first, and the
// rest is in the order that it was. Everyone else's rungs stay where they are.
fn lift(rungs: [Rung], agreement: Agreement, ahead: Debt) -> List<Rung> {
  // How much of the promise has yet to be placed, and how much the yielder has yet to get back.
  var to_place: Amount = ahead, to_return: Amount = 0
  var dealt = List<Rung>()
  for rung in rungs {
    if not agreement.involves(rung.who) {
      add(edit dealt, rung.who, rung.amount)
      continue
    }

    placed: Amount = min(rung.amount, to_place)
    to_place -= placed
    add(edit dealt, agreement.lifted, placed)

    room: Amount = rung.amount - placed
    if rung.who == agreement.yielder {
      to_return += placed
      add(edit dealt, agreement.yielder, room)
    } else {
      returned: Amount = min(room, to_return)
      to_return -= returned
      add(edit dealt, agreement.yielder, returned)
      add(edit dealt, agreement.lifted, room - returned)
    }
  }

  dealt
}

// Adds a rung at the bottom, or widens the last one if it's the same creditor's.
fn add(edit rungs: List<Rung>, who: Size, amount: Amount) {
  if amount == 0 { return }
  if rungs.last()?.who == some(who) {
    rungs[rungs.size - 1].amount += amount
  } else {
    rungs.push(Rung { who, amount })
  }
}

fn count_above(edit rungs: List<Rung>, creditor_count: Size) {
  var seen = List<Amount>.filled(creditor_count, 0)
  for edit rung in rungs {
    rung.above = seen[rung.who]
    seen[rung.who] += rung.amount
  }
}
