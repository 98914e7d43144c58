// Why the rungs pay what the agreements say.
part of ladder

// The cents that an agreement brings a creditor, given what its two creditors have without it.
spec fn gain(agreement: Agreement, ahead: Int, yielder_has: Int, lifted_has: Int, who: Int) -> Int {
  moved = min(max(0, ahead - lifted_has), yielder_has)
  if who == agreement.lifted { moved } else if who == agreement.yielder { -moved } else { 0 }
}

// Whether the rungs differ by this one agreement, in all and at each price.
spec fn is_dealt(before: [Rung], after: [Rung], agreement: Agreement, ahead: Int) -> Bool {
  (yielder, lifted) = (agreement.yielder, agreement.lifted)
  (every who: Size {
    held(after, who)
      == held(before, who)
        + gain(agreement, ahead, held(before, yielder), held(before, lifted), who)
  })
    and every cents: Int {
      every who: Size {
        poured(after, cents, who)
          == poured(before, cents, who) + gain(
            agreement,
            ahead,
            poured(before, cents, yielder),
            poured(before, cents, lifted),
            who,
          )
      }
    }
}

spec fn differ_only_in_above(one: [Rung], other: [Rung]) -> Bool {
  one.size == other.size and every at in 0..one.size {
    one[at].who == other[at].who and one[at].amount == other[at].amount
  }
}

proof fn above_moves_no_money(one: [Rung], other: [Rung]) {
  require differ_only_in_above(one, other)

  claim height(one) == height(other)
  claim every who: Size { held(one, who) == held(other, who) }
  claim every cents: Int {
    every who: Size { poured(one, cents, who) == poured(other, cents, who) }
  }

  if one.size > 0 {
    above_moves_no_money(one[..one.size - 1], other[..other.size - 1])
  }
}

proof fn starts_by_record(rungs: [Rung], liens: [Lien]) {
  require rungs.size <= liens.size
  require every at, rung in rungs { rung.who == at and rung.amount == liens[at].amount }

  claim height(rungs) == waterfall.owed(liens[..rungs.size])
  claim every who: Size {
    held(rungs, who) == if who < rungs.size { liens[who].amount.units } else { 0 }
  }

  claim every price: Amount {
    every who in 0..rungs.size {
      poured(rungs, price.units, who) == waterfall.due_by_record(liens, price, who)
    }
  }

  if rungs.size > 0 { starts_by_record(rungs[..rungs.size - 1], liens) }
}

// The highest rungs take their fill of a creditor's payout, whatever is below them.
proof fn higher_rungs_fill_first(rungs: [Rung], count: Int, cents: Int, who: Int) {
  require 0 <= count <= rungs.size

  claim poured(rungs[..count], cents, who)
    == min(poured(rungs, cents, who), held(rungs[..count], who))

  if count < rungs.size {
    higher_rungs_fill_first(rungs[..rungs.size - 1], count, cents, who)
  }
}

// Of the first `count` rungs, each one's share is what the price leaves for it.
pub proof fn shares_are_poured(rungs: [Rung], count: Int, payouts: [Amount], cents: Int) {
  require 0 <= count <= rungs.size, cents >= 0, is_counted(rungs)
  require every who, payout in payouts { payout.units == poured(rungs, cents, who) }
  require every who: Size { who < payouts.size or held(rungs, who) == 0 }

  claim every at in 0..count {
    share(rungs[at], payouts) == min(rungs[at].amount.units, max(0, cents - height(rungs[..at])))
  }

  claim every who: Size {
    shares_of(rungs[..count], payouts, who) == poured(rungs[..count], cents, who)
  }

  claim rungs[..count].sum(rung => share(rung, payouts)) == min(cents, height(rungs[..count]))

  if count > 0 {
    shares_are_poured(rungs, count - 1, payouts, cents)
    higher_rungs_fill_first(rungs, count, cents, rungs[count - 1].who)
  }
}

proof fn clears_with_its_last_rung(rungs: [Rung], last: Int, who: Int) {
  require 0 <= last < rungs.size, rungs[last].who == who
  require every at in last + 1..rungs.size { rungs[at].who != who }

  claim every cents: Int {
    (poured(rungs, cents, who) == held(rungs, who)) == (cents >= height(rungs[..last + 1]))
  }

  if last < rungs.size - 1 {
    clears_with_its_last_rung(rungs[..rungs.size - 1], last, who)
  }
}

// Lower rungs take nothing from the first `count`, and get nothing until those are full.
proof fn splits_at(rungs: [Rung], count: Int) {
  require 0 <= count <= rungs.size

  claim every cents: Int {
    every who: Size {
      poured(rungs, cents, who) >= poured(rungs[..count], cents, who)
        and (cents > height(rungs[..count])
          or poured(rungs, cents, who) == poured(rungs[..count], cents, who))
    }
  }

  if count < rungs.size { splits_at(rungs[..rungs.size - 1], count) }
}
