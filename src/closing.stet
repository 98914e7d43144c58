// One sale: its price, date, sellers and costs, the claims against the house and the agreements
// between their creditors.
import time
import unicode
import ./contradictions { Contradiction, has_rival, is_circle, is_in_a_circle, is_named }
import ./costs { Cost, charged, due_to_cost, max_percent, net }
import ./interest { accrued, cents_owed, fits }
import ./ladder { Ladder, holds_the_claims, is_counted, needed, pays_as_agreed, shares_add_up }
import ./money { Amount, Debt }
import ./sellers { SellerCount }
import ./waterfall { Agreement, Lien, are_among, due, loss, nothing_rests_on, rests_on }

part proofs/closing

pub type Closing {
  pub price: Amount? = none,
  pub readonly date: time.Date? = none,
  pub seller_count: SellerCount = 1,
  // In the order that they were entered, which is the order that they're paid.
  pub readonly costs: List<Cost> = [],
  // As they were entered. `owed` and `liens_at_closing` add the interest.
  pub readonly liens: List<Lien> = [],
  // In the order that they were drafted, which is the order that they take effect.
  pub readonly agreements: List<Agreement> = [],
}
  claim is_in_recording_order(@liens)
  claim are_among(@agreements, @liens.size)
  claim are_within_half(@costs)
  claim every lien in @liens { fits(lien, @date) }

pub data NameTaken {}

// The percentages would come to more than `max_percent`.
pub data OverHalf {}

// With its interest, this claim would be owed more than the largest amount.
pub data OwedTooMuch { creditor: Text }

// The agreement at position `later` rests on the one that was to be changed.
pub data RestedOn { later: Size }

// An agreement that's needed is either sound or overtaken.
pub type Standing = not_needed | sound | overtaken

// Where a price goes: to each cost, each creditor and each seller.
pub data Payouts { costs: List<Amount>, creditors: List<Amount>, sellers: List<Amount> }

pub fn Payouts.total(self) -> Amount { @costs.sum() + @creditors.sum() + @sellers.sum() }

pub fn Closing.new() -> Closing { Closing {} }

pub fn Closing.name(self, who: Size) -> Str { @liens[who].creditor }

// What a creditor is owed on the closing date.
pub fn Closing.owed(self, who: Size) -> Debt {
  require who < @liens.size

  claim result.units == cents_owed(@liens[who], @date)

  interest.owed(@liens[who], @date) else panic("each claim fits in an amount")
}

pub fn Closing.liens_at_closing(self) -> List<Lien> {
  claim result == as_owed(self)
  claim every who, lien in result { lien.amount.units == cents_owed(@liens[who], @date) }

  List.filled_by(@liens.size, who => Lien { ..@liens[who], amount: @owed(who), interest: none })
}

pub fn Closing.contradictions(self) -> List<Contradiction> {
  claim every at, each in @agreements {
    is_named(result, at) == (is_in_a_circle(@agreements, at) or has_rival(@agreements, each))
  }

  contradictions.find(@agreements, @liens.size)
}

// The only way for the rest of the program to get a payout.
pub fn Closing.payouts(self, price: Amount) -> Payouts? {
  // **No payout under a contradiction.**
  claim (result is none) == (@contradictions().size > 0)
  claim every path: List<Size> {
    if is_circle(@agreements, path) { result is none }
  }

  claim every each in @agreements {
    if has_rival(@agreements, each) { result is none }
  }

  // Nothing else holds the payouts back.
  claim if result is none {
    any at, each in @agreements {
      is_in_a_circle(@agreements, at) or has_rival(@agreements, each)
    }
  }

  claim if result is some(paid) {
    paid.costs.size == @costs.size and paid.creditors.size == @liens.size
  }

  // **To the cent.**
  claim if result is some(paid) {
    paid.costs.sum() + paid.creditors.sum() + paid.sellers.sum() == price
  }

  // The sellers share the remainder.
  claim if result is some(paid) {
    paid.sellers.sum() == remainder(self, price)
      and paid.sellers == sellers.shares(remainder(self, price), @seller_count)
  }

  // What a cost receives has nothing to do with the claims or the agreements.
  claim if result is some(paid) {
    every at in 0..@costs.size { paid.costs[at].units == due_to_cost(@costs, price, at) }
  }

  claim if result is some(paid) {
    every who in 0..@liens.size {
      paid.creditors[who].units == due(as_owed(self), @agreements, net(@costs, price), who)
    }
  }

  // **Costs first.** No creditor gets anything while a cost is short, and nor does a seller.
  claim if result is some(paid) {
    every at, cost in @costs {
      paid.costs[at].units == charged(cost, price)
        or (paid.sellers.sum() == 0 and every payout in paid.creditors { payout == 0 })
    }
  }

  if not @contradictions().is_empty() { return none }
  deducted = costs.pay(@costs, price)
  poured = waterfall.pay(@liens_at_closing(), @agreements, deducted.left)
  shares = sellers.shares(poured.remainder, @seller_count)
  Payouts { costs: deducted.paid, creditors: poured.creditors, sellers: shares }
}

pub fn Closing.expected_payouts(self) -> Payouts? {
  claim result == if @price is some(price) { @payouts(price) } else { none }

  @payouts(try @price)
}

pub fn Closing.without_agreements(self) -> Closing {
  claim result.liens == @liens and result.agreements.size == 0
  claim is_same_sale(self, result)

  Closing { ..self, agreements: [] }
}

// Agreements that contradict each other settle no order, so the claims then stand as recorded.
pub fn Closing.ladder(self) -> Ladder {
  claim holds_the_claims(result.rungs, as_owed(self)) and is_counted(result.rungs)
  claim if @contradictions().is_empty() {
    result.is_needed.size == @agreements.size
      and pays_as_agreed(result.rungs, as_owed(self), @agreements)
      and pays_as_agreed(result.rungs, as_owed(self), needed(@agreements, result.is_needed))
  } else {
    pays_as_agreed(result.rungs, as_owed(self), [])
  }

  liens = @liens_at_closing()
  if @contradictions().is_empty() { Ladder(liens, @agreements) } else { Ladder(liens, []) }
}

// The lowest price at which, and at every price above which, a creditor is paid in full.
pub fn Closing.price_to_clear(self, who: Size) -> Amount? {
  require who < @liens.size

  claim if @contradictions().is_empty() and result is some(lowest) {
    lowest > 0 and every price: Amount {
      (if price >= lowest { is_paid_in_full(self, price, who) })
        and (if price.units == lowest.units - 1 { not is_paid_in_full(self, price, who) })
    }
  }

  claim if @contradictions().is_empty() and result is none {
    not is_paid_in_full(self, money.most, who)
  }

  costs.price_always_leaving(@costs, try @ladder().price_to_clear(who))
}

// How each agreement stands once all of them have taken effect, or none under a contradiction.
pub fn Closing.standings(self) -> List<Standing>? {
  claim (result is none) == (@contradictions().size > 0)
  claim if result is some(all) { all.size == @agreements.size }
  claim if result is some(all) {
    every at, each in all { (each is not :not_needed) == @ladder().is_needed[at] }
  }

  // **Overtaken.** A needed agreement is marked so exactly when it is.
  claim if result is some(all) {
    every at, each in all {
      each is :not_needed or (each is :overtaken) == is_ever_out_of_turn(self, @agreements[at])
    }
  }

  if not @contradictions().is_empty() { return none }
  (final, liens) = (@ladder(), @liens_at_closing())
  List<Standing>.filled_by(@agreements.size, at => {
    if not final.is_needed[at] { return :not_needed }
    one = @agreements[at]
    sum = final.price_out_of_turn(one, one.amount_ahead(liens)) else return :sound
    if costs.first_price_leaving(@costs, sum) is none { :sound } else { :overtaken }
  })
}

// The needed agreements that put a limit on the same lift as this one, if it's one of two or more.
pub fn Closing.repeated_limits(self, standings: [Standing], at: Size) -> List<Size>? {
  require at < @agreements.size, standings.size == @agreements.size

  one = @agreements[at]
  if one.limit is none or standings[at] is :not_needed { return none }

  // There are standings only if nothing contradicts, so limits on the same lift are equal.
  var same = List<Size>()
  for other_at, other in @agreements {
    if other == one and standings[other_at] is not :not_needed { same.push(other_at) }
  }

  if same.size > 1 { same } else { none }
}

// Agreements name their creditors, so two names have to differ by more than their case.
pub fn Closing.find_creditor(self, name: Str) -> Size? {
  key = unicode.name_key(name)
  @liens.find_where(lien => unicode.name_key(lien.creditor) == key)
}

pub fn Closing.find_cost(self, name: Str) -> Size? {
  key = unicode.name_key(name)
  @costs.find_where(cost => unicode.name_key(cost.name) == key)
}

fn Closing.has_name(self, name: Str) -> Bool {
  @find_creditor(name) is not none or @find_cost(name) is not none
}

pub fn Closing.set_date(edit self, date: time.Date?) {
  claim succeeds == every lien in old @liens { fits(lien, date) }
  claim @date == if succeeds { date } else { old @date }
  claim identical(self, Closing { ..old self, date: @date })

  for lien in @liens { check_fits(lien, date) }
  @date = date
}

fn check_fits(lien: Lien, date: time.Date?) {
  if interest.owed(lien, date) is none { fail OwedTooMuch { creditor: lien.creditor } }
}

// Lists a cost after the others.
pub fn Closing.add_cost(edit self, cost: Cost) {
  claim succeeds == (not (old self).has_name(cost.name) and are_within_half(old @costs + [cost]))
  claim @costs == if succeeds { old @costs + [cost] } else { old @costs }
  claim identical(self, Closing { ..old self, costs: @costs })

  if @has_name(cost.name) { fail NameTaken {} }
  @set_costs(@costs + [cost])
}

// Corrects a cost, which keeps its place.
pub fn Closing.replace_cost(edit self, at: Size, cost: Cost) {
  require at < @costs.size

  claim succeeds
    == ((old self).find_creditor(cost.name) is none
      and ((old self).find_cost(cost.name) else at) == at
      and are_within_half((old @costs).with_item_at(at, cost)))
  claim @costs == if succeeds { (old @costs).with_item_at(at, cost) } else { old @costs }
  claim identical(self, Closing { ..old self, costs: @costs })

  if @find_creditor(cost.name) is not none { fail NameTaken {} }
  if @find_cost(cost.name) is some(holder) and holder != at { fail NameTaken {} }
  var changed = copy @costs
  changed[at] = cost
  @set_costs(changed)
}

fn Closing.set_costs(edit self, take changed: List<Cost>) {
  if changed.sum(cost => cost.percent()) > max_percent { fail OverHalf {} }
  @costs = changed
}

pub fn Closing.remove_cost(edit self, at: Size) {
  require at < @costs.size

  claim @costs == (old @costs).without(at)
  claim identical(self, Closing { ..old self, costs: @costs })

  _ = @costs.remove(at)
}

// Lists a claim, and returns its position.
pub fn Closing.add_lien(edit self, lien: Lien) -> Size {
  claim is_same_sale(old self, self)
  claim succeeds == (not (old self).has_name(lien.creditor) and fits(lien, @date))
  claim if fails { identical(self, old self) }
  claim if succeeds {
    @liens[result] == lien and @liens.without(result) == old @liens
  }

  claim if succeeds { is_last_of_its_day(@liens, result) }

  // Each agreement is still between the claims that it was between.
  claim has_same_creditors(self, old @liens, old @agreements)

  if @has_name(lien.creditor) { fail NameTaken {} }
  check_fits(lien, @date)
  (from, to) = (@liens.size, place_for(@liens, lien))
  @liens.insert(to, lien)
  @agreements = @agreements.map(each => after_move(each, from, to))
  to
}

// Corrects a claim, and returns its position, which a new date may have changed.
pub fn Closing.replace_lien(edit self, from: Size, lien: Lien) -> Size {
  require from < @liens.size

  claim is_same_sale(old self, self)
  claim succeeds
    == (((old self).find_creditor(lien.creditor) else from) == from
      and (old self).find_cost(lien.creditor) is none
      and fits(lien, @date))
  claim if fails { identical(self, old self) }
  claim if succeeds {
    @liens[result] == lien and @liens.without(result) == (old @liens).without(from)
  }

  claim if succeeds {
    if (old @liens)[from].recorded == lien.recorded {
      result == from
    } else {
      is_last_of_its_day(@liens, result)
    }
  }

  // The corrected claim keeps its agreements, and so do the others.
  claim if succeeds {
    has_same_creditors(self, (old @liens).with_item_at(from, lien), old @agreements)
  }

  if @find_creditor(lien.creditor) is some(holder) and holder != from { fail NameTaken {} }
  if @find_cost(lien.creditor) is not none { fail NameTaken {} }
  check_fits(lien, @date)

  // It keeps its turn among the claims of its day.
  if @liens[from].recorded == lien.recorded {
    @liens[from] = lien
    return from
  }

  _ = @liens.remove(from)
  to = place_for(@liens, lien)
  @liens.insert(to, lien)
  @agreements = @agreements.map(each => after_move(each, from, to))
  to
}

// Removes a claim, and the agreements that its creditor is a party to.
pub fn Closing.remove_lien(edit self, who: Size) {
  require who < @liens.size

  claim is_same_sale(old self, self)
  claim @liens == (old @liens).without(who)

  // The other agreements are still between the claims that they were between.
  spec kept = (old @agreements).filter(each => not each.involves(who))
  claim has_same_creditors(self, old @liens, kept)

  _ = @liens.remove(who)
  end = @liens.size
  @agreements =
    @agreements.filter(each => not each.involves(who)).map(each => after_move(each, who, end))
}

// Adds an agreement after the others, even if it contradicts them.
pub fn Closing.draft(edit self, agreement: Agreement) {
  require agreement.yielder < @liens.size, agreement.lifted < @liens.size

  claim @liens == old @liens and @agreements == old @agreements + [agreement]
  claim spares_third_parties(old self, self, agreement)

  @agreements.push(agreement)
}

// Returns the last agreement that stands in the way of changing this one. A later agreement between
// one of its creditors and a third trades the places that this one left, so a change here would
// reach the third. That's so under a contradiction too, since the payouts come back once it's
// settled.
pub fn Closing.obstacle(self, at: Size) -> Size? {
  require at < @agreements.size

  claim (result is none) == nothing_rests_on(@agreements, at)

  // An obstacle is always a later agreement, so withdrawing from the end settles any contradiction.
  claim if result is some(later) {
    at < later < @agreements.size and rests_on(@agreements[later], @agreements[at])
  }

  one = @agreements[at]
  last = try @agreements.find_last_where(each => {
    one.involves(each.yielder) != one.involves(each.lifted)
  })

  if last > at { last } else { none }
}

pub fn Closing.withdraw(edit self, at: Size) {
  require at < @agreements.size

  claim succeeds == ((old self).obstacle(at) is none)
  claim @liens == old @liens
  claim @agreements == if succeeds { (old @agreements).without(at) } else { old @agreements }
  claim spares_third_parties(old self, self, (old @agreements)[at])

  if @obstacle(at) is some(later) { fail RestedOn { later } }
  proof if nothing_rests_on(@agreements, at) { can_be_taken_out(as_owed(self), @agreements, at) }
  _ = @agreements.remove(at)
}

pub fn Closing.set_limit(edit self, at: Size, limit: Debt?) {
  require at < @agreements.size

  claim succeeds == ((old self).obstacle(at) is none)
  claim @liens == old @liens and @agreements.without(at) == (old @agreements).without(at)
  claim if succeeds {
    @agreements[at] == Agreement { ..(old @agreements)[at], limit }
  }

  claim if fails { identical(self, old self) }
  claim spares_third_parties(old self, self, (old @agreements)[at])
  claim if succeeds { keeps_to_its_limit(as_owed(self), @agreements, at) }

  if @obstacle(at) is some(later) { fail RestedOn { later } }
  spec before = @agreements
  @agreements[at].limit = limit
  proof a_limit_can_be_changed(as_owed(self), before, @agreements, at)
}

// A claim goes after those that were recorded on the same day.
fn place_for(liens: [Lien], lien: Lien) -> Size {
  liens.find_where(other => other.recorded > lien.recorded) else liens.size
}

// Renumbers an agreement's creditors for when the claim at `from` has moved to `to`.
fn after_move(agreement: Agreement, from: Size, to: Size) -> Agreement {
  Agreement {
    yielder: position_after_move(agreement.yielder, from, to),
    lifted: position_after_move(agreement.lifted, from, to),
    limit: agreement.limit,
  }
}

fn position_after_move(who: Size, from: Size, to: Size) -> Size {
  if who == from { return to }
  if from < who <= to { who - 1 } else if to <= who < from { who + 1 } else { who }
}
