// The changes that a closing allows, and why each may be refused.
part of closing

pub data NameTaken {}

// The percentages would come to more than `max_percent`.
pub data OverHalf {}

// With its interest, this claim would be owed more than the largest amount.
pub data OwedTooMuch { creditor: Text }

// The agreement at position `later` rests on the one that was to be changed.
pub data RestedOn { later: Size }

// Agreements name their creditors, so two names have to differ by more than their case.
pub fn Closing.find_creditor(self, name: Str) -> Size? {
  key = unicode.name_key(name)
  @liens.find_where(lien => unicode.name_key(lien.creditor) == key)
}

pub fn Closing.find_cost(self, name: Str) -> Size? {
  key = unicode.name_key(name)
  @costs.find_where(cost => unicode.name_key(cost.name) == key)
}

fn Closing.has_name(self, name: Str) -> Bool {
  @find_creditor(name) is not none or @find_cost(name) is not none
}

pub fn Closing.set_date(edit self, date: time.Date?) {
  claim succeeds == every lien in old @liens { fits(lien, date) }
  claim @date == if succeeds { date } else { old @date }
  claim identical(self, Closing { ..old self, date: @date })

  for lien in @liens { check_fits(lien, date) }
  @date = date
}

fn check_fits(lien: Lien, date: time.Date?) {
  if interest.owed(lien, date) is none { fail OwedTooMuch { creditor: lien.creditor } }
}

// Lists a cost after the others.
pub fn Closing.add_cost(edit self, cost: Cost) {
  claim succeeds == (not (old self).has_name(cost.name) and are_within_half(old @costs + [cost]))
  claim @costs == if succeeds { old @costs + [cost] } else { old @costs }
  claim identical(self, Closing { ..old self, costs: @costs })

  if @has_name(cost.name) { fail NameTaken {} }
  @set_costs(@costs + [cost])
}

// Corrects a cost, which keeps its place.
pub fn Closing.replace_cost(edit self, at: Size, cost: Cost) {
  require at < @costs.size

  claim succeeds
    == ((old self).find_creditor(cost.name) is none
      and ((old self).find_cost(cost.name) else at) == at
      and are_within_half((old @costs).with_item_at(at, cost)))
  claim @costs == if succeeds { (old @costs).with_item_at(at, cost) } else { old @costs }
  claim identical(self, Closing { ..old self, costs: @costs })

  if @find_creditor(cost.name) is not none { fail NameTaken {} }
  if @find_cost(cost.name) is some(holder) and holder != at { fail NameTaken {} }
  var changed = copy @costs
  changed[at] = cost
  @set_costs(changed)
}

fn Closing.set_costs(edit self, take changed: List<Cost>) {
  if changed.sum(cost => cost.percent()) > max_percent { fail OverHalf {} }
  @costs = changed
}

pub fn Closing.remove_cost(edit self, at: Size) {
  require at < @costs.size

  claim @costs == (old @costs).without(at)
  claim identical(self, Closing { ..old self, costs: @costs })

  _ = @costs.remove(at)
}

// Lists a claim, and returns its position.
pub fn Closing.add_lien(edit self, lien: Lien) -> Size {
  claim is_same_sale(old self, self)
  claim succeeds == (not (old self).has_name(lien.creditor) and fits(lien, @date))
  claim if fails { identical(self, old self) }
  claim if succeeds {
    @liens[result] == lien and @liens.without(result) == old @liens
  }

  claim if succeeds { is_last_of_its_day(@liens, result) }

  // Each agreement is still between the claims that it was between.
  claim has_same_creditors(self, old @liens, old @agreements)

  if @has_name(lien.creditor) { fail NameTaken {} }
  check_fits(lien, @date)
  (from, to) = (@liens.size, place_for(@liens, lien))
  @liens.insert(to, lien)
  @agreements = @agreements.map(each => after_move(each, from, to))
  to
}

// Corrects a claim, and returns its position, which a new date may have changed.
pub fn Closing.replace_lien(edit self, from: Size, lien: Lien) -> Size {
  require from < @liens.size

  claim is_same_sale(old self, self)
  claim succeeds
    == (((old self).find_creditor(lien.creditor) else from) == from
      and (old self).find_cost(lien.creditor) is none
      and fits(lien, @date))
  claim if fails { identical(self, old self) }
  claim if succeeds {
    @liens[result] == lien and @liens.without(result) == (old @liens).without(from)
  }

  claim if succeeds {
    if (old @liens)[from].recorded == lien.recorded {
      result == from
    } else {
      is_last_of_its_day(@liens, result)
    }
  }

  // The corrected claim keeps its agreements, and so do the others.
  claim if succeeds {
    has_same_creditors(self, (old @liens).with_item_at(from, lien), old @agreements)
  }

  if @find_creditor(lien.creditor) is some(holder) and holder != from { fail NameTaken {} }
  if @find_cost(lien.creditor) is not none { fail NameTaken {} }
  check_fits(lien, @date)

  // It keeps its turn among the claims of its day.
  if @liens[from].recorded == lien.recorded {
    @liens[from] = lien
    return from
  }

  _ = @liens.remove(from)
  to = place_for(@liens, lien)
  @liens.insert(to, lien)
  @agreements = @agreements.map(each => after_move(each, from, to))
  to
}

// Removes a claim, and the agreements that its creditor is a party to.
pub fn Closing.remove_lien(edit self, who: Size) {
  require who < @liens.size

  claim is_same_sale(old self, self)
  claim @liens == (old @liens).without(who)

  // The other agreements are still between the claims that they were between.
  spec kept = (old @agreements).filter(each => not each.involves(who))
  claim has_same_creditors(self, old @liens, kept)

  _ = @liens.remove(who)
  end = @liens.size
  @agreements =
    @agreements.filter(each => not each.involves(who)).map(each => after_move(each, who, end))
}

// Adds an agreement after the others, even if it contradicts them.
pub fn Closing.draft(edit self, agreement: Agreement) {
  require agreement.yielder < @liens.size, agreement.lifted < @liens.size

  claim @liens == old @liens and @agreements == old @agreements + [agreement]
  claim spares_third_parties(old self, self, agreement)

  @agreements.push(agreement)
}

// Returns the last agreement that stands in the way of changing this one. A later agreement between
// one of its creditors and a third trades the places that this one left, so a change here would
// reach the third. That's so under a contradiction too, since the payouts come back once it's
// settled.
pub fn Closing.obstacle(self, at: Size) -> Size? {
  require at < @agreements.size

  claim (result is none) == nothing_rests_on(@agreements, at)

  // An obstacle is always a later agreement, so withdrawing from the end settles any contradiction.
  claim if result is some(later) {
    at < later < @agreements.size and rests_on(@agreements[later], @agreements[at])
  }

  one = @agreements[at]
  last = try @agreements.find_last_where(each => {
    one.involves(each.yielder) != one.involves(each.lifted)
  })

  if last > at { last } else { none }
}

pub fn Closing.withdraw(edit self, at: Size) {
  require at < @agreements.size

  claim succeeds == ((old self).obstacle(at) is none)
  claim @liens == old @liens
  claim @agreements == if succeeds { (old @agreements).without(at) } else { old @agreements }
  claim spares_third_parties(old self, self, (old @agreements)[at])

  if @obstacle(at) is some(later) { fail RestedOn { later } }
  proof if nothing_rests_on(@agreements, at) { can_be_taken_out(as_owed(self), @agreements, at) }
  _ = @agreements.remove(at)
}

pub fn Closing.set_limit(edit self, at: Size, limit: Debt?) {
  require at < @agreements.size

  claim succeeds == ((old self).obstacle(at) is none)
  claim @liens == old @liens and @agreements.without(at) == (old @agreements).without(at)
  claim if succeeds {
    @agreements[at] == Agreement { ..(old @agreements)[at], limit }
  }

  claim if fails { identical(self, old self) }
  claim spares_third_parties(old self, self, (old @agreements)[at])
  claim if succeeds { keeps_to_its_limit(as_owed(self), @agreements, at) }

  if @obstacle(at) is some(later) { fail RestedOn { later } }
  spec before = @agreements
  @agreements[at].limit = limit
  proof a_limit_can_be_changed(as_owed(self), before, @agreements, at)
}

// A claim goes after those that were recorded on the same day.
fn place_for(liens: [Lien], lien: Lien) -> Size {
  liens.find_where(other => other.recorded > lien.recorded) else liens.size
}

// Renumbers an agreement's creditors for when the claim at `from` has moved to `to`.
fn after_move(agreement: Agreement, from: Size, to: Size) -> Agreement {
  Agreement {
    yielder: position_after_move(agreement.yielder, from, to),
    lifted: position_after_move(agreement.lifted, from, to),
    limit: agreement.limit,
  }
}

fn position_after_move(who: Size, from: Size, to: Size) -> Size {
  if who == from { return to }
  if from < who <= to { who - 1 } else if to <= who < from { who + 1 } else { who }
}
