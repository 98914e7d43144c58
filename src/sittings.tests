// Whole sittings of random work at the screen, with the rules checked after each action.
import ./audit
import ./closing { Closing }
import ./closing_file
import ./costs { Percent }
import ./desk { Desk }
import ./money { Usd }
import ./samples { Few, Thousandths, closing_of }
import ./sellers { SellerCount }
import ./typing { Steps, clear, down, end, escape, home, up }
import ./waterfall { Agreement, Lien }

type Action =
  | add(Few, year: Steps)
  | correct(rung: Steps, Few, year: Steps)
  | delete(rung: Steps)
  | lift(rung: Steps, over: Steps, limit: Few?)
  | lift_wholly(rung: Steps, over: Steps)
  | limit(agreement: Steps, Few?)
  | withdraw(agreement: Steps)
  | price(Few)
  | undo

fn thousands(count: Few?) -> Text {
  if count is some(n) { "{n}0000" } else { "" }
}

fn Desk.tab_to(edit self, list: Str) {
  for _ in 0..2 {
    if @session.focused_name() != list { _ = @press("\t") }
  }
}

fn Desk.act(edit self, action: Action, turn: Int) -> Text {
  list = if action is :limit(_, _) | :withdraw(_) { "agreements" } else { "ladder" }
  @tab_to(list)
  if action is :limit(_, _) | :withdraw(_) and @app.closing.agreements.is_empty() {
    return @press("")
  }

  keys = match action {
    :add(amount, year) => "aLender {turn}\r{thousands(amount)}\r202{year}-01-01\r"
    :correct(rung, amount, year) =>
      "{home}{down.repeat(rung)}e\r{clear}{thousands(amount)}\r{clear}202{year}-01-01\r"
    :delete(rung) => "{home}{down.repeat(rung)}d"
    :lift(rung, over, limit) => "{end}{up.repeat(rung)}l{up.repeat(over)}{thousands(limit)}\r"
    :lift_wholly(rung, over) => "{end}{up.repeat(rung)}l{up.repeat(over)}\r"
    :limit(at, limit) => "{home}{down.repeat(at)}e{clear}{thousands(limit)}\r"
    :withdraw(at) => "{home}{down.repeat(at)}d"
    :price(price) => "p{thousands(price)}\r"
    :undo => "u"
  }

  _ = @press(keys)
  @press(escape)
}

// The creditors whose payout differs at some price. Every amount is a multiple of the step.
fn affected(before: Closing, after: Closing) -> Set<Int> {
  var creditors = Set<Int>()
  for step in 0..=max(60, before.liens.sum(lien => lien.amount.units) / 1_000_000 + 1) {
    price = Usd(step * 10_000)
    (some(had), some(has)) =
      (before.payouts(price), after.payouts(price)) else panic("both are settled")
    expect had.sellers == has.sellers
    for who, paid in has.creditors {
      if paid != had.creditors[who] { creditors.add(who) }
    }
  }

  creditors
}

// The two creditors of the one agreement that was drafted, withdrawn or given another limit.
fn parties_to_change(before: [Agreement], after: [Agreement]) -> Set<Int> {
  if before == after { return Set() }
  if before.size > after.size { return parties_to_change(after, before) }

  var at = 0
  while at < before.size and before[at] == after[at] { at += 1 }
  changed = after[at]
  if before.size == after.size {
    expect changed == Agreement { ..before[at], limit: changed.limit }
    expect after[at + 1..] == before[at + 1..]
  } else {
    expect after[at + 1..] == before[at..]
  }

  Set.of([Int(changed.yielder), changed.lifted])
}

// Returns the closing that these actions leave.
fn check_sitting(actions: [Action]) -> Closing {
  var desk = Desk.with_house()

  // The last closing that had payouts, and the creditors whose agreements have changed since.
  var settled = copy desk.app.closing, parties = Set<Int>()
  for turn, action in actions {
    before = copy desk.app.closing
    screen = desk.act(action, turn)
    after = desk.app.closing
    if after != before { audit.check(after) }

    if after.liens == before.liens {
      parties.add_all(parties_to_change(before.agreements, after.agreements))
    } else {
      // A change to a claim may reach anyone.
      parties.extend(List.filled_by(after.liens.size, who => Int(who)))
    }

    if not after.contradictions().is_empty() {
      expect screen.contains("Agreements ") and screen.contains("No payouts until")
      expect not screen.contains("Total") and not screen.contains("█") and not screen.contains("░")
      continue
    }

    if after.price is some(price) { expect screen.contains("Total {money.figure(price)}\n") }
    if after.liens == settled.liens {
      reached = affected(settled, after)
      expect parties.has_all(reached) and reached.size != 1
    }

    settled = after
    parties.clear()
  }

  desk.app.closing
}

test "whatever is done, the screen adds up and agreements reach only their two creditors" (
  actions: List<Action>,
) {
  _ = check_sitting(actions.first_items(12))
}

// Random actions seldom get into a contradiction and out again, so these sittings begin with one.
test "however a contradiction is settled, third parties are paid as they were before it" (
  changes: List<(Steps, Bool, Few?)>,
) {
  // First Bank yields to Credit Union, which yields to Roofer, and then to First Bank.
  var actions: List<Action> = [:lift_wholly(1, 0), :lift_wholly(0, 1), :lift_wholly(1, 0)]
  expect check_sitting(actions).contradictions().map(each => each.agreements) == [[0, 2]]

  for (at, is_withdrawn, limit) in changes.first_items(4) {
    actions.push(if is_withdrawn { :withdraw(at) } else { :limit(at, limit) })
  }

  _ = check_sitting(actions)
}

test "undo goes back through every change of a sitting" (actions: List<Action>) {
  var desk = Desk.with_house(), earlier = List<Closing>()
  for turn, action in actions.first_items(8).filter(each => each is not :undo) {
    before = copy desk.app.closing
    _ = desk.act(action, turn)
    if desk.app.closing != before { earlier.push(before) }
  }

  for closing in reverse earlier {
    _ = desk.press("u")
    expect desk.app.closing == closing
  }
}

test "no key, click or size of screen makes it panic" (
  choices: List<u8>,
  columns: u8,
  rows: u8,
  seller_count: SellerCount,
) {
  var desk = if each(false, true) { Desk.on_elm_street() } else { Desk.with_house() }
  _ = desk.press("l\rn{seller_count}\r")
  desk.session.resize((Int(columns), Int(rows) % 50))
  for choice in choices.first_items(40) {
    _ = desk.press("")
    events = desk.session.active_events()
    desk.session.send_event(events[choice % events.size])
  }

  _ = desk.press("")
}

type Day = Int where 1 <= it <= 29

type Entry =
  | work(Action)
  | fixed_cost(Few)
  | percent_cost(Thousandths)
  | interest(rung: Steps, per_day: Few, good_through: Day)
  | closing_date(Day?)
  | sellers(SellerCount)

fn Desk.enter(edit self, entry: Entry, turn: Int) -> Text {
  keys = match entry {
    :work(action) => return @act(action, turn)
    :fixed_cost(amount) => "oFee {turn}\r{amount}000\r"
    :percent_cost(rate) => "oFee {turn}\r{Percent.units(rate * 2)}%\r"
    :interest(rung, per_day, day) => {
      @tab_to("ladder")
      _ = @press("{end}{up.repeat(rung)}")
      if @app.selected_row() is :cost(_) or @app.closing.liens.is_empty() { return @press("") }
      "e\r\r\t{clear}{per_day}00.01\r{clear}2028-02-{day.zero_pad(2)}\r"
    }
    :closing_date(some(day)) => "t2028-02-{day.zero_pad(2)}\r"
    :closing_date(none) => "t\r"
    :sellers(count) => "n{count}\r"
  }

  _ = @press(keys)
  @press(escape)
}

// A slow model: the closing that an officer would enter after working out the interest and the
// costs by hand, and the cents that those costs receive. It has one seller, whose remainder the
// officer would divide. Every date for interest is in one month.
fn by_hand(closing: Closing) -> (Closing, List<Int>) {
  liens = closing.liens.map(lien => {
    var amount = lien.amount
    if (lien.interest, closing.date) is (some(letter), some(date)) {
      for day in 1..=29 {
        if letter.good_through.day < day <= date.day { amount += letter.per_day }
      }
    }

    Lien { creditor: lien.creditor, amount, recorded: lien.recorded }
  })

  price = closing.price?.units else 0
  var left = price, received = List<Int>()
  for cost in closing.costs {
    cents = match cost.charge {
      :fixed(amount) => amount.units
      :percent(rate) => (price * rate.units * 2 / 100_000 + 1) / 2
    }

    received.push(min(cents, left))
    left -= min(cents, left)
  }

  var plain = closing_of(liens, closing.agreements)
  plain.price = Usd.units(left)
  (plain, received)
}

test "with costs, interest and sellers, every figure is what working them out by hand would give" (
  entries: [Entry; 10],
  has_remainder: Bool,
) {
  var desk = Desk.on_elm_street(), earlier = List<Closing>()
  _ = desk.press("e\r\r\t1000\r2028-02-10\rt2028-02-20\rl{up}\r")

  // At the second price, there's a remainder to share.
  _ = desk.press("p{if has_remainder { "500,000.01" } else { "320,000" }}\r")
  for turn, entry in entries.filter(each => each is not :work(:undo)) {
    before = copy desk.app.closing
    _ = desk.enter(entry, turn)
    after = desk.app.closing
    if after == before { continue }

    earlier.push(before)
    audit.check(after)
    expect closing_file.decode(closing_file.encode(after)) == after

    (plain, to_costs) = by_hand(after)
    expect after.ladder() == plain.ladder() and after.standings() == plain.standings()
    (paid, expected) = (after.expected_payouts(), plain.expected_payouts())
    expect paid?.creditors == expected?.creditors
    (some(payouts), some(alone)) = (paid, expected) else continue
    expect alone.sellers == [payouts.sellers.sum()]
    expect payouts.costs.map(one => one.units) == to_costs

    // Each seller in turn takes an equal part of what's still there, rounded up.
    var left = alone.sellers[0].units
    for at in 0..after.seller_count {
      expect payouts.sellers[at].units == left.ceil_div(after.seller_count - at)
      left -= payouts.sellers[at].units
    }
  }

  for closing in reverse earlier {
    _ = desk.press("u")
    expect desk.app.closing == closing
  }
}
