// Whole sittings of random work at the screen, with the rules checked after each action.
import ./closing { Closing }
import ./desk { Desk, clear, down, escape, up }
import ./money { Usd }
import ./samples { Few }

type Steps = Int where 0 <= it <= 4

type Action =
  | add(Few, year: Steps)
  | correct(rung: Steps, Few, year: Steps)
  | delete(rung: Steps)
  | lift(rung: Steps, over: Steps, limit: Few?)
  | lift_wholly(rung: Steps, over: Steps)
  | limit(agreement: Steps, Few?)
  | withdraw(agreement: Steps)
  | price(Few)
  | undo

const home = "\x1b[H"
const end = "\x1b[F"

fn thousands(count: Few?) -> Text {
  if count is some(n) { "{n}0000" } else { "" }
}

fn Desk.act(edit self, action: Action, turn: Int) -> Text {
  list = if action is :limit(_, _) | :withdraw(_) { "agreements" } else { "ladder" }
  for _ in 0..2 {
    if @session.focused_name() != list { _ = @press("\t") }
  }

  if action is :limit(_, _) | :withdraw(_) and @app.closing.agreements.is_empty() {
    return @press("")
  }

  keys = match action {
    :add(amount, year) => "aLender {turn}\r{thousands(amount)}\r202{year}-01-01\r"
    :correct(rung, amount, year) =>
      "{home}{down.repeat(rung)}e\r{clear}{thousands(amount)}\r{clear}202{year}-01-01\r"
    :delete(rung) => "{home}{down.repeat(rung)}d"
    :lift(rung, over, limit) => "{end}{up.repeat(rung)}l{up.repeat(over)}{thousands(limit)}\r"
    :lift_wholly(rung, over) => "{end}{up.repeat(rung)}l{up.repeat(over)}\r"
    :limit(at, limit) => "{home}{down.repeat(at)}e{clear}{thousands(limit)}\r"
    :withdraw(at) => "{home}{down.repeat(at)}d"
    :price(price) => "p{thousands(price)}\r"
    :undo => "u"
  }

  _ = @press(keys)
  @press(escape)
}

// The creditors whose payout differs at some price, if both closings have payouts.
fn affected(before: Closing, after: Closing) -> Set<Int> {
  var creditors = Set<Int>()
  for step in 0..60 {
    price = Usd(step * 10_000)
    (some(had), some(has)) = (before.payouts(price), after.payouts(price)) else break
    expect had.seller == has.seller
    for who, paid in has.creditors {
      if paid != had.creditors[who] { creditors.add(who) }
    }
  }

  creditors
}

test "whatever is done, the screen adds up and agreements reach only their two creditors" (
  actions: List<Action>,
) {
  var desk = Desk.with_house()
  for turn, action in actions.first_items(12) {
    before = copy desk.app.closing
    screen = desk.act(action, turn)
    after = desk.app.closing

    if after.contradictions().is_empty() {
      if after.price is some(price) { expect screen.contains("Total {money.figure(price)}\n") }
    } else {
      expect screen.contains("Agreements ") and screen.contains("No payouts until")
      expect not screen.contains("Total") and not screen.contains("█") and not screen.contains("░")
    }

    if after.liens == before.liens and after.agreements != before.agreements {
      reached = affected(before, after)
      either = before.agreements + after.agreements
      expect reached.size == 0
        or either.any(one => reached == Set.of([Int(one.yielder), one.lifted]))
    }
  }
}

test "no key, click or size of screen makes it panic" (choices: List<u8>, columns: u8, rows: u8) {
  var desk = Desk.with_house()
  _ = desk.press("l\r")
  desk.session.resize((Int(columns), Int(rows) % 50))
  for choice in choices.first_items(40) {
    _ = desk.press("")
    events = desk.session.active_events()
    desk.session.send_event(events[choice % events.size])
  }

  _ = desk.press("")
}
