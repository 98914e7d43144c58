// What the officer is told of agreements that don't do what they seem to say.
import ./desk { Desk, up }
import ./money

const end = "\x1b[F"

// Alder, Birch and Cedar, in that order, who are owed $100,000 each.
fn Desk.with_trees(price: Str) -> Desk {
  var desk = Desk()
  _ = desk.press("aAlder\r100000\r2015-01-01\raBirch\r100000\r2016-01-01\r")
  _ = desk.press("aCedar\r100000\r2017-01-01\rp{price}\r")
  desk
}

fn Desk.list(edit self) -> Text {
  _ = @press("s")
  @app.list_to_save.take() else panic("nothing contradicts")
}

fn Desk.paid(self) -> List<money.Amount> {
  @app.closing.expected_payouts()?.creditors else panic("nothing contradicts")
}

// The numbers of the agreements on this screen that are marked as overtaken.
fn marked(screen: Str) -> List<Int> {
  rows = screen.lines().filter(row => row.contains("gives up its") and row.contains(" overtaken"))
  rows.filter_map(row => row.cut(' ').0.to_int())
}

test "an agreement is marked when its signer comes back ahead by way of a third's place" {
  var desk = Desk.with_trees("100000")
  expect not desk.press("l\r").contains("overtaken")
  expect desk.press("{end}l{up}").contains("Agreement 1 would be overtaken.")
  expect marked(desk.press("\r")) == [1] and desk.paid() == [0, 100_000, 0]

  list = desk.list()
  expect list.count("Overtaken") == 1
  expect list.contains(
    "2017-01-01).\n   Overtaken: Birch can be paid while Cedar is still short.\n\n2. To be"
  )

  expect marked(desk.press("p300000\r")) == [1] and desk.paid() == [100_000, 100_000, 100_000]
  expect not desk.press("\td").contains("overtaken") and desk.app.closing.agreements.size == 1
}

test "an agreement that's overtaken is made good by signing it again" {
  var desk = Desk.with_trees("200000")
  expect marked(desk.press("{up}l\r{end}l{up}\r")) == [1]
  expect desk.paid() == [100_000, 0, 100_000]
  expect not desk.press("{end}l").contains("add up")
  expect not desk.press("\r").contains("overtaken") and desk.paid() == [0, 100_000, 100_000]
  expect not desk.list().contains("Overtaken") and not desk.list().contains("add up")
}
