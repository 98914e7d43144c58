// Costs, as the officer enters and sees them.
import ./desk { Desk, rows_of }
import ./typing { clear, down, end, home, up }

test "costs head the ladder, and the claims get what's left" {
  var desk = Desk.on_elm_street()
  screen = desk.press("")
  expect rows_of(screen)[3..10] == [
    "Property tax (cost) 4,200.00 4,200.00 ██████████",
    "Commission (cost, 6%) 19,200.00 19,200.00 ██████████",
    "Title fee (cost) 1,800.00 1,800.00 ██████████",
    "1 First Bank 2015-03-02 250,000.00 250,000.00 ██████████",
    "2 Credit Union 2018-09-14 60,000.00 44,800.00 ███████░░░",
    "The money runs out here, $15,200.00 short of that rung",
    "3 Roofer 2023-06-30 30,000.00 0.00 ░░░░░░░░░░",
  ]
  expect screen.contains("Seller's remainder 0.00\nTotal 320,000.00")
  expect screen.contains("Roofer: $0.00 of $30,000.00, in full from a price of $368,085.11.")
  expect desk.press("{home}{down}").contains("Commission: a cost of 6% of the price")
}

test "the comparison works each cost out at each price" {
  var desk = Desk.on_elm_street()
  screen = desk.press("c")
  expect screen.contains("Sale price 280,000.00 300,000.00 320,000.00 340,000.00 360,000.00")
  expect screen.contains("Commission 16,800.00 18,000.00 19,200.00 20,400.00 21,600.00\n(cost, 6%)")
  expect screen.contains("Credit Union 7,200.00 26,000.00 44,800.00 60,000.00 60,000.00")
  expect screen.contains("Roofer 0.00 0.00 0.00 3,600.00 22,400.00")
  expect desk.press("\x1b[C").contains("Seller 0.00 0.00 0.00 0.00 11,200.00")
}

test "the list has a row for each cost, the same by record and as agreed" {
  var desk = Desk.on_elm_street()
  _ = desk.press("l{up}\r")
  expect desk.list().ends_with("""
    Creditor                     Owed   By record   As agreed
    Property tax (cost)      4,200.00    4,200.00    4,200.00
    Commission (cost, 6%)   19,200.00   19,200.00   19,200.00
    Title fee (cost)         1,800.00    1,800.00    1,800.00
    First Bank             250,000.00  250,000.00  220,000.00
    Credit Union            60,000.00   44,800.00   44,800.00
    Roofer                  30,000.00        0.00   30,000.00
    Seller's remainder                       0.00        0.00
    Total                              320,000.00  320,000.00

    """)
}

test "the money can run out among the costs" {
  var desk = Desk.on_elm_street()
  expect rows_of(desk.press("p5000\r"))[3..7] == [
    "Property tax (cost) 4,200.00 4,200.00 ██████████",
    "Commission (cost, 6%) 300.00 300.00 ██████████",
    "Title fee (cost) 1,800.00 500.00 ██░░░░░░░░",
    "The money runs out here, $1,300.00 short of that rung",
  ]
  expect desk.paid() == [0, 0, 0]
  expect desk.press("p0\r").contains("Commission (cost, 6%) 0.00 0.00\n")
}

test "a cost can't be lifted, or lifted over" {
  var desk = Desk.on_elm_street()
  expect desk.press("p5000\r{home}{down.repeat(each(0..3))}l").contains("A cost can't be lifted")
  expect desk.press("{home}{down.repeat(3)}l").contains("No other creditor is above that rung")
  expect desk.app.prompt is none

  _ = desk.press("{end}l")
  some(:lift(form)) = desk.app.prompt else panic("the dialog is open")
  expect form.above.map(who => Text(desk.app.closing.name(who))) == ["First Bank", "Credit Union"]
}

test "under a contradiction, no cost is shown as paid" {
  var desk = Desk.on_elm_street()
  screen = desk.press("l\r{down}l\r{home}")
  expect screen.contains("Property tax (cost) 4,200.00\nCommission (cost, 6%) 19,200.00\n")
  expect not desk.press("c").contains("Commission")
}

test "a cost that breaks a rule is explained, and changes nothing" {
  (keys, why) = each(
    ("oFee\r0\r", "The cost has to be above zero"),
    ("oFee\r0%\r", "The cost has to be above zero"),
    ("oFee\r-1%\r", "Write a percentage above zero"),
    ("oFee\r2.5555%\r", "three decimals at most"),
    ("oFee\r44.001%\r", "may not pass 50%"),
    ("oFee\r60%\r", "may not pass 50%"),
    ("oFee\rsix\r", "Write an amount like"),
    ("o \r5\r", "Give the cost a name"),
    ("oroofer\r5\r", "A claim or another cost has that name"),
    ("oroofer\r1%\r", "A claim or another cost has that name"),
    ("oTitle\u{a0}FEE\r5\r", "A claim or another cost has that name"),
    ("{home}e\r{clear}44.001%\r", "may not pass 50%"),
    ("aCommission\r5\r2020-01-01\r", "A cost has that name"),
  )
  var desk = Desk.on_elm_street()
  before = copy desk.app.closing
  expect desk.press(keys).contains(why) and desk.app.closing == before
}

test "e corrects a cost in its place, d deletes it, and u undoes each" {
  var desk = Desk.on_elm_street()
  before = copy desk.app.closing
  expect desk.press("oFee\r44%\r").contains("Fee (cost, 44%) 140,800.00 140,800.00")
  expect desk.press("e").contains("Amount 44%")
  expect desk.press("\r{clear}1.425%\r").contains("Fee (cost, 1.425%) 4,560.00 4,560.00")
  expect rows_of(desk.press("{home}e\r{clear}1%\r"))[3]
    .starts_with("Property tax (cost, 1%) 3,200.00")
  expect desk.press("d").contains("Removed Property tax. Press u")
  expect desk.app.closing.costs.map(cost => Text(cost.name)) == ["Commission", "Title fee", "Fee"]
  _ = desk.press("uuuu")
  expect desk.app.closing == before
}

test "costs can be changed whatever agreements stand" {
  var desk = Desk.on_elm_street()
  _ = desk.press(each("l\rl\r", "l\r{down}l\r"))
  agreed = copy desk.app.closing.agreements
  _ = desk.press("oFee\r5\r{home}d{home}e\r{clear}7%\r")
  expect desk.app.closing.costs.map(cost => cost.amount_at(100)) == [7, 1800, 5]
  expect agreed.size == 2 and desk.app.closing.agreements == agreed
}

test "a cost can be entered before any claim or price" {
  var desk = Desk()
  expect desk.press("oTax\r5\roAgent\r6%\r").contains("Tax (cost) 5.00\nAgent (cost, 6%)\n")
  expect desk.press("p100\r").contains("Seller's remainder 89.00")
}

test "a cent more on the price can leave a claim short again" {
  var desk = Desk()
  _ = desk.press("oListing\r3%\roSelling\r3%\raAlder\r94000.47\r2015-01-01\r")
  screen = desk.press("p100000.49\r")
  expect screen.count("3%) 3,000.01 3,000.01") == 2 and not screen.contains("runs out")
  expect screen.contains("Alder: $94,000.47 of $94,000.47, in full from a price of $100,000.51.")
  expect desk.press("p100000.50\r").count("3%) 3,000.02 3,000.02") == 2
  expect desk.paid() == [94_000.46]
}
