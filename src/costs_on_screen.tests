// Costs, as the officer enters and sees them.
import ./desk { Desk, down, end, home, up }

fn rows_of(screen: Str) -> List<Text> {
  screen.lines().map(row => Text(row.replace("─", "").trim()))
}

test "costs head the ladder, and the claims get what's left" {
  var desk = Desk.on_elm_street()
  screen = desk.press("")
  expect rows_of(screen)[3..10] == [
    "Property tax (cost) 4,200.00 4,200.00 ██████████",
    "Commission (cost, 6%) 19,200.00 19,200.00 ██████████",
    "Title fee (cost) 1,800.00 1,800.00 ██████████",
    "1 First Bank 2015-03-02 250,000.00 250,000.00 ██████████",
    "2 Credit Union 2018-09-14 60,000.00 44,800.00 ███████░░░",
    "The money runs out here, $15,200.00 short of that rung",
    "3 Roofer 2023-06-30 30,000.00 0.00 ░░░░░░░░░░",
  ]
  expect screen.contains("Seller's remainder 0.00\nTotal 320,000.00")
  expect screen.contains("Roofer: $0.00 of $30,000.00, in full from a price of $368,085.11.")
  expect desk.press("{home}{down}").contains("Commission: a cost of 6% of the price")
}

test "the comparison works each cost out at each price" {
  var desk = Desk.on_elm_street()
  screen = desk.press("c")
  expect screen.contains("Sale price 280,000.00 300,000.00 320,000.00 340,000.00 360,000.00")
  expect screen.contains("Commission 16,800.00 18,000.00 19,200.00 20,400.00 21,600.00\n(cost, 6%)")
  expect screen.contains("Credit Union 7,200.00 26,000.00 44,800.00 60,000.00 60,000.00")
  expect screen.contains("Roofer 0.00 0.00 0.00 3,600.00 22,400.00")
  expect desk.press("\x1b[C").contains("Seller 0.00 0.00 0.00 0.00 11,200.00")
}

test "the list has a row for each cost, the same by record and as agreed" {
  var desk = Desk.on_elm_street()
  _ = desk.press("l{up}\r")
  expect desk.list().ends_with("""
    Creditor                     Owed   By record   As agreed
    Property tax (cost)      4,200.00    4,200.00    4,200.00
    Commission (cost, 6%)   19,200.00   19,200.00   19,200.00
    Title fee (cost)         1,800.00    1,800.00    1,800.00
    First Bank             250,000.00  250,000.00  220,000.00
    Credit Union            60,000.00   44,800.00   44,800.00
    Roofer                  30,000.00        0.00   30,000.00
    Seller's remainder                       0.00        0.00
    Total                              320,000.00  320,000.00

    """)
}

test "the money can run out among the costs" {
  var desk = Desk.on_elm_street()
  expect rows_of(desk.press("p5000\r"))[3..7] == [
    "Property tax (cost) 4,200.00 4,200.00 ██████████",
    "Commission (cost, 6%) 300.00 300.00 ██████████",
    "Title fee (cost) 1,800.00 500.00 ██░░░░░░░░",
    "The money runs out here, $1,300.00 short of that rung",
  ]
  expect desk.paid() == [0, 0, 0]
  expect desk.press("p0\r").contains("Commission (cost, 6%) 0.00 0.00\n")
}

test "a cost can't be lifted, or lifted over" {
  var desk = Desk.on_elm_street()
  expect desk.press("p5000\r{home}{down.repeat(each(0..3))}l").contains("A cost can't be lifted")
  expect desk.press("{home}{down.repeat(3)}l").contains("No other creditor is above that rung")
  expect desk.app.prompt is none

  _ = desk.press("{end}l")
  some(:lift(form)) = desk.app.prompt else panic("the dialog is open")
  expect form.above.map(who => Text(desk.app.closing.name(who))) == ["First Bank", "Credit Union"]
}

test "under a contradiction, no cost is shown as paid" {
  var desk = Desk.on_elm_street()
  screen = desk.press("l\r{down}l\r{home}")
  expect screen.contains("Property tax (cost) 4,200.00\nCommission (cost, 6%) 19,200.00\n")
  expect not desk.press("c").contains("Commission")
}
