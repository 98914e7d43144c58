import ./desk { Desk, rows_of }
import ./typing { clear, down, escape, up }

test "each price has a column that adds up, and agreements show what they change" {
  var desk = Desk.with_house()
  rows = rows_of(desk.press("l{up}\rc"))
  expect rows[2] == "Sale price 240,000.00 260,000.00 280,000.00 300,000.00 320,000.00"
  expect rows[4..9] == [
    "First Bank 210,000.00 220,000.00 220,000.00 220,000.00 230,000.00",
    "by agreement -30,000.00 -30,000.00 -30,000.00 -30,000.00 -20,000.00",
    "Credit Union 0.00 10,000.00 30,000.00 50,000.00 60,000.00",
    "Roofer 30,000.00 30,000.00 30,000.00 30,000.00 30,000.00",
    "by agreement +30,000.00 +30,000.00 +30,000.00 +30,000.00 +20,000.00",
  ]
  expect rows.has("Total 240,000.00 260,000.00 280,000.00 300,000.00 320,000.00")
}

test "the arrows slide the range, and r sets it" {
  var desk = Desk.with_house()
  expect desk.press("c\x1b[C\x1b[C").contains("Seller 0.00 0.00 0.00 0.00 20,000.00")
  expect desk.press("\x1b[D").contains("Sale price 260,000.00")
  expect desk.press("r{clear}100\r{clear}100\r").contains("has to be above the lowest")
  expect desk.press("{clear}500\r").contains("Sale price 100.00 200.00 300.00 400.00 500.00")
  expect desk.press(escape).contains("Ladder") and desk.session.focused_name() == "ladder"
}

test "a new price moves the columns, and undoing it leaves them there" {
  var desk = Desk.with_lifted_house()
  prices = "Sale price 400,000.00 450,000.00 500,000.00 550,000.00 600,000.00"
  rows = rows_of(desk.press("cp500000\r"))
  expect rows.has(prices)
  expect rows.has("Seller 60,000.00 110,000.00 160,000.00 210,000.00 260,000.00")

  undone = desk.press("u")
  expect undone.contains("Expected price $280,000.00") and rows_of(undone).has(prices)
}

test "a narrow screen has fewer columns, and cuts no figure" {
  var desk = Desk.with_house()
  desk.session.resize((56, 24))
  expect desk.press("c").contains("Sale price 240,000.00 280,000.00 320,000.00\n")
}

test "a wide screen has nine prices" {
  var desk = Desk.with_lifted_house()
  desk.session.resize((130, 24))
  rows = rows_of(desk.press("c"))
  prices = List.filled_by(9, at => "{240 + 10 * at},000.00")
  expect rows.has("Sale price {prices.join(" ")}")
  expect rows.has(
    "Credit Union 0.00 0.00 10,000.00 20,000.00 30,000.00 40,000.00 50,000.00 60,000.00 60,000.00"
  )
}

test "a contradiction is named here too, and nothing is compared" {
  var desk = Desk.with_house()
  screen = desk.press("l\r{down}l\rc")
  expect screen.contains("Agreements 1 and 2 go in a circle") and not screen.contains("Sale price")
}

test "it needs a price to start from" {
  var desk = Desk()
  expect desk.press("c").contains("enter the expected price first")
}

test "two claims of one bank can be told apart" {
  var desk = Desk()
  _ = desk.press("aFirst National Bank mortgage\r250000\r2015-03-02\r")
  screen = desk.press("aFirst National Bank overdraft\r60000\r2018-09-14\rp280000\rc")
  expect screen.contains("mortgage") and screen.contains("overdraft")
}

test "at 80 by 24, q is on the same line as quit" {
  var desk = Desk.with_house()
  expect desk.press("c").contains("q quit")
}
