// The sellers and their shares, as the officer enters and sees them.
import ./desk { Desk, equal_rows, foot }
import ./money
import ./typing { down, end, escape, up }

test "n gives each seller a row in place of the remainder" {
  var desk = Desk.on_elm_street()
  in_full: List<money.Amount> = [250_000, 60_000, 30_000]
  two = desk.press("p380000\rn2\r")
  expect foot(two) == ["Seller 1 of 2 5,600.00", "Seller 2 of 2 5,600.00", "Total 380,000.00"]
  expect not two.contains("Seller's remainder") and desk.paid() == in_full

  expect foot(desk.press("n4\r")) == equal_rows(4, "2,800.00", "380,000.00")
  expect desk.paid() == in_full

  expect foot(desk.press("n1\r")) == ["Seller's remainder 11,200.00", "Total 380,000.00"]
  expect desk.paid() == in_full
}

test "the comparison shares the remainder at each price, and n there keeps its range" {
  var desk = Desk.on_elm_street()
  prices = "360,000.00 380,000.00 400,000.00 420,000.00 440,000.00"
  expect foot(desk.press("p400000\rn2\rc"))
    == equal_rows(2, "0.00 5,600.00 15,000.00 24,400.00 33,800.00", prices)
  expect foot(desk.press("n4\r"))
    == equal_rows(4, "0.00 2,800.00 7,500.00 12,200.00 16,900.00", prices)
  expect desk.press("\x1b[Cn3\r").contains("Sale price 380,000.00")
}

test "sellers who get nothing still have their rows" {
  var desk = Desk.on_elm_street()
  screen = desk.press("n3\r")
  expect foot(screen) == equal_rows(3, "0.00", "320,000.00")
  expect screen.contains("Credit Union 2018-09-14 60,000.00 44,800.00")
  expect screen.contains("Roofer: $0.00 of $30,000.00, in full from a price of $368,085.11.")
}

test "interest comes out of each share, and an agreement doesn't" {
  var desk = Desk.on_elm_street()
  screen = desk.press("p400000\rn3\r{up}{up}e\r\r\t41.10\r2028-02-15\r{end}l{up}\r")
  expect foot(screen) == equal_rows(3, "10,000.00", "400,000.00")
  expect foot(desk.press("t2028-03-16\r")) == equal_rows(3, "9,589.00", "400,000.00")

  list = desk.list()
  expect foot(list) == equal_rows(3, "9,589.00 9,589.00", "400,000.00 400,000.00")
  expect list.count("To be signed by") == 1 and list.contains("1. To be signed by First Bank")
}

test "a remainder that doesn't divide evenly still adds up to the price" {
  var desk = Desk.on_elm_street()
  expect foot(desk.press("p400001\rn4\r")) == [
    "Seller 1 of 4 7,500.24",
    "Seller 2 of 4 7,500.24",
    "Seller 3 of 4 7,500.23",
    "Seller 4 of 4 7,500.23",
    "Total 400,001.00",
  ]
}

test "any other number of sellers is refused, and leaves nothing to undo" {
  var desk = Desk()
  typed = each("0", "5", "-2", "2.5", "two", "", " ", "+2", "1 2", "18446744073709551618")
  expect desk.press("n{typed}\r").contains("as a whole number from 1 to 4")
  _ = desk.press(escape)
  expect desk.press("u").contains("There's nothing to undo") and desk.app.closing.seller_count == 1
}

test "n starts empty, and the same number again is no change" {
  var desk = Desk()
  expect desk.press("n 2 \r").contains("This closing has 2 sellers.")
  expect desk.press("n").contains("Sellers 1 to 4, who own equal parts")
  _ = desk.press("2\ru")
  expect desk.app.closing.seller_count == 1
}

test "under a contradiction, the number can be changed but no share is shown" {
  var desk = Desk.on_elm_street()
  expect not desk.press("l\r{down}l\rn2\r{each("", "c")}").contains("Seller")
  expect desk.app.closing.seller_count == 2 and desk.app.closing.agreements.size == 2
}
