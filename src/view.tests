import ./desk { Desk, clear, escape, up }

test "p sets the price" {
  var desk = Desk()
  expect desk.press("").contains("Expected price not set")
  expect desk.press("p250000\r").contains("Expected price $250,000.00")
}

test "a price that can't be read is explained, and Esc keeps the old one" {
  var desk = Desk()
  expect desk.press("p100\rp12,50\r").contains("Write the price in dollars and cents")
  expect desk.press(escape).contains("Expected price $100.00") and desk.app.prompt is none
}

test "the ladder shows where the money runs out" {
  var desk = Desk.with_house()
  rows = desk.press("").lines().map(row => Text(row.replace("─", "").trim()))
  expect rows[3..7] == [
    "1 First Bank 2015-03-02 250,000.00 250,000.00 ██████████",
    "2 Credit Union 2018-09-14 60,000.00 30,000.00 █████░░░░░",
    "The money runs out here, $30,000.00 short of that rung",
    "3 Roofer 2023-06-30 30,000.00 0.00 ░░░░░░░░░░",
  ]
  expect rows.has("Seller's remainder 0.00") and rows.has("Total 280,000.00")
}

test "the seller gets what the claims leave" {
  var desk = Desk.with_house()
  screen = desk.press("p340000.01\r")
  expect screen.contains("Seller's remainder 0.01") and not screen.contains("runs out")
}

test "a bar doesn't hide a cent" {
  var desk = Desk.with_house()
  expect desk.press("p0.01\r").contains("250,000.00 0.01 █░░░░░░░░░")
  expect desk.press("p249999.99\r").contains("250,000.00 249,999.99 █████████░")
}

test "a claim that can't be read is explained, and isn't listed" {
  (keys, why) = each(
    ("a \r5\r2020-01-01\r", "Give the creditor a name"),
    ("aX\r0\r2020-01-01\r", "The amount has to be above zero"),
    ("aX\r5\r2023-02-29\r", "Write a real date"),
    ("a roofer\r5\r2020-01-01\r", "Another claim has that name"),
  )
  var desk = Desk.with_house()
  expect desk.press(keys).contains(why) and desk.app.closing.liens.size == 3
}

test "e corrects the selected claim, and d deletes it" {
  var desk = Desk.with_house()
  expect desk.press("e\r\r{clear}2010-01-01\r").contains("1 Roofer 2010-01-01 30,000.00 30,000.00")
  screen = desk.press("{up}d")
  expect screen.contains("Removed Roofer") and screen.contains("1 First Bank")
  expect desk.press("ddd").contains("No claims yet")
}
