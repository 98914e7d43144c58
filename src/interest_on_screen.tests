// Interest and the closing date, as the officer enters and sees them.
import ./desk { Desk }
import ./typing { clear, down, end, up }

// Elm Street, with First Bank selected, whose claim grows by $41.10 a day.
fn Desk.with_interest() -> Desk {
  var desk = Desk.on_elm_street()
  _ = desk.press("{up}{up}e\r\r\t41.10\r2028-02-15\r")
  desk
}

test "t sets the closing date, and a claim is owed its interest to that day" {
  var desk = Desk.with_interest()
  (date, owed) = each(
    ("2028-02-01", "250,000.00"),
    ("2028-02-15", "250,000.00"),
    ("2028-02-16", "250,041.10"),
    ("2028-03-16", "251,233.00"),
  )
  screen = desk.press("t2029-01-01\rt{date}\r")
  expect screen.contains("Closing date {date}") and desk.press("c").contains("Closing date {date}")
  expect screen.contains("1 First Bank 2015-03-02 {owed} {owed}")
  expect screen.contains("First Bank: ${owed} of ${owed}")

  cleared = desk.press("ct\r")
  expect cleared.contains("Cleared the closing date") and not cleared.contains("Closing date")
  expect cleared.contains("1 First Bank 2015-03-02 250,000.00 250,000.00")
}

test "a claim is edited as it was entered, and may lose its interest again" {
  var desk = Desk.with_interest()
  before = desk.press("t2028-03-16\r")
  expect desk.paid() == [251_233, 43_567, 0]

  form = desk.press("e")
  expect form.contains("Amount 250,000.00") and form.contains("Per day 41.10")
  expect desk.press(each("\r\r\r", "\r\r{down}\r\r")) == before

  _ = desk.press("e\r\r\t{clear}\r{clear}\r")
  expect desk.paid() == [250_000, 44_800, 0]
}

test "interest ranks with its claim, and a limit stays the dollars written" {
  var desk = Desk.with_interest()
  _ = desk.press("t2028-03-16\r{end}e\r\r\t10\r2028-02-15\r")
  dialog = desk.press("l{up}")
  expect dialog.contains("Roofer $0.00 → $30,300.00")
  expect dialog.contains("First Bank $251,233.00 → $220,933.00")
  expect desk.press("\r").contains("1 Roofer 2023-06-30 30,300.00 30,300.00")
  expect desk.paid() == [220_933, 43_567, 30_300]
  expect desk.app.closing.expected_payouts()?.costs == [4200, 19_200, 1800]

  list = desk.list()
  expect list.contains("251,233.00  251,233.00  220,933.00")
  expect list.contains("Roofer ($30,300.00, recorded 2023-06-30)")

  expect desk.press("\te30000\r\t{end}").contains("5 rest of Roofer 2023-06-30 300.00 0.00")
  expect desk.paid() == [221_233, 43_567, 30_000] and desk.app.closing.ladder().rungs.size == 5
  expect desk.app.closing.expected_payouts()?.costs == [4200, 19_200, 1800]
}

test "interest or a date that breaks a rule is explained, and changes nothing" {
  (keys, why) = each(
    ("aX\r5\r2020-01-01\t10\r\r", "Give both the daily sum and the good-through date"),
    ("aX\r5\r2020-01-01\t\r2028-02-15\r", "Give both the daily sum and the good-through date"),
    ("aX\r5\r2020-01-01\t0\r2028-02-15\r", "The daily sum has to be above zero"),
    ("aX\r5\r2020-01-01\t0.005\r2028-02-15\r", "Write the daily sum in dollars and cents"),
    ("aX\r5\r2020-01-01\t10\r2027-02-29\r", "Write a real good-through date"),
    ("t2027-02-29\r", "Write a real date"),
  )
  var desk = Desk.on_elm_street()
  before = copy desk.app.closing
  expect desk.press(keys).contains(why) and desk.app.closing == before
}

test "a claim is never owed more than the largest amount" {
  most = "92,233,720,368,547,758.07"
  var desk = Desk()
  _ = desk.press("aA\r{most}\r2015-01-01\t0.01\r2028-02-15\r")
  expect desk.press("t2028-02-15\r").contains("Closing date 2028-02-15")

  before = copy desk.app.closing
  keys =
    each("t2028-02-16\r", "e\r\r\t\r{clear}2028-02-14\r", "aB\r1\r2015-01-01\t{most}\r2028-02-14\r")
  expect desk.press(keys).contains("would be owed more than ${most}.")
    and desk.app.closing == before
}

const not_counted = "Interest isn't counted: no closing date."

test "the ladder, the comparison and the list say so just while interest lacks a closing date" {
  (keys, is_said) = each(
    ("", true),
    ("t2028-02-01\r", false),
    ("t2028-02-15\r", false),
    ("t2028-03-16\rt\r", true),
    ("d", false),
  )
  var desk = Desk.with_interest()
  expect desk.press(keys).contains(not_counted) == is_said
  expect desk.press("c").contains(not_counted) == is_said
  expect desk.list().contains(not_counted) == is_said
}

test "the selected claim shows the amount entered, the days, the daily sum and the interest" {
  var desk = Desk.with_interest()
  expect desk.press("")
    .contains("Owed $250,000.00 and 0 days at $41.10, or $0.00, after 2028-02-15.")
  expect desk.press("t2028-02-16\r").contains("$250,000.00 and 1 day at $41.10, or $41.10,")

  thirty_days = "$250,000.00 and 30 days at $41.10, or $1,233.00,"
  expect desk.press("t2028-03-16\r").contains(thirty_days)
  expect not desk.press(down).contains(" days at ")

  // That's no payout, so a contradiction doesn't hold it back.
  screen = desk.press("{end}l\r{down}l\r{up}")
  expect screen.contains("No payouts until") and screen.contains(thirty_days)
}

test "the list gives the closing date, and each claim's interest" {
  var desk = Desk()
  _ = desk.press("aA\r100\r2015-01-01\t1.50\r2028-02-15\raB\r50\r2016-01-01\r")
  _ = desk.press("aC\r30\r2017-01-01\t2\r2028-04-01\rt2028-03-16\r")
  expect desk.list() == """
    AGREEMENTS NEEDED

    Closing date 2028-03-16

    None. The claims are paid in recording order.

    INTEREST

    A: $100.00 and 30 days at $1.50, or $45.00, after 2028-02-15.
    C: $30.00 and 0 days at $2.00, or $0.00, after 2028-04-01.

    """
}
