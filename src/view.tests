import ./desk { Desk, rows_of }
import ./samples { closing_of, liens_of }
import ./typing { clear, down, end, escape, home, up }
import ./waterfall { Agreement }

test "p sets the price" {
  var desk = Desk()
  expect desk.press("").contains("Expected price not set")
  expect desk.press("p250000\r").contains("Expected price $250,000.00")
}

test "a price that can't be read is explained, and Esc keeps the old one" {
  var desk = Desk()
  expect desk.press("p100\rp12,50\r").contains("Write the price in dollars and cents")
  expect desk.press(escape).contains("Expected price $100.00") and desk.app.prompt is none
}

test "the ladder shows where the money runs out" {
  var desk = Desk.with_house()
  rows = rows_of(desk.press(""))
  expect rows[3..7] == [
    "1 First Bank 2015-03-02 250,000.00 250,000.00 ██████████",
    "2 Credit Union 2018-09-14 60,000.00 30,000.00 █████░░░░░",
    "The money runs out here, $30,000.00 short of that rung",
    "3 Roofer 2023-06-30 30,000.00 0.00 ░░░░░░░░░░",
  ]
  expect rows.has("Seller's remainder 0.00") and rows.has("Total 280,000.00")
}

test "the seller gets what the claims leave" {
  var desk = Desk.with_house()
  screen = desk.press("p340000.01\r")
  expect screen.contains("Seller's remainder 0.01") and not screen.contains("runs out")
}

test "a bar doesn't hide a cent" {
  var desk = Desk.with_house()
  expect desk.press("p0.01\r").contains("250,000.00 0.01 █░░░░░░░░░")
  expect desk.press("p249999.99\r").contains("250,000.00 249,999.99 █████████░")
}

test "below 76 columns, the ladder leaves out its dates and bars" {
  var desk = Desk.with_lifted_house()
  desk.session.resize((76, 24))
  expect rows_of(desk.press(""))
    .has("2 part of First Bank 2015-03-02 220,000.00 220,000.00 ██████████")

  desk.session.resize((75, 24))
  expect rows_of(desk.press(""))[2..8] == [
    "# Creditor Owed Paid",
    "1 Roofer 30,000.00 30,000.00",
    "2 part of First Bank 220,000.00 220,000.00",
    "3 Credit Union 60,000.00 30,000.00",
    "The money runs out here, $30,000.00 short of that rung",
    "4 rest of First Bank 30,000.00 0.00",
  ]
}

test "a claim that can't be read is explained, and isn't listed" {
  (keys, why) = each(
    ("a \r5\r2020-01-01\r", "Give the creditor a name"),
    ("aX\r0\r2020-01-01\r", "The amount has to be above zero"),
    ("aX\r5\r2023-02-29\r", "Write a real date"),
    ("a roofer\r5\r2020-01-01\r", "Another claim has that name"),
  )
  var desk = Desk.with_house()
  expect desk.press(keys).contains(why) and desk.app.closing.liens.size == 3
}

test "e corrects the selected claim, and d deletes it" {
  var desk = Desk.with_house()
  expect desk.press("e\r\r{clear}2010-01-01\r").contains("1 Roofer 2010-01-01 30,000.00 30,000.00")
  screen = desk.press("{up}d")
  expect screen.contains("Removed Roofer") and screen.contains("1 First Bank")
  expect desk.press("ddd").contains("No claims yet")
}

test "Enter opens the selected claim or agreement, as e does" {
  var desk = Desk.with_lifted_house()
  form = desk.press("\r")
  expect form.contains("Edit a claim")
  expect form.contains("Creditor Roofer\nAmount 30,000.00\nRecorded 2023-06-30\n")
  _ = desk.press(escape)
  expect desk.press("e") == form

  _ = desk.press(escape)
  expect desk.press("\t\r").contains("╭ First Bank gives up its place to Roofer ─")
  expect desk.app.prompt == :limit(0, "")
}

test "lifting over the top claim drafts one agreement, and the claim between is paid as before" {
  var desk = Desk.with_house()
  screen = desk.press("l{up}\r")
  expect screen.contains("Drafted agreement 1, for First Bank to sign.")
  expect screen.contains("1 First Bank gives up its place to Roofer wholly")
  expect screen.contains("1 Roofer 2023-06-30 30,000.00 30,000.00")
  expect screen.contains("2 part of First Bank 2015-03-02 220,000.00 220,000.00")
  expect screen.contains("3 Credit Union 2018-09-14 60,000.00 30,000.00")
  expect screen.contains("4 rest of First Bank 2015-03-02 30,000.00 0.00")
}

test "a limit lifts only part of a claim" {
  var desk = Desk.with_house()
  screen = desk.press("l10,000\r")
  expect screen.contains("Credit Union gives up its place to Roofer up to $10,000.00")
  expect screen.contains("2 part of Roofer 2023-06-30 10,000.00 10,000.00")
  expect screen.contains("3 Credit Union 2018-09-14 60,000.00 20,000.00")
}

test "a lift that would change nothing drafts nothing" {
  var desk = Desk.with_house()
  expect desk.press("{up}{up}l").contains("No other creditor is above")
  expect desk.press("{down}{down}l10000\r{down}{down}l10000\r").contains("no agreement is needed")
  expect desk.app.closing.agreements.size == 1
}

test "a refusal to lift one rung isn't left standing when another is clicked" {
  var desk = Desk.with_house()
  expect desk.press("{home}l").contains("No other creditor is above")
  expect not desk.point(:press(:left), "Ladder", "Roofer").contains("No other creditor is above")
}

test "a circle is named, and no payout is shown" {
  var desk = Desk.with_house()
  screen = desk.press("l\r{down}l\r")
  expect screen.replace("\n", " ").contains(
    "Agreements 1 and 2 go in a circle: 1 puts Roofer ahead of Credit Union and 2 puts Credit Union ahead of Roofer."
  )
  expect screen.contains("1 First Bank 2015-03-02 250,000.00\n") and not screen.contains("Seller")
  expect screen.count("contradicted") == 2
  expect desk.press("l").contains("Settle the contradiction first")
}

test "two limits on one lift are named" {
  var desk = Desk.with_house()
  screen = desk.press("l10000\r{down}{down}l20000\r")
  expect screen.contains(
    "Agreements 1 and 2 put Roofer ahead of Credit Union with different limits"
  )
}

test "an agreement that a corrected date has made idle is marked" {
  var desk = Desk.with_house()
  expect desk.press("l\re\r\r{clear}2016-01-01\r").contains("to Roofer wholly not needed")
}

test "deleting a claim says that its agreements went with it" {
  var desk = Desk.with_house()
  expect desk.press("l\rd").contains("Removed Roofer, with its 1 agreement.")
}

test "one undo brings back a deleted claim with both its agreements" {
  var desk = Desk.with_lifted_house()
  _ = desk.press("{down}{down}l\r")
  expect desk.paid() == [190_000, 60_000, 30_000]
  before = copy desk.app.closing

  screen = desk.press("{end}d")
  expect screen.contains("Removed First Bank, with its 2 agreements.")
  expect rows_of(screen)[3..5] == [
    "1 Credit Union 2018-09-14 60,000.00 60,000.00 ██████████",
    "2 Roofer 2023-06-30 30,000.00 30,000.00 ██████████",
  ]
  expect rows_of(screen).has("Seller's remainder 190,000.00")

  _ = desk.press("u")
  expect desk.app.closing == before and before.agreements.size == 2
}

test "before a lift is drafted, it says who signs and what that does at the expected price" {
  var desk = Desk.with_house()
  expect desk.press("l").contains("Credit Union has to sign")
  screen = desk.press("{up}5000")
  expect screen.contains("First Bank has to sign") and screen.contains("Roofer $0.00 → $5,000.00")
  expect screen.contains("First Bank $250,000.00 → $245,000.00")
  _ = desk.press(escape)
  expect desk.app.closing.agreements == []
}

test "a lift that would contradict an agreement says so first" {
  var desk = Desk.with_house()
  expect desk.press("l\r{down}l").contains("Agreements 1 and 2 go in a circle")
  expect desk.app.closing.agreements.size == 1
}

test "an agreement's limit is set and taken off again" {
  var desk = Desk.with_house()
  expect desk.press("l\r\te5000").contains("Roofer $30,000.00 → $5,000.00")
  expect desk.press("\r").contains("to Roofer up to $5,000.00")
  expect desk.press("e{clear}\r").contains("to Roofer wholly")
}

test "withdrawing one side of a contradiction brings the payouts back" {
  var desk = Desk.with_house()
  screen = desk.press("l\r{down}l\r\td")
  expect screen.contains("Withdrew agreement 2.") and screen.contains("Total 280,000.00")
}

test "an agreement that a later one rests on says which" {
  var desk = Desk.with_house()
  expect desk.press("l\rl\r\t{up}{each("d", "e")}").contains("Withdraw agreement 2 first")
  expect desk.press("{down}dd").contains("3 Roofer") and desk.app.closing.agreements == []
}

test "settling a contradiction between two creditors takes nothing from a third" {
  var desk = Desk()
  _ = desk.press("aA\r100000\r2001-01-01\raB\r50000\r2002-01-01\rl\r")
  paid_in_full = "1 C 2003-01-01 30,000.00 30,000.00"
  expect desk.press("aC\r30000\r2003-01-01\rl{up}\rp100000\r").contains(paid_in_full)
  expect desk.press("{down}{down}l\r").contains("Agreements 1 and 3 go in a circle")
  expect desk.press("\t{up}{up}d").contains("Withdraw agreement 2 first")
  expect desk.press("{down}{down}d").contains(paid_in_full)
}

test "u undoes each change in turn" {
  var desk = Desk.with_house()
  house = copy desk.app.closing
  _ = desk.press("l\r")
  with_agreement = copy desk.app.closing
  _ = desk.press("dp5\ruu")
  expect desk.app.closing == with_agreement
  _ = desk.press("u")
  expect desk.app.closing == house
  expect desk.press("uuuuu").contains("nothing to undo") and desk.app.closing.liens == []
}

test "the selected claim is summed up, with the price that would clear it" {
  var desk = Desk.with_house()
  screen = desk.press("l{up}\r{down}").replace("\n", " ")
  expect screen.contains(
    "First Bank: $220,000.00 of $250,000.00, in full from a price of $340,000.00."
  )
}

test "a tie in dates is pointed out" {
  var desk = Desk.with_house()
  expect not desk.press("").contains("shares its date")
  expect desk.press("aPlumber\r900\r2023-06-30\r").replace("\n", " ").contains("shares its date")
}

test "the largest amounts can be entered, lifted, compared and listed" {
  most = "92,233,720,368,547,758.07"
  var desk = Desk()
  desk.session.resize((140, 24))
  screen = desk.press("aA\r{most}\r0000-01-01\raB\r{most}\r9999-12-31\rp{most}\rl0.01\r")
  expect screen.contains("Total {most}") and screen.contains("B: $0.01 of ${most}.")
  expect desk.press("c\x1b[Cs").contains(most) and desk.app.list_to_save is not none
}

test "money that ends with a rung runs out above the next one" {
  var desk = Desk.with_house()
  rows = rows_of(desk.press("p250000\r"))
  expect rows[4] == "The money runs out here" and rows[5].starts_with("2 Credit Union")
}

test "an agreement between long names shows both of them" {
  var desk = Desk()
  _ = desk.press("aFirst National Bank of the Lower Valley\r10\r2001-01-01\r")
  screen = desk.press("aTeachers and Nurses Federal Credit Union\r10\r2002-01-01\rl\r")
  expect screen.contains("gives up its place to") and screen.contains("Federal Credit Union\n╰")
}

type WordCount = Int where 1 <= it <= 16
type Columns = Int where 60 <= it <= 140

test "a name is shown whole wherever it's paid or chosen" (
  count: WordCount,
  columns: Columns,
  price: u32,
) {
  words = List.filled_by(count, at => "Word{at.zero_pad(2)}")
  var desk = Desk()
  desk.session.resize((columns, 70))

  // The other claim is selected, so the summary below the ladder doesn't give the name away.
  ladder = desk.press("a{words.join(" ")}\r900\r2001-01-01\raB\r5\r2002-01-01\rp{price}\r")
  expect words.all(word => ladder.count(word) == 1)

  comparison = desk.press("c")
  expect words.all(word => comparison.count(word) == 1)

  // It's on its rung, among the choices, named as the signer and beside its payout.
  lift = desk.press("cl")
  expect words.all(word => lift.count(word) == 4)
}

test "an agreement that isn't needed asks for no signature in its dialog" {
  var desk = Desk.with_house()
  screen = desk.press("l\re\r\r{clear}2016-01-01\r\te")
  expect screen.contains("wholly not needed") and not screen.contains("has to sign")
}

test "a limit's dialog shows no payout while two other creditors contradict each other" {
  lifts = [(0, 1), (2, 3), (3, 2)].map(((yielder, lifted)) => Agreement { yielder, lifted })
  var desk = Desk.showing(closing_of(liens_of([10, 10, 10, 10]), lifts), (80, 24))
  screen = desk.press("p15\r\te")
  expect screen.contains("A has to sign") and not screen.contains("→")
}

test "a claim isn't listed twice for the sake of a space that was pasted with its name" {
  var desk = Desk.with_house()
  screen = desk.press("aFirst\u{a0}Bank\r250000\r2015-03-02\r")
  expect screen.contains("Another claim has that name") and desk.app.closing.liens.size == 3
}

test "0,500 is refused as a price, a claim's amount and a limit" {
  typed = each("0,500", "$0,500.00", "01,000")
  (keys, what) =
    each(("p{typed}\r", "price"), ("aX\r{typed}\r2020-01-01\r", "amount"), ("l{typed}\r", "limit"))
  var desk = Desk.with_house()
  house = copy desk.app.closing
  expect desk.press(keys).contains("Write the {what} in dollars") and desk.app.closing == house
}
