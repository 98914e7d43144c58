// What can still be read on a small screen, under several sellers, long names and warnings.
import ./desk { Desk, equal_rows, foot }
import ./money { Debt, Usd }
import ./samples { closing_of, fixed_cost, liens_of, with_interest }
import ./sellers { SellerCount }
import ./typing { down, end, home, up }
import ./waterfall { Agreement, Lien, Name }

// Elm Street with every warning up, and six more claims that each take three lines to sum up.
fn Desk.crowded(seller_count: SellerCount) -> Desk {
  var desk = Desk.on_elm_street()
  for n in 1..=6 {
    _ = desk.press("aX{n}\r1000\r2023-06-30\t1\r2028-02-15\rl\r")
  }

  _ = desk.press("n{seller_count}\r")
  desk.app.kept_copies = ["closing.other-1.json"]
  desk.app.list_warning = "agreements.txt is out of date."
  desk.app.save_failure = "the disk is full"
  desk
}

test "at 80 by 24, with every warning up, each row of the ladder and each agreement can be seen" {
  is_contradicted = each(false, true)
  var desk = Desk.crowded(each(1, 4))
  if is_contradicted {
    // Each of these lifts Roofer back over a claim that it has yielded to.
    for n in 0..3 {
      desk.app.closing.draft(Agreement { yielder: 3 + n, lifted: 2 })
    }
  }

  _ = desk.press(home)
  for name in ["Property tax (cost)", "Commission (cost, 6%)", "Title fee (cost)"] {
    expect desk.press("").contains("\n{name} ")
    _ = desk.press(down)
  }

  for at, rung in desk.app.closing.ladder().rungs {
    screen = desk.press("s")  // Under a contradiction, this adds a notice.
    expect screen.contains("\n{at + 1} {desk.app.closing.name(rung.who)} 20")
    expect screen.contains("Interest isn't counted") and screen.contains("q quit")
    expect screen.contains("0 days at $1.00") == (rung.who > 2)
    expect screen.contains("Total 320,000.00") != is_contradicted
    _ = desk.press(down)
  }

  _ = desk.press("\t{home}")
  for at, one in copy desk.app.closing.agreements {
    expect desk.press("").contains("\n{at + 1} {desk.app.closing.name(one.yielder)} gives up")
    _ = desk.press(down)
  }
}

test "at 80 by 24, four sellers leave room for the rung where the money runs out" {
  var desk = Desk.crowded(4)

  // The costs and the first two claims take all of the first price, and the second leaves $470.
  price = each("336,170.21", "336,670.21")
  _ = desk.press("p{price}\r{home}{down.repeat(5)}")

  // The second of these is refused, in two lines.
  screen = desk.press(each("s", "\t{home}d"))
  expect screen.contains("\n3 X1 2023-06-30 1,000.00") and screen.contains("The money runs out")
  expect foot(screen) == equal_rows(4, "0.00", price)
  expect screen.contains("0 days at $1.00") and screen.contains("Roofer gives up its place")
  expect screen.contains("n sellers") and screen.contains("q quit") and not screen.contains("…")
}

test "at 80 by 24, the agreements give way to four sellers before the ladder does" {
  var desk = Desk.crowded(4)
  (desk.app.kept_copies, desk.app.save_failure) = ([], none)
  screen = desk.press("{end}{up}")
  expect screen.contains("# Creditor Recorded Owed Paid") and screen.count(" 2023-06-30 ") == 4
  expect foot(screen) == equal_rows(4, "0.00", "320,000.00") and screen.count("gives up") == 1
}

test "at 80 by 24, the comparison scrolls above four sellers" {
  var desk = Desk.crowded(4)
  prices = "280,000.00 300,000.00 320,000.00 340,000.00 360,000.00"
  (key, name) = each((home, "Property tax"), (end, "X6"))
  screen = desk.press("c{key}")
  expect screen.contains("Sale price {prices}") and screen.contains("\n{name} ")
  expect foot(screen) == equal_rows(4, "0.00 0.00 0.00 0.00 0.00", prices)
  expect screen.contains("n sellers") and screen.contains("q quit")
}

const list_is_behind = "agreements.txt is out of date. Press s to replace it."

// The rows inside the panel of agreements.
fn agreement_rows(screen: Str) -> List<Text> {
  (_, some(below)) = screen.cut_text("╭ Agreements") else panic("the panel isn't shown")
  below.cut_text("╰").0.lines()[1..].map(row => Text(row.replace("┃", "").trim()))
}

test "at 80 by 24 with four sellers, the selected agreement is shown whole" {
  var desk = Desk()
  _ = desk.press("aFirst National Bank mortgage\r250000\r2015-03-02\r")
  _ = desk.press("aFirst National Bank credit line\r60000\r2018-09-14\r")
  _ = desk.press("aAcme Roofing and Siding Company\r30000\r2023-06-30\t4.10\r2028-02-15\r")
  _ = desk.press("aCounty Water and Sewer District\r5000\r2024-01-05\rp280000\r")
  _ = desk.press("{up}l20000\r{end}l{up}20000\rn4\r")
  desk.app.list_warning = list_is_behind
  expect agreement_rows(desk.press("\t{home}")) == [
    "1 First National Bank credit line gives up up to $20,000.00 overtaken",
    "its place to Acme Roofing and Siding",
    "Company",
  ]
  expect agreement_rows(desk.press(down)) == [
    "2 Acme Roofing and Siding Company gives up its place to up to $20,000.00",
    "County Water and Sewer District",
  ]
}

const wilmington =
  "Wilmington Savings Fund Society, FSB, as Trustee for Residential Credit Opportunities Trust V-D"

// Goes down the ladder from the top, and returns the first screen that has this text.
fn Desk.go_down_to(edit self, text: Str) -> Text {
  var screen = @press(home)
  for _ in 0..@app.closing.costs.size + @app.closing.ladder().rungs.size {
    if screen.contains(text) { return screen }
    screen = @press(down)
  }

  panic("it never showed {text}, and ended at\n{screen}")
}

test "with four sellers, the money is seen to run out under a long name" {
  var desk = Desk()
  _ = desk.press("aFirst Bank\r250000\r2015-03-02\t41.10\r2028-02-15\r")
  _ = desk.press("aCredit Union\r60000\r2018-09-14\t11.10\r2028-02-15\r")
  _ = desk.press("a{wilmington}\r30000\r2023-06-30\t4.10\r2028-02-15\r")
  _ = desk.press("p330000\r{up}l\rp320000\rn4\r")
  desk.app.list_warning = list_is_behind
  line = "The money runs out here, $20,000.00 short of that rung"
  screen = desk.go_down_to(line).replace("┃", "").replace(" \n", "\n")
  expect screen.contains(" Wilmington Savings Fund 2023-06-30 30,000.00 10,000.00")
  expect screen.contains("Trust V-D\n── {line}")
}

test "with one seller and two agreements, the money is seen to run out under a long name" {
  var desk = Desk()
  _ = desk.press("aFirst National Bank mortgage\r250000\r2015-03-02\r")
  _ = desk.press("aAcme Roofing and Siding Company\r60000\r2018-09-14\r")
  _ = desk.press("aCounty Water and Sewer District\r5000\r2019-01-05\r")
  _ = desk.press("a{wilmington}\r30000\r2023-06-30\t4.10\r2028-02-15\r")
  _ = desk.press("p335000\r{up}{up}l\r{end}{up}l{up}\r")
  expect desk.app.closing.agreements
    == [Agreement { yielder: 0, lifted: 1 }, Agreement { yielder: 1, lifted: 2 }]
  line = "The money runs out here, $10,000.00 short of that rung"
  screen = desk.go_down_to(line).replace("┃", "").replace(" \n", "\n")
  expect screen.contains(" Wilmington Savings Fund 2023-06-30 30,000.00 20,000.00")
  expect screen.contains("Trust V-D\n── {line}")
}

type Count = Int where 1 <= it <= 100
type Spare = Int where 0 <= it <= 6

// A name of `101 - short_of` characters, so that the small numbers which are drawn most often give
// the longest names.
data Shape { short_of: Count, word_size: Count, is_wide: Bool }

// No character comes twice among the creditors and a cost, so each can be looked for by itself.
fn name_of(shape: Shape, who: Size) -> Name {
  first = (if shape.is_wide { 0x4e00 } else { 0x100 }) + 100 * who
  size = 101 - shape.short_of
  var name = ""
  for at in 0..size {
    is_space = at % (shape.word_size + 1) == shape.word_size and at < size - 1
    name.push_char(
      if is_space { ' ' } else { Char.of(u32(first + at)) else panic("it's a letter") }
    )
  }

  name
}

// A screen of 80 by 24 or a little more, and all that can take room on it.
data Crowd {
  names: [Shape; 3],
  is_huge: Bool,
  seller_count: SellerCount,
  // Two of the warnings give the path of a file.
  folder_depth: Count?,
  is_calm: Bool,
  spare: (Spare, Spare)?,
}

// Each claim is for this much, which sets how wide the figures are.
fn Crowd.amount(self) -> Debt {
  if @is_huge { 30_000_000_000_000_000 } else { 30_000 }
}

fn Desk.in_crowd(crowd: Crowd, agreements: [Agreement]) -> Desk {
  var liens = liens_of([crowd.amount(), crowd.amount(), crowd.amount()])
  for who, edit lien in liens {
    lien.creditor = name_of(crowd.names[who], who)
    if not crowd.is_calm { lien = with_interest(lien, 4.10, "2028-02-15") }
  }

  (columns, rows) = crowd.spare else (0, 0)
  var desk = Desk.showing(closing_of(liens, agreements), (80 + columns, 24 + rows))
  desk.app.closing.seller_count = crowd.seller_count
  if crowd.is_calm { return desk }

  folder = "closings/".repeat(crowd.folder_depth else 0)
  desk.app.kept_copies = ["closing.other-1.json"]
  desk.app.save_failure = "{folder}closing.json: the disk is full"
  desk.app.list_warning =
    "Can't tell whether the saved list is up to date: {folder}agreements.txt: permission denied"
  desk
}

test "going down the agreements shows both creditors, the limit and the mark of each" (
  crowd: Crowd,
  is_contradicted: Bool,
) {
  limit = crowd.amount()
  var agreements: List<Agreement> = [
    Agreement { yielder: 1, lifted: 2, limit },
    Agreement { yielder: 0, lifted: 1 },
    Agreement { yielder: 0, lifted: 1 },
  ]
  var endings: List<Text> = [
    "up to {money.dollars(limit)} overtaken",
    "wholly",
    "wholly not needed",
  ]
  if is_contradicted {
    agreements[2] = Agreement { yielder: 2, lifted: 0 }
    endings =
      ["up to {money.dollars(limit)}", "wholly", "wholly"].map(text => "{text} contradicted")
  }

  var desk = Desk.in_crowd(crowd, agreements)
  _ = desk.press("p45000\r")
  _ = desk.press("\t{home}")
  for at, agreement in agreements {
    expect desk.app.agreement == at
    rows = agreement_rows(desk.press(""))
    expect rows.any(row => row.starts_with("{at + 1} ") and row.ends_with(endings[at]))

    // Only the selected agreement is highlighted, and it takes far fewer than 40 lines.
    var unread = Set<Char>()
    for who in [agreement.yielder, agreement.lifted] {
      unread.extend(desk.app.closing.name(who).replace(" ", "").char_list())
    }

    for _ in 0..40 {
      if desk.app.agreement != at or (unread.is_empty() and at == agreements.size - 1) { break }
      for char in desk.highlighted().chars { _ = unread.swap_remove(char) }
      _ = desk.press(down)
    }

    expect unread.is_empty()
  }
}

// The price is in eighths of a claim, so it can end within a rung or between two. It's always
// short of the three claims.
type Eighths = Int where 0 <= it < 24

fn check_where_it_runs_out(crowd: Crowd, eighths: Eighths, lifts: Spare, cost: Shape?) {
  half = Debt(Usd.units(crowd.amount().units / 2))
  agreements = List.filled_by(lifts, at => Agreement { yielder: at % 2, lifted: 2, limit: half })
  var desk = Desk.in_crowd(crowd, agreements)
  if cost is some(shape) {
    desk.app.closing.add_cost(fixed_cost(name_of(shape, 3), half))
  }

  price = Usd.units(crowd.amount().units / 8 * eighths)
  desk.app.closing.price = price

  closing = copy desk.app.closing
  owed = closing.costs.map(_ => half.units) + closing.ladder().rungs.map(rung => rung.amount.units)
  var left = price.units, at = 0
  while left >= owed[at] { (left, at) = (left - owed[at], at + 1) }
  short = money.dollars(Usd.units(owed[at] - left))
  _ = desk.go_down_to("The money runs out here{if left > 0 { ", {short} short of" } else { " ─" }}")

  // The line's row and the total are shown with it, unless the figures leave no width for a name.
  desk.app.row = at
  screen = desk.press("")
  expect screen.contains("The money runs out here")
  if not crowd.is_huge {
    expect not desk.highlighted().is_blank() and screen.contains("\nTotal {money.figure(price)}\n")
  }
}

test "going down the ladder shows where the money runs out" (
  crowd: Crowd,
  eighths: Eighths,
  lifts: Spare,
  cost: Shape?,
) {
  check_where_it_runs_out(crowd, eighths, lifts, cost)
}

// The longest and widest names, under the longest warnings.
fn Crowd.worst() -> Crowd {
  longest = Shape { short_of: 1, word_size: 100, is_wide: true }
  names = [longest, longest, longest]
  Crowd { names, is_huge: true, seller_count: 4, folder_depth: 100, is_calm: false, spare: none }
}

test "an agreement that's taller than the panel can grow scrolls both ways, and stays selected" {
  both_ways = [Agreement { yielder: 0, lifted: 1 }, Agreement { yielder: 1, lifted: 0 }]
  var desk = Desk.in_crowd(Crowd.worst(), both_ways)
  first = desk.press("\t{end}")
  expect first.contains("(↑↓ scroll this one)") and agreement_rows(first).size == 1
  expect desk.press(down.repeat(3)) != first and desk.press(up.repeat(3)) == first
  expect desk.app.agreement == 1
  expect desk.press("{up}{down}{down}d").contains("Withdrew agreement 1")
}

test "the money is seen to run out in the worst of crowds" {
  crowd = Crowd { ..Crowd.worst(), is_huge: each(false, true) }
  check_where_it_runs_out(crowd, each(0, 1, 12, 23), 6, crowd.names[0])
}

test "a warning with a long path still gives its reason" {
  var desk = Desk.in_crowd(Crowd.worst(), [])
  screen = desk.press("").replace("\n", " ")
  expect screen.contains("Not saved: closings/") and screen.contains("the disk is full")
  expect screen.contains("Can't tell whether") and screen.contains("permission denied")
}
