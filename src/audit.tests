// Reads the figures off the screens and the list, and adds them up as an officer would.
import ./closing { Closing, Payouts }
import ./desk { Desk }
import ./money { Usd }
import ./samples {
  Few, Levy, Lift, agreements_of, closing_of, consistent_agreements_of, liens_of, small_costs,
  small_liens,
}
import ./sellers { SellerCount }
import ./typing { down }
import ./waterfall { Agreement }

data Row { creditor: Text, owed: Int, paid: Int }

fn cents(figure: Str) -> Int {
  figure.replace(",", "").replace(".", "").to_int() else panic("{figure} isn't a figure")
}

// The figures on a line, in cents. No name in these tests has a period, though a rate may.
fn figures(line: Str) -> List<Int> {
  line.words()
    .list()
    .filter(word => word.contains(".") and not word.contains("%"))
    .map(word => cents(word))
}

// The figures on the line that begins with this label.
fn figures_of(text: Str, label: Str) -> List<Int> {
  lines = text.lines()
  figures(lines.first_where(line => line.starts_with("{label} ")) else panic("{label} isn't shown"))
}

// A rung's line is its rank, a name, a date, what's owed, what's paid and a bar.
fn read_rung(line: Str) -> Row? {
  if line.contains("(cost") { return none }
  if not line.ends_with("█") and not line.ends_with("░") { return none }
  words = line.words().list()
  name = words[1..words.size - 4].join(" ")
  [owed, paid] = figures(line) else panic("a rung has two figures")
  Row { creditor: name.trim_prefix("part of ").trim_prefix("rest of "), owed, paid }
}

fn payouts_at(closing: Closing, price: Int) -> Payouts {
  closing.payouts(Usd.units(price)) else panic("nothing contradicts")
}

// Returns what one column gives each seller, counting columns from the right. Their rows have to be
// the only ones for a seller, in order and just above the total.
fn read_sellers(text: Str, column: Int, lone_label: Str, count: Size) -> List<Int> {
  lines = text.lines()
  total = lines.find_where(line => line.starts_with("Total ")) else panic("there's no total")
  expect lines.count(line => line.starts_with("Seller")) == count

  var shares = List<Int>()
  for at, line in lines[total - count..total] {
    label: Text = if count == 1 { lone_label } else { "Seller {at + 1} of {count}" }
    shares.push(figures_of(line, label).reversed()[column])
  }

  expect shares.reversed().is_sorted() and shares[0] - shares[count - 1] <= 1
  shares
}

fn audit_ladder(screen: Str, closing: Closing, price: Int) {
  cost_rows = closing.costs.map(cost => {
    [owed, paid] = figures_of(screen, cost.name) else panic("a cost has two figures")
    expect owed == cost.amount_at(Usd.units(price)).units
    Row { creditor: cost.name, owed, paid }
  })

  rows = cost_rows + screen.lines().filter_map(line => read_rung(line))
  var left = price
  for row in rows {
    expect row.paid == min(row.owed, left)
    left -= row.paid
  }

  expect read_sellers(screen, 0, "Seller's remainder", closing.seller_count).sum() == left
  expect screen.lines().all(line => not line.starts_with("Seller") or figures(line).size == 1)
  expect figures_of(screen, "Total") == [price]
  expect screen.contains("The money runs out") == rows.any(row => row.paid < row.owed)

  payouts = payouts_at(closing, price)
  for who, lien in closing.liens {
    own = rows.filter(row => row.creditor == lien.creditor)
    expect own.sum(row => row.owed) == closing.owed(who).units
    expect own.sum(row => row.paid) == payouts.creditors[who].units
  }
}

// Checks one column of a table that has a line for each cost and creditor, counting columns from
// the right.
fn audit_column(text: Str, column: Int, lone_label: Str, closing: Closing, price: Int) {
  var labels: List<Text> = closing.costs.map(cost => Text(cost.name))
  labels.append(closing.liens.map(lien => Text(lien.creditor)))
  shown = labels.map(label => figures_of(text, label).reversed()[column])
  expect shown.sum() + read_sellers(text, column, lone_label, closing.seller_count).sum() == price
  expect figures_of(text, "Total").reversed()[column] == price
  payouts = payouts_at(closing, price)
  expect shown == (payouts.costs + payouts.creditors).map(paid => paid.units)
}

// Checks all that's shown of a closing, on a screen that's tall enough for nothing to scroll.
pub fn check(closing: Closing) {
  price = closing.price?.units else return
  rows = closing.ladder().rungs.size + closing.liens.size + 3 * closing.costs.size
  var desk = Desk.showing(closing, (80, 23 + closing.seller_count + rows))
  ladder = desk.press("")
  comparison = desk.press("cs")
  if not closing.contradictions().is_empty() {
    expect ladder.contains("No payouts until") and comparison.contains("No payouts until")
    expect not ladder.contains("Seller") and not comparison.contains("Seller")
    for cost in closing.costs {
      expect figures_of(ladder, cost.name) == [cost.amount_at(Usd.units(price)).units]
      expect not comparison.contains(cost.name)
    }

    for who, lien in closing.liens {
      expect ladder.contains(
        "\n{who + 1} {lien.creditor} {lien.recorded} {money.figure(closing.owed(who))}\n"
      )
    }

    expect desk.app.list_to_save is none
    return
  }

  audit_ladder(ladder, closing, price)
  for column, compared in figures_of(comparison, "Sale price").reversed() {
    audit_column(comparison, column, "Seller", closing, compared)
  }

  list = desk.app.list_to_save else panic("nothing contradicts")
  audit_column(list, 0, "Seller's remainder", closing, price)
  audit_column(list, 1, "Seller's remainder", closing.without_agreements(), price)
}

test "claims that are split over several rungs add up" {
  lifts = [Agreement { yielder: 0, lifted: 2 }, Agreement { yielder: 0, lifted: 1, limit: 0.07 }]
  var closing = closing_of(liens_of([1000.01, 500.02, 300.04]), lifts)
  closing.price = Usd.units(each(0, 30_004, 160_000, 180_008))
  check(closing)
}

test "the ladder, the comparison and the list add up to the cent" (
  first: Few,
  rest: List<Few>,
  lifts: List<Lift>,
  price: u8,
) {
  liens = small_liens(first, rest)
  var closing = closing_of(liens, [])
  closing.price = Usd.units(price % (liens.sum(lien => lien.amount.units) + 3))
  check(closing)
  for agreement in agreements_of(lifts, liens.size) {
    closing.draft(agreement)
    check(closing)
    if not closing.contradictions().is_empty() { closing.withdraw(closing.agreements.size - 1) }
  }
}

test "they add up with costs too" (
  amounts: [Few; 3],
  levies: List<Levy>,
  lifts: [Lift; 3],
  price: u8,
) {
  liens = small_liens(amounts[0], amounts[1..])
  var closing = closing_of(liens, [], small_costs(levies))
  closing.price = Usd.units(price % 100)
  check(closing)
  for agreement in agreements_of(lifts, liens.size) {
    closing.draft(agreement)
    check(closing)
  }
}

test "they add up with several sellers, whether or not the remainder divides evenly" (
  amounts: [Few; 2],
  levies: List<Levy>,
  lifts: [Lift; 2],
  seller_count: SellerCount,
  price: u16,
) {
  liens = small_liens(amounts[0], amounts[1..])
  var closing = closing_of(liens, agreements_of(lifts, liens.size), small_costs(levies))
  closing.price = Usd.units(price)
  closing.seller_count = seller_count
  check(closing)
}

test "an agreement's dialog asks for a signature just when the list does" (
  first: Few,
  rest: List<Few>,
  lifts: List<Lift>,
) {
  liens = small_liens(first, rest)
  var closing = closing_of(liens, [])
  for at, agreement in consistent_agreements_of(lifts, liens) {
    // Each is opened while it's the last, since one that another rests on has no dialog.
    closing.draft(agreement)
    var desk = Desk.showing(closing, (80, 24))
    dialog = desk.press("s\t{down.repeat(at)}e")
    list = desk.app.list_to_save else panic("nothing contradicts")

    signer = liens[agreement.yielder].creditor
    expect desk.app.prompt is some(:limit(_, _))
    expect dialog.contains("{signer} has to sign")
      == list.contains("\n{at + 1}. To be signed by {signer}\n")
  }
}
