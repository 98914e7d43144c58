// The ladder of costs and claims, with the money poured down it.
import extra/term_ui as ui
import extra/tui { Style }
import ./app { App }
import ./closing { Closing, Payouts }
import ./costs { Cost }
import ./heights { Needs }
import ./ladder { Rung }
import ./ladder_row { Row }
import ./money { Amount }
import ./styles
import ./text_row { Cell, TextRow }
import ./waterfall { Lien }
import ./wording
import ./wrapping

const bar_width = 10
const date_width = 10

// A narrower screen leaves out the dates and the bars, to keep the figures whole.
const wide_columns = 72

data Layout { rank: Size, figure: Size, is_wide: Bool }

// The text of one row, which may be for a cost, a rung, a seller, the total or the heading.
data Line {
  rank: Text = "",
  name: Text,
  recorded: Text = "",
  owed: Text = "",
  paid: Text = "",
  bar: Text = "",
}

const heading = Line {
  rank: "#",
  name: "Creditor",
  recorded: "Recorded",
  owed: "Owed",
  paid: "Paid",
}

// What one row is owed and paid at the expected price.
data Share { owed: Amount, paid: Amount }

// The figures behind the rows. With no payouts, there are no shares.
data Sheet {
  liens: List<Lien>,
  rungs: List<Rung>,
  is_contradicted: Bool,
  payouts: Payouts?,
  shares: List<Share>,
}

fn Sheet.new(closing: Closing) -> Sheet {
  (rungs, payouts) = (closing.ladder().rungs, closing.expected_payouts())
  shares = if payouts is some(paid) { shares_of(closing, rungs, paid) } else { [] }
  is_contradicted = not closing.contradictions().is_empty()
  Sheet { liens: closing.liens_at_closing(), rungs, is_contradicted, payouts, shares }
}

fn Sheet.first_short(self) -> Size? { @shares.find_where(share => share.paid < share.owed) }

fn Sheet.line(self, closing: Closing, position: Size) -> Line {
  match Row.at(position, closing) {
    :cost(at) => cost_line(closing.costs[at], closing.price)
    :rung(at) => rung_line(at, @rungs[at], @liens[@rungs[at].who])
  }
}

// What's said of a row below the ladder, while it's selected.
fn Sheet.details(self, closing: Closing, position: Size) -> List<Text> {
  match Row.at(position, closing) {
    :cost(at) => [cost_summary(closing.costs[at])]
    :rung(at) => @claim_details(closing, @rungs[at].who)
  }
}

fn Layout.new(closing: Closing, sheet: Sheet, width: Int) -> Layout {
  largest = max(
    max(sheet.liens.map(lien => lien.amount).max() else 0, closing.price else 0),
    closing.costs.filter_map(cost => known_amount(cost, closing.price)).max() else 0,
  )
  Layout {
    rank: "{sheet.rungs.size}".size,
    figure: money.figure(largest).size,
    is_wide: width >= wide_columns,
  }
}

// What the ladder has to show. It's worked out before it's drawn, since the agreements get only the
// room that it leaves.
pub type Plan { sheet: Sheet, layout: Layout, details: List<Text>, pub readonly needs: Needs }

pub fn Plan.new(app: App, columns: Size) -> Plan {
  (closing, width) = (app.closing, columns - wrapping.border_columns)
  sheet = Sheet(closing)
  layout = Layout(closing, sheet, width)

  // The last row may just have been deleted, and it may have been the only one.
  selected = Size.of(min(app.row, Row.count(closing, sheet.rungs) - 1))
  details = selected.map(at => sheet.details(closing, at)) else []
  selected_height = selected.map(at => {
    layout.row(sheet.line(closing, at)).lines(width).size + Int(sheet.first_short() == some(at))
  })

  needs = Needs {
    selected: selected_height else 0,
    totals: if sheet.payouts is some(paid) { paid.sellers.size + 1 } else { 0 },
    details: details.sum(detail => wrapping.lines(detail, width).size),
    seller_count: closing.seller_count,
    is_contradicted: sheet.is_contradicted,
  }

  Plan { sheet, layout, details, needs }
}

pub fn show(edit app: App, plan: Plan) {
  ui.panel("Ladder", height: :fill, padding: (1, 0), () => {
    if app.closing.liens.is_empty() {
      ui.text("No claims yet. Press a to add one, and p to enter the expected price.")
    }

    ui.with_size((_, height) => contents(edit app, plan, height))
    if app.closing.costs.is_empty() and app.closing.liens.is_empty() { return }
    if ui.is_pressed(:char('l')) { app.start_lifting() }
    if ui.is_pressed(:char('e')) or ui.is_pressed(:enter) { app.start_correcting() }
    if ui.is_pressed(:char('d')) { app.remove_selected() }
  })
}

fn contents(edit app: App, plan: Plan, height: Size) {
  allotted = heights.for_ladder(plan.needs, height)
  if allotted.has_heading { fixed_row(heading, plan.layout, styles.dim) }
  rows(edit app, plan.sheet, plan.layout, allotted.list)
  if plan.sheet.payouts is some(paid) { totals(paid, plan.layout) }
  if allotted.has_separator { ui.separator() }
  ui.column(height: :fixed(allotted.details), () => {
    for detail in plan.details { ui.text(detail) }
  })
}

fn rows(edit app: App, sheet: Sheet, layout: Layout, height: Int) {
  (selected, first_short) = (app.row, sheet.first_short())
  has_focus = ui.has_focus("ladder")
  app.row = ui.list("ladder", Row.count(app.closing, sheet.rungs), selected, at => {
    line = sheet.line(app.closing, at)
    name_style = styles.highlight(has_focus and at == selected)
    Share { owed, paid } = sheet.shares.get(at) else return layout.row(line).show(name_style)
    filled = Line { ..line, paid: money.figure(paid), bar: bar(paid, owed) }
    row = layout.row(filled, styles.paid(paid, owed))
    if first_short != some(at) { return row.show(name_style) }

    // A list can't scroll within an item, so the name is cut short where it would hide the line.
    if paid == 0 { dry_line("The money runs out here") }
    ui.column(height: :at_most(max(height - 1, 1)), () => row.show(name_style))
    if paid > 0 {
      dry_line("The money runs out here, {money.dollars(owed - paid)} short of that rung")
    }
  })
}

fn shares_of(closing: Closing, rungs: [Rung], payouts: Payouts) -> List<Share> {
  price = payouts.total()
  List.filled_by(Row.count(closing, rungs), position => match Row.at(position, closing) {
    :cost(at) => Share { owed: closing.costs[at].amount_at(price), paid: payouts.costs[at] }
    :rung(at) => Share { owed: rungs[at].amount, paid: rungs[at].paid(payouts.creditors) }
  })
}

// A percentage has no amount until there's a price.
fn known_amount(cost: Cost, price: Amount?) -> Amount? {
  if cost.charge is :fixed(amount) { amount } else { cost.amount_at(try price) }
}

fn Sheet.claim_details(self, closing: Closing, who: Size) -> List<Text> {
  var details = List<Text>()
  if not @is_contradicted { details.push(summary(closing, who, @payouts)) }
  if wording.with_interest(closing, who) is some(parts) { details.push("Owed {parts}.") }
  details
}

fn cost_summary(cost: Cost) -> Text {
  charge = match cost.charge {
    :fixed(amount) => money.dollars(amount)
    :percent(rate) => "{costs.percent_text(rate)} of the price"
  }

  "{cost.name}: a cost of {charge}, which comes before any claim."
}

// The selected claim as a whole, since it may be spread over several rungs.
fn summary(closing: Closing, who: Size, payouts: Payouts?) -> Text {
  lien = closing.liens[who]
  var text = "{lien.creditor}: "
  if payouts is some(paid) { text += "{money.dollars(paid.creditors[who])} of " }
  text += money.dollars(closing.owed(who))
  if closing.price_to_clear(who) is some(price) {
    text += ", in full from a price of {money.dollars(price)}"
  }

  text += "."
  if closing.liens.count(other => other.recorded == lien.recorded) > 1 {
    text += " It shares its date with another claim, and the one listed first ranks first."
  }

  text
}

fn cost_line(cost: Cost, price: Amount?) -> Line {
  Line {
    name: wording.cost_label(cost),
    owed: known_amount(cost, price).map(amount => money.figure(amount)) else "",
  }
}

fn rung_line(at: Size, rung: Rung, lien: Lien) -> Line {
  Line {
    rank: "{at + 1}",
    name: if rung.amount < lien.amount {
      "{part_name(rung, lien)} {lien.creditor}"
    } else {
      lien.creditor
    },
    recorded: "{lien.recorded}",
    owed: money.figure(rung.amount),
  }
}

fn part_name(rung: Rung, lien: Lien) -> Str {
  if rung.above + rung.amount == lien.amount { "rest of" } else { "part of" }
}

// A bar is empty only if nothing is paid, and full only if everything is.
fn bar(paid: Amount, owed: Amount) -> Text {
  if owed == 0 { return "" }  // A percentage can round to nothing.

  share = Int(i128(paid.units) * bar_width / owed.units)
  filled = if paid > 0 { max(share, 1) } else { 0 }
  "█".repeat(filled) + "░".repeat(bar_width - filled)
}

fn dry_line(text: Str) {
  ui.canvas(height: :fixed(1), (edit frame) => {
    frame.put(0, 0, "─".repeat(frame.columns), styles.warning)
    frame.put(0, 0, tui.truncate("── {text} ", frame.columns), styles.warning)
  })
}

fn totals(payouts: Payouts, layout: Layout) {
  for at, share in payouts.sellers {
    label = wording.seller_label(at, payouts.sellers.size)
    fixed_row(Line { name: label, paid: money.figure(share) }, layout, styles.plain)
  }

  total = Line { name: "Total", paid: money.figure(payouts.total()) }
  fixed_row(total, layout, styles.bold)
}

// A row outside the list, which leaves room for the list's scrollbar so that the columns line up.
fn fixed_row(take line: Line, layout: Layout, style: Style) {
  row = layout.row(line, style)
  ui.row(height: :fixed(1), style: style, () => {
    row.show(style)
    ui.label(" ")
  })
}

// The ladder's columns.
fn Layout.row(self, take line: Line, paid_style: Style = styles.plain) -> TextRow {
  rank = Cell { text: line.rank, width: @rank, align: :right, style: styles.dim }
  recorded = Cell { text: line.recorded, width: date_width, style: styles.dim }
  owed = Cell { text: line.owed, width: @figure, align: :right }
  paid = Cell { text: line.paid, width: @figure, align: :right, style: paid_style }
  share = Cell { text: line.bar, width: bar_width, style: paid_style }
  TextRow {
    before: [rank],
    text: line.name,
    after: if @is_wide { [recorded, owed, paid, share] } else { [owed, paid] },
  }
}
