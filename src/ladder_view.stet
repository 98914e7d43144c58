// The ladder of costs and claims, with the money poured down it.
import extra/term_ui as ui
import extra/tui { Style }
import ./app { App }
import ./closing { Closing }
import ./costs { Cost }
import ./ladder { Rung }
import ./money { Amount }
import ./styles
import ./waterfall { Lien, Payouts }
import ./wording

const bar_width = 10

// A narrower screen leaves out the dates and the bars, to keep the figures whole.
const wide_columns = 72

data Layout { rank: Size, figure: Size, is_wide: Bool }

// The text of one row.
data Line {
  rank: Text = "",
  creditor: Text,
  recorded: Text = "",
  owed: Text = "",
  paid: Text = "",
  bar: Text = "",
}

// What one row is owed and paid at the expected price.
data Share { owed: Amount, paid: Amount }

// Enough for a few rungs and all that's around them. A contradiction leaves out the totals and the
// summary.
pub fn min_height(closing: Closing) -> Size {
  if closing.contradictions().is_empty() { 12 + closing.seller_count } else { 8 }
}

// `lacking` is how far the screen falls short of `min_height`. To make up for the rows of further
// sellers, the separator then gives way, and next the heading.
pub fn show(edit app: App, lacking: Int) {
  rows_to_free = min(lacking, app.closing.seller_count - 1)
  ui.panel("Ladder", height: :fill, padding: (1, 0), () => {
    if app.closing.liens.is_empty() {
      ui.text("No claims yet. Press a to add one, and p to enter the expected price.")
    }

    ui.with_size((columns, _) => rungs(edit app, columns, has_heading: rows_to_free < 2))
    if app.closing.costs.is_empty() and app.closing.liens.is_empty() { return }
    details = details_of_selected(app)
    if not details.is_empty() and rows_to_free < 1 { ui.separator() }
    for detail in details { ui.text(detail) }

    if ui.is_pressed(:char('l')) { app.start_lifting() }
    if ui.is_pressed(:char('e')) or ui.is_pressed(:enter) { app.start_correcting() }
    if ui.is_pressed(:char('d')) { app.remove_selected() }
  })
}

fn rungs(edit app: App, columns: Size, has_heading: Bool) {
  listed = app.closing.costs
  liens = app.closing.liens_at_closing()
  price = app.closing.price
  all = app.closing.ladder().rungs
  payouts = app.closing.expected_payouts()
  largest = max(
    max(liens.map(lien => lien.amount).max() else 0, price else 0),
    listed.filter_map(cost => known_amount(cost, price)).max() else 0,
  )
  layout = Layout {
    rank: "{all.size}".size,
    figure: money.figure(largest).size,
    is_wide: columns >= wide_columns,
  }

  shares = if payouts is some(paid) { shares_of(listed, all, paid) } else { [] }
  first_short = shares.find_where(share => share.paid < share.owed)
  heading = Line {
    rank: "#",
    creditor: "Creditor",
    recorded: "Recorded",
    owed: "Owed",
    paid: "Paid",
  }

  count = listed.size + all.size
  if count > 0 and has_heading { fixed_row(heading, layout, styles.dim) }
  selected = app.rung
  has_focus = ui.has_focus("ladder")
  app.rung = ui.list("ladder", count, selected, at => {
    line = if at < listed.size {
      cost_line(listed[at], price)
    } else {
      rung = all[at - listed.size]
      rung_line(at - listed.size, rung, liens[rung.who])
    }

    name_style = styles.highlight(has_focus and at == selected)
    Share { owed, paid } = shares.get(at) else return row(line, layout, name_style, styles.plain)
    is_first_short = first_short == some(at)
    if is_first_short and paid == 0 { dry_line("The money runs out here") }
    filled = Line { ..line, paid: money.figure(paid), bar: bar(paid, owed) }
    row(filled, layout, name_style, styles.paid(paid, owed))
    if is_first_short and paid > 0 {
      dry_line("The money runs out here, {money.dollars(owed - paid)} short of that rung")
    }
  })

  if payouts is some(paid) { totals(paid, layout) }
}

fn shares_of(listed: [Cost], rungs: [Rung], payouts: Payouts) -> List<Share> {
  price = payouts.total()
  List.filled_by(listed.size, at => Share {
    owed: listed[at].amount_at(price),
    paid: payouts.costs[at],
  }) + rungs.map(rung => Share { owed: rung.amount, paid: rung.paid(payouts) })
}

// A percentage has no amount until there's a price.
fn known_amount(cost: Cost, price: Amount?) -> Amount? {
  if cost.charge is :fixed(amount) { amount } else { cost.amount_at(try price) }
}

fn details_of_selected(app: App) -> List<Text> {
  closing = app.closing
  if app.selected_cost() is some(at) { return [cost_summary(closing.costs[at])] }

  who = app.selected_creditor() else return []
  var details = List<Text>()
  if closing.contradictions().is_empty() { details.push(summary(closing, who)) }
  if wording.with_interest(closing, who) is some(parts) { details.push("Owed {parts}.") }
  details
}

fn cost_summary(cost: Cost) -> Text {
  charge = match cost.charge {
    :fixed(amount) => money.dollars(amount)
    :percent(rate) => "{costs.percent_text(rate)} of the price"
  }

  "{cost.name}: a cost of {charge}, which comes before any claim."
}

// The selected claim as a whole, since it may be spread over several rungs.
fn summary(closing: Closing, who: Size) -> Text {
  lien = closing.liens[who]
  var text = "{lien.creditor}: "
  if closing.expected_payouts() is some(payouts) {
    text += "{money.dollars(payouts.creditors[who])} of "
  }

  text += money.dollars(closing.owed(who))
  if closing.price_to_clear(who) is some(price) {
    text += ", in full from a price of {money.dollars(price)}"
  }

  text += "."
  if closing.liens.count(other => other.recorded == lien.recorded) > 1 {
    text += " It shares its date with another claim, and the one listed first ranks first."
  }

  text
}

fn cost_line(cost: Cost, price: Amount?) -> Line {
  Line {
    creditor: wording.cost_label(cost),
    owed: known_amount(cost, price).map(amount => money.figure(amount)) else "",
  }
}

fn rung_line(at: Size, rung: Rung, lien: Lien) -> Line {
  Line {
    rank: "{at + 1}",
    creditor: if rung.amount < lien.amount {
      "{part_name(rung, lien)} {lien.creditor}"
    } else {
      lien.creditor
    },
    recorded: "{lien.recorded}",
    owed: money.figure(rung.amount),
  }
}

fn part_name(rung: Rung, lien: Lien) -> Str {
  if rung.above + rung.amount == lien.amount { "rest of" } else { "part of" }
}

// A bar is empty only if nothing is paid, and full only if everything is.
fn bar(paid: Amount, owed: Amount) -> Text {
  if owed == 0 { return "" }  // A percentage can round to nothing.

  share = Int(i128(paid.units) * bar_width / owed.units)
  filled = if paid > 0 { max(share, 1) } else { 0 }
  "█".repeat(filled) + "░".repeat(bar_width - filled)
}

fn dry_line(text: Str) {
  ui.canvas(height: :fixed(1), (edit frame) => {
    frame.put(0, 0, "─".repeat(frame.columns), styles.warning)
    frame.put(0, 0, tui.truncate("── {text} ", frame.columns), styles.warning)
  })
}

fn totals(payouts: Payouts, layout: Layout) {
  for at, share in payouts.sellers {
    label = wording.seller_label(at, payouts.sellers.size)
    fixed_row(Line { creditor: label, paid: money.figure(share) }, layout, styles.plain)
  }

  total = Line { creditor: "Total", paid: money.figure(payouts.total()) }
  fixed_row(total, layout, styles.bold)
}

// A row outside the list, which leaves room for the list's scrollbar so that the columns line up.
fn fixed_row(line: Line, layout: Layout, style: Style) {
  ui.row(height: :fixed(1), style: style, () => {
    row(line, layout, style, style)
    ui.label(" ")
  })
}

fn row(line: Line, layout: Layout, name_style: Style, paid_style: Style) {
  ui.row(gap: 2, () => {
    ui.label(line.rank, style: styles.dim, align: :right, width: :fixed(layout.rank))
    ui.text(line.creditor, style: name_style, width: :fill)
    if layout.is_wide {
      ui.label(line.recorded, style: styles.dim, width: :fixed(10))
    }

    ui.label(line.owed, align: :right, width: :fixed(layout.figure))
    ui.label(line.paid, style: paid_style, align: :right, width: :fixed(layout.figure))
    if layout.is_wide {
      ui.label(line.bar, style: paid_style, width: :fixed(bar_width))
    }
  })
}
