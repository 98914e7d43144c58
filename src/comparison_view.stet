// The payouts across a range of prices, with a column for each price.
import extra/term_ui as ui
import extra/tui { Style }
import ./app { App }
import ./closing { Closing, Payouts }
import ./money { Amount, Usd }
import ./price_range { PriceRange }
import ./styles
import ./wording

const min_name_width = 13
const gap = 1

data Column { price: Amount, agreed: Payouts, by_record: Payouts }
data Cell { text: Text, style: Style = styles.plain }

pub fn show(edit app: App, range: PriceRange) {
  ui.panel("Payouts across prices", height: :fill, padding: (1, 0), () => {
    ui.with_size((width, _) => grid(app.closing, range, width))
    if ui.is_pressed(:left) { app.range = range.slid(:lower) }
    if ui.is_pressed(:right) { app.range = range.slid(:higher) }
    if ui.is_pressed(:char('r')) { app.start_choosing_range(range) }
  })
}

fn grid(closing: Closing, range: PriceRange, width: Size) {
  // No payout is wider than the highest price, and a difference also has its sign.
  cell_width = money.figure(range.high).size + 1
  count = [9, 5, 3].first_where(n => min_name_width + n * (cell_width + gap) < width) else 2

  var columns = List<Column>()
  for price in range.prices(count) {
    agreed = closing.payouts(price) else return ui.text("There's nothing to compare yet.")
    by_record = closing.without_agreements().payouts(price) else panic("nothing contradicts")
    columns.push(Column { price, agreed, by_record })
  }

  fixed_row("Sale price", cell_width, columns.map(each => heading(each.price, closing)))
  ui.separator()
  ui.scroll_list("comparison", closing.costs.size + closing.liens.size, at => {
    if at < closing.costs.size {
      cost(closing, at, columns, cell_width)
    } else {
      creditor(closing, at - closing.costs.size, columns, cell_width)
    }
  })

  ui.separator()
  for at in 0..closing.seller_count {
    cells = columns.map(each => Cell { text: money.figure(each.agreed.sellers[at]) })
    fixed_row(wording.seller_label(at, closing.seller_count, alone: "Seller"), cell_width, cells)
  }

  fixed_row("Total", cell_width, columns.map(each => total(each.agreed)))
}

fn heading(price: Amount, closing: Closing) -> Cell {
  Cell {
    text: money.figure(price),
    style: Style { bold: true, reverse: closing.price == some(price) },
  }
}

fn total(payouts: Payouts) -> Cell {
  Cell { text: money.figure(payouts.total()), style: styles.bold }
}

fn cost(closing: Closing, at: Size, columns: [Column], cell_width: Size) {
  listed = closing.costs[at]
  cells = columns.map(each => {
    paid = each.agreed.costs[at]
    Cell { text: money.figure(paid), style: styles.paid(paid, listed.amount_at(each.price)) }
  })

  row(wording.cost_label(listed), styles.plain, cell_width, cells)
}

// What a creditor receives and, if it has an agreement, how that differs from recording order.
fn creditor(closing: Closing, who: Size, columns: [Column], cell_width: Size) {
  owed = closing.owed(who)
  paid = columns.map(each => each.agreed.creditors[who])
  cells = paid.map(amount => Cell { text: money.figure(amount), style: styles.paid(amount, owed) })
  row(closing.name(who), styles.plain, cell_width, cells)
  if not closing.agreements.any(each => each.involves(who)) { return }

  changes = columns.map(each => change(each.agreed.creditors[who] - each.by_record.creditors[who]))
  row(" by agreement", styles.dim, cell_width, changes)
}

fn change(amount: Usd) -> Cell {
  sign = if amount > 0 { "+" } else { "" }
  Cell { text: "{sign}{money.figure(amount)}", style: styles.dim }
}

// A row outside the list, which leaves room for the list's scrollbar so that the columns line up.
fn fixed_row(name: Str, cell_width: Size, cells: [Cell]) {
  ui.row(() => {
    row(name, styles.bold, cell_width, cells)
    ui.label(" ")
  })
}

fn row(name: Str, name_style: Style, cell_width: Size, cells: [Cell]) {
  ui.row(gap: gap, () => {
    ui.text(name, style: name_style, width: :fill)
    for cell in cells {
      ui.label(cell.text, style: cell.style, align: :right, width: :fixed(cell_width))
    }
  })
}
