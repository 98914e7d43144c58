// Who gets the lines that the ladder and the agreements share. From the top, the ladder has a
// heading, a list of rows, the totals, a separator and the selected row's details.
//
// As lines run short, these give way in turn, and the totals never do:
// 1. The agreements, down to one line.
// 2. The ladder's list, which scrolls, down to its selected row.
// 3. The separator, and then the heading.
// 4. The selected row, down to two lines.
// 5. The details.
//
// There are two exceptions. Step 3 comes before step 2 for the lines that further sellers take. And
// while the agreements have the keys, the selected one comes before the ladder.
import ./sellers { SellerCount }
import ./wrapping { border_rows }

const most_for_agreements = 5
const least_for_ladder = 1

// Enough for a row's figures, and the line where the money runs out.
const least_for_selected = 2

// What the ladder keeps from the agreements even if it has less to show, so that the panels don't
// move with each step down the list.
const usual_list = 5
const usual_details = 2

// The lines that the ladder can do without, in the order that it drops them.
type Trim = separator | heading

// The lines that each part of the ladder would take. A part that isn't there takes none.
pub data Needs {
  selected: Size,
  totals: Size,
  details: Size,
  seller_count: SellerCount,
  is_contradicted: Bool,
}

// What each part of the ladder gets. The totals aren't here, since they get all that they need.
pub data Allotment { has_heading: Bool, list: Int, has_separator: Bool, details: Size }

// The height at which the selected row is whole, and nothing else is dropped or cut.
fn Needs.whole(self) -> Size { Trim.all.size + @selected + @totals + @details }

// The height that suits a ladder of short names, whether or not it has a price yet.
fn Needs.usual(self) -> Size {
  (heading, total, separator) = (1, 1, 1)

  // A contradiction leaves out the totals and a claim's summary.
  if @is_contradicted { return heading + usual_list }
  heading + usual_list + @seller_count + total + separator + usual_details
}

// The most lines that the agreements may have, when the two panels have `height` between them.
// `selected` is what the selected agreement takes while they have the keys, and otherwise 0.
pub fn for_agreements(ladder: Needs, height: Size, selected: Size) -> Size {
  inside = height - 2 * border_rows
  spare = inside - max(ladder.usual(), ladder.whole())
  max(spare.clamp(1, most_for_agreements), min(selected, inside - least_for_ladder))
}

// Shares out the `height` that the agreements have left inside the ladder's border.
pub fn for_ladder(needs: Needs, height: Size) -> Allotment {
  lacking_for_selected = needs.whole() - height
  taken_by_further_sellers = min(needs.seller_count - 1, needs.usual() - height)
  dropped = Trim.all.first_items(max(0, max(lacking_for_selected, taken_by_further_sellers)))
  has_separator = needs.details > 0 and not dropped.has(:separator)
  has_heading = needs.selected > 0 and not dropped.has(:heading)

  left = height - needs.totals - Int(has_separator) - Int(has_heading)
  details = (left - min(needs.selected, least_for_selected)).clamp(0, needs.details)
  Allotment { has_heading, list: left - details, has_separator, details }
}
