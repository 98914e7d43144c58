// Text as `ui.text` wraps it, for the parts of the screen that have to know its height first.
import extra/tui { Run }

// A panel has a border all round, and a blank column inside it on each side.
pub const border_rows = 2
pub const border_columns = 4

// A list keeps a column for this even when all of it is in view.
pub const scrollbar_columns = 1

// Other columns may leave the text no room, and then it counts as having one.
pub fn lines(text: Str, columns: Int) -> List<Text> {
  rows = tui.wrap([Run { text }], max(columns, 1))
  rows.map(row => Text(row.map(run => run.text).join("").trim_end()))
}
