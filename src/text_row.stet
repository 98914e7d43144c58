// A row of a list: a text that wraps, between cells that don't. It's measured by the same cells
// that are drawn, so its height follows any change to them.
import extra/term_ui as ui
import extra/tui { Style }
import ./styles
import ./wrapping

const gap = 2

// A cell with no width is as wide as its text.
pub data Cell {
  text: Text,
  width: Size? = none,
  align: ui.Align = :left,
  style: Style = styles.plain,
}

pub data TextRow { before: List<Cell>, text: Text, after: List<Cell> }

// The columns that these cells take, with the gap beside each.
fn columns_of(cells: [Cell]) -> Int {
  cells.sum(cell => (cell.width else tui.display_width(cell.text)) + gap)
}

// The lines that the text takes, in a list that's this wide.
pub fn TextRow.lines(self, list_width: Int) -> List<Text> {
  taken = columns_of(@before) + columns_of(@after)
  wrapping.lines(@text, list_width - wrapping.scrollbar_columns - taken)
}

pub fn TextRow.show(self, style: Style) {
  @show_around(() => ui.text(@text, style: style, width: :fill))
}

// Draws the cells, and leaves it to `middle` to draw the text.
pub fn TextRow.show_around(self, middle: fn()) {
  ui.row(gap: gap, () => {
    for cell in @before { cell.show() }
    middle()
    for cell in @after { cell.show() }
  })
}

fn Cell.show(self) {
  width: ui.Length = if @width is some(columns) { :fixed(columns) } else { :auto }
  ui.label(@text, style: @style, align: @align, width: width)
}
