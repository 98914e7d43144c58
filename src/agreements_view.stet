// The list of agreements, and the contradictions among them.
import bytes { encode_to, try_decode }
import extra/term_ui as ui
import ./app { App }
import ./closing { Closing, Standing }
import ./contradictions { Contradiction, is_named }
import ./heights { Needs }
import ./styles
import ./text_row { Cell, TextRow }
import ./wording
import ./wrapping

const max_contradiction_rows = 5

// `columns` and `height` are the size of the space that this panel shares with the ladder.
pub fn show(edit app: App, columns: Size, height: Size, ladder: Needs) {
  closing = app.closing
  count = closing.agreements.size
  if count == 0 { return }

  (found, standings) = (closing.contradictions(), closing.standings())
  selected = min(app.agreement, count - 1)  // The last one may just have been withdrawn.
  has_focus = ui.has_focus("agreements")
  lines = if has_focus {
    row_for(closing, selected, found, standings).lines(columns - wrapping.border_columns)
  } else {
    []
  }

  rows = heights.for_agreements(ladder, height, lines.size)
  hint = if lines.size > rows { "↑↓ scroll this one" } else { "Tab" }
  ui.panel("Agreements, in the order they take effect ({hint})", padding: (1, 0), () => {
    app.agreement = ui.list("agreements", count, selected, height: :at_most(rows), at => {
      row = row_for(closing, at, found, standings)
      if at == selected and lines.size > rows {
        row.show_around(() => scrolled(lines, rows))
      } else {
        row.show(styles.highlight(has_focus and at == selected))
      }
    })

    if ui.is_pressed(:char('e')) or ui.is_pressed(:enter) { app.start_limiting() }
    if ui.is_pressed(:char('d')) { app.withdraw() }
  })
}

// An agreement's number, its two creditors, its terms and any mark.
fn row_for(
  closing: Closing,
  at: Size,
  found: [Contradiction],
  standings: List<Standing>?,
) -> TextRow {
  agreement = closing.agreements[at]
  number = Cell { text: "{at + 1}", width: "{closing.agreements.size}".size, align: :right }
  var after: List<Cell> = [Cell { text: wording.terms(agreement) }]
  if is_named(found, at) { after.push(Cell { text: "contradicted", style: styles.bad }) }
  if standings is some(all) {
    match all[at] {
      :not_needed => after.push(Cell { text: "not needed", style: styles.warning })
      :overtaken => after.push(Cell { text: "overtaken", style: styles.warning })
      :sound => {}
    }
  }

  TextRow { before: [number], text: wording.parties(closing, agreement), after }
}

// A list can't scroll within an item, so Up and Down go through these lines before they reach it.
fn scrolled(lines: [Text], rows: Size) {
  // A list keeps an item's state by position, and a withdrawal or an undo can put another agreement
  // there. Keyed by its sentence, that one starts at its first line.
  sentence = lines.join(" ")
  ui.with_state("scroll", sentence, 0, try_decode<Int>, encode_to<Int>, (edit first_line) => {
    last = lines.size - rows
    top = min(first_line, last)
    ui.intercept_keys(event => {
      match event {
        :key(:up, :plain) if top > 0 => first_line = top - 1
        :key(:down, :plain) if top < last => first_line = top + 1
        else => return false
      }

      true
    })

    ui.text(lines[top..top + rows].join("\n"), style: styles.highlight(true), width: :fill)
  })
}

pub fn show_contradictions(closing: Closing) {
  found = closing.contradictions()
  if found.is_empty() { return }

  title = "No payouts until these contradictions are settled"
  ui.panel(title, padding: (1, 0), border_style: styles.bad, () => {
    ui.scroll("contradictions", height: :at_most(max_contradiction_rows), () => {
      for one in found {
        ui.text(wording.contradiction(closing, one), style: styles.bad)
      }
    })
  })
}
