// The list of agreements, and the contradictions among them.
import bytes { encode_to, try_decode }
import extra/term_ui as ui
import extra/tui { Run }
import ./app { App }
import ./closing { Closing, Standing }
import ./contradictions { Contradiction, is_named }
import ./styles
import ./wording
import ./wrapping { border_rows }

const max_rows = 5
const gap = 2

// `room` is the height that the ladder can spare, though one row is shown even if there's none.
// While the panel has the keys, it grows up to `max_height` to show the selected agreement whole.
pub fn show(edit app: App, columns: Size, room: Int, max_height: Int) {
  closing = app.closing
  count = closing.agreements.size
  if count == 0 { return }

  (found, standings) = (closing.contradictions(), closing.standings())
  selected = min(app.agreement, count - 1)  // The last one may just have been withdrawn.
  has_focus = ui.has_focus("agreements")
  lines = if has_focus {
    wrapped_parties(closing, selected, labels(closing, selected, found, standings), columns)
  } else {
    []
  }

  rows = max((room - border_rows).clamp(1, max_rows), min(lines.size, max_height - border_rows))
  hint = if lines.size > rows { "↑↓ scroll this one" } else { "Tab" }
  ui.panel("Agreements, in the order they take effect ({hint})", padding: (1, 0), () => {
    app.agreement = ui.list("agreements", count, selected, height: :at_most(rows), at => {
      ui.row(gap: gap, () => {
        ui.label("{at + 1}", align: :right, width: :fixed("{count}".size))
        if at == selected and lines.size > rows {
          scrolled(lines, rows)
        } else {
          style = styles.highlight(has_focus and at == selected)
          ui.text(wording.parties(closing, closing.agreements[at]), style: style, width: :fill)
        }

        for label in labels(closing, at, found, standings) {
          ui.label(label.text, style: label.style)
        }
      })
    })

    if ui.is_pressed(:char('e')) or ui.is_pressed(:enter) { app.start_limiting() }
    if ui.is_pressed(:char('d')) { app.withdraw() }
  })
}

// An agreement's terms, and its mark if it has one.
fn labels(
  closing: Closing,
  at: Size,
  found: [Contradiction],
  standings: List<Standing>?,
) -> List<Run> {
  var all: List<Run> = [Run { text: wording.terms(closing.agreements[at]) }]
  if is_named(found, at) { all.push(Run { text: "contradicted", style: styles.bad }) }
  match (standings else return all)[at] {
    :not_needed => all.push(Run { text: "not needed", style: styles.warning })
    :overtaken => all.push(Run { text: "overtaken", style: styles.warning })
    :sound => {}
  }

  all
}

// The sentence that names the two creditors, in the width that the number and the labels leave.
fn wrapped_parties(closing: Closing, at: Size, beside: [Run], columns: Size) -> List<Text> {
  taken = "{closing.agreements.size}".size + gap + tui.row_width(beside) + gap * beside.size
  width = columns - wrapping.border_columns - wrapping.scrollbar_columns - taken
  wrapping.lines(wording.parties(closing, closing.agreements[at]), width)
}

// A list can't scroll within an item, so Up and Down go through these lines before they reach it.
fn scrolled(lines: [Text], rows: Size) {
  name = lines.join(" ")
  ui.with_state("scroll", name, 0, try_decode<Int>, encode_to<Int>, (edit first_line) => {
    last = lines.size - rows
    top = min(first_line, last)
    ui.intercept_keys(event => {
      match event {
        :key(:up, :plain) if top > 0 => first_line = top - 1
        :key(:down, :plain) if top < last => first_line = top + 1
        else => return false
      }

      true
    })

    ui.text(lines[top..top + rows].join("\n"), style: styles.highlight(true), width: :fill)
  })
}

pub fn show_contradictions(closing: Closing) {
  found = closing.contradictions()
  if found.is_empty() { return }

  title = "No payouts until these contradictions are settled"
  ui.panel(title, padding: (1, 0), border_style: styles.bad, () => {
    ui.scroll("contradictions", height: :at_most(max_rows), () => {
      for one in found {
        ui.text(wording.contradiction(closing, one), style: styles.bad)
      }
    })
  })
}
