// The list of agreements, and the contradictions among them.
import extra/term_ui as ui
import ./app { App }
import ./closing { Closing, Standing }
import ./contradictions { is_named }
import ./styles
import ./wording

const max_rows = 5
const border_rows = 2

pub fn min_height(closing: Closing) -> Size {
  if closing.agreements.is_empty() { 0 } else { border_rows + 1 }
}

// `room` is the height that the ladder can spare. One agreement is shown even if there's none.
pub fn show(edit app: App, room: Int) {
  count = app.closing.agreements.size
  if count == 0 { return }

  ui.panel("Agreements, in the order they take effect (Tab)", padding: (1, 0), () => {
    found = app.closing.contradictions()
    standings = app.closing.standings()
    selected = app.agreement
    has_focus = ui.has_focus("agreements")
    rows = (room - border_rows).clamp(1, max_rows)
    app.agreement = ui.list("agreements", count, selected, height: :at_most(rows), at => {
      ui.row(gap: 2, () => {
        agreement = app.closing.agreements[at]
        style = styles.highlight(has_focus and at == selected)
        ui.label("{at + 1}", align: :right, width: :fixed("{count}".size))
        ui.text(wording.parties(app.closing, agreement), style: style, width: :fill)
        ui.label(wording.terms(agreement))
        if is_named(found, at) { ui.label("contradicted", style: styles.bad) }
        if standings is some(all) { mark(all[at]) }
      })
    })

    if ui.is_pressed(:char('e')) or ui.is_pressed(:enter) { app.start_limiting() }
    if ui.is_pressed(:char('d')) { app.withdraw() }
  })
}

fn mark(standing: Standing) {
  match standing {
    :not_needed => ui.label("not needed", style: styles.warning)
    :overtaken => ui.label("overtaken", style: styles.warning)
    :sound => {}
  }
}

pub fn show_contradictions(closing: Closing) {
  found = closing.contradictions()
  if found.is_empty() { return }

  title = "No payouts until these contradictions are settled"
  ui.panel(title, padding: (1, 0), border_style: styles.bad, () => {
    ui.scroll("contradictions", height: :at_most(max_rows), () => {
      for one in found {
        ui.text(wording.contradiction(closing, one), style: styles.bad)
      }
    })
  })
}
