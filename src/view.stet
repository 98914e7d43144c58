// What the screen shows, and what each key does.
import extra/term_ui as ui
import extra/tui { Style }
import ./agreements_view
import ./app { App }
import ./comparison_view
import ./dialogs
import ./forms { CostForm, LienForm }
import ./key_help
import ./ladder_view
import ./money
import ./price_range { PriceRange }
import ./styles
import ./wording
import ./wrapping

// This runs again after every key, so change the state only inside a handler.
pub fn show(edit app: App) {
  // A notice lasts until the next key.
  ui.intercept_keys(_ => {
    app.notice = none
    false
  })

  chosen = (app.row, app.agreement, copy app.prompt)
  title_bar(app)
  if app.save_failure is some(why) { file_warning("Not saved: {why}", styles.bad) }
  if app.kept_copies.last() is some(name) {
    ui.text("An outside edit to closing.json is kept in {name}.", style: styles.warning)
  }

  if app.list_warning is some(warning) { file_warning(warning, styles.warning) }
  if wording.missing_date(app.closing) is some(warning) { ui.text(warning, style: styles.warning) }
  agreements_view.show_contradictions(app.closing)
  if app.range is some(range) {
    comparison_screen(edit app, range)
  } else {
    ladder_screen(edit app)
  }

  if ui.is_pressed(:char('p')) { app.prompt = :price("") }
  if ui.is_pressed(:char('t')) { app.prompt = :date("") }
  if ui.is_pressed(:char('n')) { app.prompt = :sellers("") }
  if ui.is_pressed(:char('s')) { app.request_list() }
  if ui.is_pressed(:char('u')) { app.undo() }
  if ui.is_pressed(:char('q')) { ui.quit() }
  notice_line(app)
  key_help.show(app)
  dialogs.show(edit app)

  // A refusal is about what was chosen and typed, which the mouse can change with no key.
  if app.notice is some(:refused(_)) and chosen != (app.row, app.agreement, app.prompt) {
    app.notice = none
  }
}

// A long path could crowd out the rest of the screen, so past three lines it loses its middle.
fn file_warning(text: Str, style: Style) {
  ui.with_size(height: :fit, (columns, _) => {
    lines = wrapping.lines(text, columns)
    if lines.size <= 3 { return ui.text(text, style: style) }
    ui.label("{lines[0]}…", style: style)
    for line in lines.last_items(2) { ui.label(line, style: style) }
  })
}

fn ladder_screen(edit app: App) {
  ui.with_size((columns, rows) => {
    plan = ladder_view.Plan(app, columns)
    ladder_view.show(edit app, plan)
    agreements_view.show(edit app, columns, rows, plan.needs)
  })

  ui.autofocus("ladder")
  if ui.is_pressed(:char('a')) { app.prompt = :lien(LienForm {}) }
  if ui.is_pressed(:char('o')) { app.prompt = :cost(CostForm {}) }
  if ui.is_pressed(:char('c')) { app.start_comparing() }
}

fn comparison_screen(edit app: App, range: PriceRange) {
  comparison_view.show(edit app, range)
  ui.autofocus("comparison")
  if ui.is_pressed(:char('c')) or ui.is_pressed(:escape) { app.range = none }
}

fn title_bar(app: App) {
  ui.row(gap: 2, padding: (1, 0), () => {
    ui.label("Who Gets Paid First", style: styles.bold, width: :fill)
    if app.closing.date is some(date) { ui.label("Closing date {date}", style: styles.bold) }
    price = if app.closing.price is some(price) { money.dollars(price) } else { "not set" }
    ui.label("Expected price {price}", style: styles.bold)
  })
}

// While a dialog is open, it shows the notice itself.
fn notice_line(app: App) {
  if app.prompt is not none { return }
  match app.notice else return {
    :done(text) => ui.text(text, style: styles.good)
    :refused(text) => ui.text(text, style: styles.bad)
  }
}
