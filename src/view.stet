// What the screen shows, and what each key does.
import extra/term_ui as ui
import extra/tui { Style }
import ./app { App }
import ./money

const bold = Style { bold: true }

// This runs again after every key, so change the state only inside a handler.
pub fn show(edit app: App) {
  title_bar(app)
  ui.spacer()
  if ui.is_pressed(:char('p'), help: "price") { app.ask_for_price() }
  if ui.is_pressed(:char('q'), help: "quit") { ui.quit() }
  ui.key_help()
  prompt_dialog(edit app)
}

fn title_bar(app: App) {
  ui.row(padding: (1, 0), () => {
    ui.label("Who Gets Paid First", style: bold)
    ui.spacer()
    price = if app.price is some(price) { money.dollars(price) } else { "not set" }
    ui.label("Expected price {price}", style: bold)
  })
}

fn prompt_dialog(edit app: App) {
  if app.prompt is none { return }
  ui.dialog("price", "Expected sale price", () => {
    var is_done = false
    if edit app.prompt is some(:price(typed)) { is_done = ui.text_input("price", edit typed) }
    if is_done { app.submit() }
    if ui.is_pressed(:escape) { app.close_prompt() }
    if not app.refusal.is_empty() { ui.text(app.refusal, style: ui.theme().error) }
  })
}
