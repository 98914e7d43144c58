// The dialogs that ask for something to be typed.
import extra/term_ui as ui
import ./app { App, Prompt }
import ./forms { LienForm }
import ./styles

pub fn show(edit app: App) {
  heading = title(app.prompt else return)
  ui.dialog("prompt", heading, width: :fixed(72), () => ui.column(padding: (1, 0), () => {
    edit prompt = app.prompt else return
    if fields(edit prompt) { app.submit() }
    if ui.is_pressed(:escape) { app.prompt = none }

    if app.notice is some(:refused(why)) {
      ui.text(why, style: styles.bad)
    } else {
      ui.label("Enter accepts, and Esc cancels.", style: styles.dim)
    }
  }))
}

fn title(prompt: Prompt) -> Text {
  match prompt {
    :price(_) => "Expected sale price"
    :lien(form) => if form.replaces is none { "Add a claim" } else { "Edit a claim" }
  }
}

// Returns true when Enter is pressed in the last field.
fn fields(edit prompt: Prompt) -> Bool {
  match edit prompt {
    :price(typed) => field("Price", edit typed, "dollars and cents")
    :lien(form) => lien_fields(edit form)
  }
}

fn lien_fields(edit form: LienForm) -> Bool {
  if field("Creditor", edit form.creditor, "who is owed") { ui.focus("Amount") }
  if field("Amount", edit form.amount, "dollars and cents") { ui.focus("Recorded") }
  field("Recorded", edit form.recorded, "YYYY-MM-DD")
}

// Returns true when Enter is pressed.
fn field(name: Str, edit value: Text, hint: Str) -> Bool {
  var is_entered = false
  ui.row(() => {
    style = if ui.has_focus(name) { ui.theme().focus } else { styles.plain }
    ui.label(name, style: style, width: :fixed(10))
    is_entered = ui.text_input(name, edit value, placeholder: hint)
  })

  is_entered
}
