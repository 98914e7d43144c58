// A Session runs the view with no terminal.

type Desk { app: App, session: ui.Session }

fn Desk.new() -> Desk { Desk { app: App {}, session: ui.Session.new((80, 24)) } }

// Returns the text on the screen after these keys are typed.
fn Desk.press(edit self, keys: Str) -> Text {
  @session.send_keys(keys, uses_alt: false)
  frame = @session.render((edit provider) => with ui.View = edit provider { show(edit @app) })
  frame.text()
}

test "p sets the price" {
  var desk = Desk()
  expect desk.press("").contains("Expected price not set")
  expect desk.press("p250000\r").contains("Expected price $250,000.00")
}

test "a price that can't be read is explained, and Esc keeps the old one" {
  var desk = Desk()
  expect desk.press("p100\rp12,50\r").contains("Write the price in dollars and cents")
  expect desk.press("\x1b").contains("Expected price $100.00") and desk.app.prompt is none
}
