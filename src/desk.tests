// Runs the view with no terminal.
import extra/term_ui as ui
import extra/tui
import ./app { App }
import ./closing { Closing }
import ./money
import ./styles
import ./typing { elm_street, lifted_house, the_house, trees }
import ./view

pub data Desk { app: App, session: ui.Session }

pub fn Desk.new() -> Desk {
  Desk { app: App {}, session: ui.Session.new((80, 24), styles.theme) }
}

fn Desk.after(keys: Str) -> Desk {
  var desk = Desk()
  _ = desk.press(keys)
  desk
}

pub fn Desk.with_house() -> Desk { Desk.after(the_house) }

pub fn Desk.with_lifted_house() -> Desk { Desk.after(lifted_house) }

pub fn Desk.on_elm_street() -> Desk { Desk.after(elm_street) }

pub fn Desk.with_trees(price: Str) -> Desk { Desk.after("{trees}p{price}\r") }

// A closing that wasn't typed in. At the usual size, no dialog has to scroll.
pub fn Desk.showing(closing: Closing, size: (Size, Size) = (80, 50)) -> Desk {
  Desk { app: App { closing }, session: ui.Session.new(size, styles.theme) }
}

// Takes out the sides of the panels, and leaves one space between the words of each row.
pub fn squeezed(text: Str) -> Text {
  text.lines().map(line => line.replace("│", " ").words().list().join(" ")).join("\n")
}

// The rows of a screen or a list, squeezed, and without the lines that are ruled across them.
pub fn rows_of(text: Str) -> List<Text> {
  squeezed(text).lines().map(row => Text(row.replace("─", "").trim()))
}

// Returns the screen after these keys are typed, squeezed.
pub fn Desk.press(edit self, keys: Str) -> Text {
  @session.send_keys(keys)
  squeezed(@draw().text())
}

fn Desk.draw(edit self) -> tui.Frame {
  @session.render((edit provider) => with ui.View = edit provider { view.show(edit @app) })
}

pub fn Desk.highlighted(edit self) -> Text { ui.highlighted_text(@draw()) }

// Uses the mouse on the first row that has `label`, from the row that has `heading` down.
pub fn Desk.point(edit self, act: tui.MouseAction, heading: Str, label: Str) -> Text {
  screen = @draw().text()
  lines = screen.lines()
  top = lines.find_where(line => line.contains(heading)) else panic("{heading} isn't shown")
  below = lines[top..].find_where(line => line.contains(label)) else panic("{label} isn't shown")
  column = tui.display_width(lines[top + below].cut_text(label).0)
  @session.send_event(:mouse(tui.MouseEvent { act, column, row: top + below, mods: :plain }))
  @press("")
}

pub fn Desk.list(edit self) -> Text {
  _ = @press("s")
  @app.list_to_save.take() else panic("nothing contradicts")
}

pub fn Desk.paid(self) -> List<money.Amount> {
  @app.closing.expected_payouts()?.creditors else panic("nothing contradicts")
}

// The rows from the first seller's to the total.
pub fn foot(text: Str) -> List<Text> {
  rows = rows_of(text)
  first = rows.find_where(row => row.starts_with("Seller")) else panic("no seller is shown")
  total = rows.find_where(row => row.starts_with("Total")) else panic("no total is shown")
  copy rows[first..total + 1]
}

// The foot of a table in which each of several sellers has the same figures.
pub fn equal_rows(count: Size, figures: Str, totals: Str) -> List<Text> {
  List.filled_by(count, at => "Seller {at + 1} of {count} {figures}") + ["Total {totals}"]
}
