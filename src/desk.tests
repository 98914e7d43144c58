// Runs the view with no terminal.
import extra/term_ui as ui
import extra/tui
import ./app { App }
import ./money
import ./styles
import ./view

pub data Desk { app: App, session: ui.Session }

pub const up = "\x1b[A"
pub const down = "\x1b[B"
pub const home = "\x1b[H"
pub const end = "\x1b[F"
pub const escape = "\x1b"
pub const clear = "\x15"

pub fn Desk.new() -> Desk {
  Desk { app: App {}, session: ui.Session.new((80, 24), styles.theme) }
}

// Three claims that the price doesn't cover, with the last of them selected.
pub fn Desk.with_house() -> Desk {
  var desk = Desk()
  _ = desk.press("aCredit Union\r60000\r2018-09-14\r")
  _ = desk.press("aFirst Bank\r250000\r2015-03-02\r")
  _ = desk.press("aRoofer\r30000\r2023-06-30\r")
  _ = desk.press("p280000\r")
  desk
}

// The same claims, with three costs and a price of $320,000.
pub fn Desk.on_elm_street() -> Desk {
  var desk = Desk.with_house()
  _ = desk.press("oProperty tax\r4200\roCommission\r6%\roTitle fee\r1,800\r")
  _ = desk.press("p320000\r{end}")
  desk
}

// Returns the screen after these keys are typed, with one space between the words of each row.
pub fn Desk.press(edit self, keys: Str) -> Text {
  @session.send_keys(keys)
  @draw().text().lines().map(line => line.replace("│", " ").words().list().join(" ")).join("\n")
}

fn Desk.draw(edit self) -> tui.Frame {
  @session.render((edit provider) => with ui.View = edit provider { view.show(edit @app) })
}

pub fn Desk.highlighted(edit self) -> Text { ui.highlighted_text(@draw()) }

// Uses the mouse on the first row that has `label`, from the row that has `heading` down.
pub fn Desk.point(edit self, act: tui.MouseAction, heading: Str, label: Str) -> Text {
  screen = @draw().text()
  lines = screen.lines()
  top = lines.find_where(line => line.contains(heading)) else panic("{heading} isn't shown")
  below = lines[top..].find_where(line => line.contains(label)) else panic("{label} isn't shown")
  column = tui.display_width(lines[top + below].cut_text(label).0)
  @session.send_event(:mouse(tui.MouseEvent { act, column, row: top + below, mods: :plain }))
  @press("")
}

pub fn Desk.list(edit self) -> Text {
  _ = @press("s")
  @app.list_to_save.take() else panic("nothing contradicts")
}

pub fn Desk.paid(self) -> List<money.Amount> {
  @app.closing.expected_payouts()?.creditors else panic("nothing contradicts")
}
