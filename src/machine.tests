// Runs the program on a simulated machine, where it can be killed or started twice. Its closing is
// in the folder elm.
import extra/tui
import server/scenarios { HostProcess, becomes_true, start_command }

pub const out_of_date = "agreements.txt is out of date"

pub fn start() -> HostProcess { start_command("elm", has_terminal: true) }

pub fn quit(program: HostProcess) {
  program.type_text("q")
  expect program.wait_for_exit(1s) == 0
}

pub fn screen(program: HostProcess) -> Text {
  var pane = tui.Pane.new(80, 24, 0)
  _ = pane.push(program.terminal_output().bytes)
  pane.frame(0).text()
}

pub fn shows(program: HostProcess, expected: Str) -> Bool {
  becomes_true(5s, () => screen(program).contains(expected))
}

pub fn contents(name: Str) -> Text {
  scenarios.read_file("elm/{name}") else panic("{name} is missing")
}

pub fn has_file(name: Str) -> Bool { scenarios.read_file_bytes("elm/{name}") is not none }

// Small, so that random events often choose the same copy, price or version.
pub type Number = Int where 1 <= it <= 3
