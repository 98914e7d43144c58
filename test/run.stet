// Types into the built program, PROGRAM, on a terminal of its own, and checks what it draws and
// saves. Whole screens are tested with a ui.Session.
import exec
import file_details
import io
import net
import settings
import tasks
import extra/tui

// Keys to type, and what the screen should then show.
data Step { keys: Str, shows: Str }

// Plays the program's output on `screen`, which is a terminal emulator, until that shows `text`.
fn wait_for(terminal: net.Conn, edit screen: tui.Pane, text: Str) {
  while not screen.frame(0).text().contains(text) {
    output = tasks.limit_waits(30s, () => terminal.next()) catch _ { none }
    _ = screen.push(output else panic("it didn't show {text}, but {screen.frame(0).text()}"))
  }
}

// Starts the program in the current folder.
fn start() -> exec.Child {
  program = settings.program("PROGRAM") else panic("PROGRAM isn't set")
  options = exec.Start {
    input: :terminal,
    output: :terminal,
    error: :terminal,
    rows: 24,
    columns: 80,
    input_permit: exec.any_input(),
  }

  :started(child) = exec.start(program, options) else panic("it didn't start")
  child
}

// Runs the program, takes these steps and quits.
fn sit(steps: [Step]) {
  child = start()
  terminal = Exec.stream(child, :input) else panic("it has no terminal")
  var screen = tui.Pane.new(80, 24, 0)
  wait_for(terminal, edit screen, "Who Gets Paid First")
  for step in steps {
    terminal.add(step.keys.bytes)
    wait_for(terminal, edit screen, step.shows)
  }

  terminal.add("q".bytes)

  // Read to the end, since it can't end while the terminal's buffer is full.
  while tasks.limit_waits(30s, () => terminal.next()) is not none {}
  if not exec.wait_for_end(child) is :exited(0) { panic("it didn't end cleanly") }
}

fn expect_in_list(text: Str) {
  list = io.read_text("agreements.txt")
  if not list.contains(text) { panic("the list doesn't have {text}") }
}

// The example in README.md, with the list saved in a second sitting.
fn one_house() {
  sit([
    Step { keys: "aFirst Bank\r250000\r2015-03-02\r", shows: "250,000.00" },
    Step { keys: "aCredit Union\r60000\r2018-09-14\r", shows: "60,000.00" },
    Step { keys: "aRoofer\r30000\r2023-06-30\rp280000\r", shows: "The money runs out here" },
    Step { keys: "l\x1b[A\r", shows: "First Bank gives up its place to Roofer" },
  ])

  sit([Step { keys: "c", shows: "+20,000.00" }, Step { keys: "s", shows: "Saved the list" }])
  expect_in_list("1. To be signed by First Bank")
  expect_in_list("Credit Union         60,000.00   30,000.00   30,000.00")
}

// A note in the list is kept, and a list that's linked to the closing is refused.
fn a_note_and_a_link() {
  noted = io.read_text("agreements.txt") + "Call the bank by Friday.\n"
  io.save("agreements.txt", noted)
  sit([Step { keys: "s", shows: "agreements.other-1.txt" }])
  if io.read_text("agreements.other-1.txt") != noted { panic("the note wasn't kept") }

  io.remove("agreements.txt")
  file_details.make_symlink("closing.json", "agreements.txt")
  sit([Step { keys: "s", shows: "would write over the closing" }])
  sit([Step { keys: "", shows: "Roofer: $30,000.00 of $30,000.00" }])
  io.remove("agreements.txt")
}

// The largest price, which leaves three cents over among four sellers.
fn four_sellers() {
  io.remove("closing.json")
  sit([Step { keys: "p92,233,720,368,547,758.07\rn4\r", shows: "This closing has 4 sellers" }])
  sit([Step { keys: "c", shows: "Seller 4 of 4" }, Step { keys: "s", shows: "Saved the list" }])
  expect_in_list("Seller 3 of 4        23,058,430,092,136,939.52  23,058,430,092,136,939.52")
  expect_in_list("Seller 4 of 4        23,058,430,092,136,939.51  23,058,430,092,136,939.51")
}

// Far more than any house has: a thousand claims, of which this many give up their place to the
// next. `extra` is more JSON for the closing, and `each_claim` for its claims.
fn save_a_thousand_claims(yielders: Size, extra: Str = "", each_claim: Str = "") {
  claims = List.filled_by(1000, n => {
    `{"creditor":"L`
      + "{n}"
      + `","amount":`
      + "{100 + n}"
      + `,"recorded":"2020-01-01"`
      + each_claim
      + "}"
  })

  agreements = List.filled_by(yielders, n => {
    `{"yielder":"L` + "{n}" + `","lifted":"L` + "{(n + 1) % 1000}" + `"}`
  })

  lists = `"claims":[` + claims.join(",") + `],"agreements":[` + agreements.join(",") + "]"
  io.save("closing.json", `{"price":300000,` + extra + lists + "}")
}

fn a_thousand_claims() {
  save_a_thousand_claims(999)
  sit([Step { keys: "c", shows: "340,000.00" }, Step { keys: "s", shows: "Saved the list" }])
  expect_in_list("999. To be signed by L998")
  expect_in_list("Recorded on 2020-01-01: L0, then L1, then L2,")
  expect_in_list("then L998, then L999.\n")
  expect_in_list("Overtaken: L997 can be paid while L998 is still short.")
}

// The percentages come to half, which is when the price that clears a claim is slowest to find.
fn a_thousand_costs_and_interest() {
  costs = List.filled_by(1000, n => `{"name":"C` + "{n}" + `","percent":0.05}`)
  interest = `,"per_day":0.01,"good_through":"2028-02-15"`
  save_a_thousand_claims(999, `"costs":[` + costs.join(",") + "],", interest)
  sit([
    Step { keys: "oX\r1%\r", shows: "may not pass 50%" },
    Step { keys: "\x7f\rc", shows: "340,000.00" },
    Step { keys: "n4\r", shows: "Seller 4 of 4" },
    Step { keys: "t2028-03-16\rc\x1b[F", shows: "$1,098.00 and 30 days at $0.01, or $0.30" },
    Step { keys: "s", shows: "Saved the list" },
  ])

  expect_in_list("L999: $1,099.00 and 30 days at $0.01, or $0.30")
  expect_in_list("C999 (cost, 0.05%)")
  expect_in_list("Seller 4 of 4")
  expect_in_list("Overtaken: L997 can be paid while L998 is still short.")
}

// Each agreement in a circle takes a search, so this is the slowest contradiction to name.
fn a_circle_of_a_thousand() {
  save_a_thousand_claims(1000)
  sit([
    Step { keys: "s", shows: "Settle the contradiction" },
    Step { keys: "\t\x1b[Fd", shows: "Withdrew agreement 1000" },
    Step { keys: "s", shows: "Saved the list" },
  ])
}

// Nothing ever writes to this pipe, so a read of it would never end.
fn a_named_pipe() {
  file_details.make_pipe("closing.json", 0o600)
  child = start()
  terminal = Exec.stream(child, :input) else panic("it has no terminal")
  var screen = tui.Pane.new(80, 24, 0)
  wait_for(terminal, edit screen, "can't read the closing")
  if not exec.wait_for_end(child) is :exited(1) { panic("it didn't exit with 1") }
  if io.stat("closing.json")?.kind != some(:pipe) { panic("the pipe is gone") }
  io.remove("closing.json")
}

fn main() {
  a_named_pipe()
  one_house()
  a_note_and_a_link()
  four_sellers()
  a_thousand_claims()
  a_thousand_costs_and_interest()
  a_circle_of_a_thousand()
}
