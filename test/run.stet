// Types into the built program, PROGRAM, on a terminal of its own, and checks what it draws and
// saves. Whole screens are tested with a ui.Session. Each check has an empty folder of its own, so
// none relies on what another has left.
import exec
import file_details
import io
import net
import settings
import tasks
import extra/tui

// Keys to type, and what the screen should then show.
data Step { keys: Str, shows: Str }

const save_the_list = Step { keys: "s", shows: "Saved the list" }

// Plays the program's output on `screen`, which is a terminal emulator, until that shows `text`.
fn wait_for(terminal: net.Conn, edit screen: tui.Pane, text: Str) {
  while not screen.frame(0).text().contains(text) {
    output = tasks.limit_waits(30s, () => terminal.next()) catch _ { none }
    _ = screen.push(output else panic("it didn't show {text}, but {screen.frame(0).text()}"))
  }
}

// Starts the program with this as its current folder.
fn start(folder: Path) -> exec.Child {
  program = settings.program("PROGRAM") else panic("PROGRAM isn't set")
  options = exec.Start {
    input: :terminal,
    output: :terminal,
    error: :terminal,
    folder,
    rows: 24,
    columns: 80,
    input_permit: exec.any_input(),
  }

  :started(child) = exec.start(program, options) else panic("it didn't start")
  child
}

// Runs the program, takes these steps and quits.
fn sit(folder: Path, steps: [Step]) {
  child = start(folder)
  terminal = Exec.stream(child, :input) else panic("it has no terminal")
  var screen = tui.Pane.new(80, 24, 0)
  wait_for(terminal, edit screen, "Who Gets Paid First")
  for step in steps {
    terminal.add(step.keys.bytes)
    wait_for(terminal, edit screen, step.shows)
  }

  terminal.add("q".bytes)

  // Read to the end, since it can't end while the terminal's buffer is full.
  while tasks.limit_waits(30s, () => terminal.next()) is not none {}
  if not exec.wait_for_end(child) is :exited(0) { panic("it didn't end cleanly") }
}

fn expect_in_list(folder: Path, text: Str) {
  list = io.read_text("{folder}/agreements.txt")
  if not list.contains(text) { panic("the list doesn't have {text}") }
}

// The five steps of README.md's first example.
fn enter_the_house(folder: Path) {
  sit(folder, [
    Step { keys: "aFirst Bank\r250000\r2015-03-02\r", shows: "250,000.00" },
    Step { keys: "aCredit Union\r60000\r2018-09-14\r", shows: "60,000.00" },
    Step { keys: "aRoofer\r30000\r2023-06-30\rp280000\r", shows: "The money runs out here" },
    Step { keys: "l\x1b[A\r", shows: "First Bank gives up its place to Roofer" },
  ])
}

// README.md's examples, with the list saved in a second sitting.
fn one_house(folder: Path) {
  enter_the_house(folder)
  sit(folder, [Step { keys: "c", shows: "+20,000.00" }, save_the_list])
  expect_in_list(folder, "1. To be signed by First Bank")
  expect_in_list(folder, "Credit Union         60,000.00   30,000.00   30,000.00")

  sit(folder, [
    Step { keys: "oCommission\r6%\r", shows: "16,800.00" },
    Step { keys: "\x1b[B\x1b[Be\t\t\t41.10\r2028-02-15\r", shows: "0 days at $41.10" },
    Step { keys: "t2028-03-16\r", shows: "$48,033.00 short of that rung" },
    Step { keys: "p400000.01\rn4\r", shows: "8,691.76" },
  ])
}

// A note in the list is kept, and a list that's linked to the closing is refused.
fn a_note_and_a_link(folder: Path) {
  enter_the_house(folder)
  sit(folder, [save_the_list])
  noted = io.read_text("{folder}/agreements.txt") + "Call the bank by Friday.\n"
  io.save("{folder}/agreements.txt", noted)
  sit(folder, [Step { keys: "s", shows: "agreements.other-1.txt" }])
  if io.read_text("{folder}/agreements.other-1.txt") != noted { panic("the note wasn't kept") }

  io.remove("{folder}/agreements.txt")
  file_details.make_symlink("closing.json", "{folder}/agreements.txt")
  sit(folder, [Step { keys: "s", shows: "would write over the closing" }])
  sit(folder, [Step { keys: "", shows: "Roofer: $30,000.00 of $30,000.00" }])
}

// The largest price, which leaves three cents over among four sellers.
fn four_sellers(folder: Path) {
  sit(folder, [
    Step { keys: "p92,233,720,368,547,758.07\rn4\r", shows: "This closing has 4 sellers" },
  ])
  sit(folder, [Step { keys: "c", shows: "Seller 4 of 4" }, save_the_list])
  expect_in_list(
    folder,
    "Seller 3 of 4        23,058,430,092,136,939.52  23,058,430,092,136,939.52",
  )
  expect_in_list(
    folder,
    "Seller 4 of 4        23,058,430,092,136,939.51  23,058,430,092,136,939.51",
  )
}

// Far more than any house has: a thousand claims, of which this many give up their place to the
// next. `extra` is more JSON for the closing, and `each_claim` for its claims.
fn save_a_thousand_claims(folder: Path, yielders: Size, extra: Str = "", each_claim: Str = "") {
  claims = List.filled_by(1000, n => {
    `{"creditor":"L`
      + "{n}"
      + `","amount":`
      + "{100 + n}"
      + `,"recorded":"2020-01-01"`
      + each_claim
      + "}"
  })

  agreements = List.filled_by(yielders, n => {
    `{"yielder":"L` + "{n}" + `","lifted":"L` + "{(n + 1) % 1000}" + `"}`
  })

  lists = `"claims":[` + claims.join(",") + `],"agreements":[` + agreements.join(",") + "]"
  io.save("{folder}/closing.json", `{"price":300000,` + extra + lists + "}")

  // With a list there, the program has more to do: it compares that with its own at each change.
  io.save("{folder}/agreements.txt", "An earlier list.\n")
}

fn a_thousand_claims(folder: Path) {
  save_a_thousand_claims(folder, 999)
  sit(folder, [Step { keys: "c", shows: "340,000.00" }, save_the_list])
  expect_in_list(folder, "999. To be signed by L998")
  expect_in_list(folder, "Recorded on 2020-01-01: L0, then L1, then L2,")
  expect_in_list(folder, "then L998, then L999.\n")
  expect_in_list(folder, "Overtaken: L997 can be paid while L998 is still short.")
}

// The percentages come to half, which is when the price that clears a claim is slowest to find.
fn a_thousand_costs_and_interest(folder: Path) {
  costs = List.filled_by(1000, n => `{"name":"C` + "{n}" + `","percent":0.05}`)
  interest = `,"per_day":0.01,"good_through":"2028-02-15"`
  save_a_thousand_claims(folder, 999, `"costs":[` + costs.join(",") + "],", interest)
  sit(folder, [
    Step { keys: "oX\r1%\r", shows: "may not pass 50%" },
    Step { keys: "\x7f\rc", shows: "340,000.00" },
    Step { keys: "n4\r", shows: "Seller 4 of 4" },
    Step { keys: "t2028-03-16\rc\x1b[F", shows: "$1,098.00 and 30 days at $0.01, or $0.30" },
    save_the_list,
  ])

  expect_in_list(folder, "L999: $1,099.00 and 30 days at $0.01, or $0.30")
  expect_in_list(folder, "C999 (cost, 0.05%)")
  expect_in_list(folder, "Seller 4 of 4")
  expect_in_list(folder, "Overtaken: L997 can be paid while L998 is still short.")
}

// Each agreement in a circle takes a search, so this is the slowest contradiction to name.
fn a_circle_of_a_thousand(folder: Path) {
  save_a_thousand_claims(folder, 1000)
  sit(folder, [
    Step { keys: "s", shows: "Settle the contradiction" },
    Step { keys: "\t\x1b[Fd", shows: "Withdrew agreement 1000" },
    save_the_list,
  ])
}

// Nothing ever writes to this pipe, so a read of it would never end.
fn a_named_pipe(folder: Path) {
  file_details.make_pipe("{folder}/closing.json", 0o600)
  child = start(folder)
  terminal = Exec.stream(child, :input) else panic("it has no terminal")
  var screen = tui.Pane.new(80, 24, 0)
  wait_for(terminal, edit screen, "can't read the closing")
  if not exec.wait_for_end(child) is :exited(1) { panic("it didn't exit with 1") }
  if io.stat("{folder}/closing.json")?.kind != some(:pipe) { panic("the pipe is gone") }
}

fn new_folder(take folder: Path) -> Path {
  io.make_folders(folder)
  folder
}

fn main() {
  a_named_pipe(new_folder("pipe"))
  one_house(new_folder("house"))
  a_note_and_a_link(new_folder("note"))
  four_sellers(new_folder("sellers"))
  a_thousand_claims(new_folder("claims"))
  a_thousand_costs_and_interest(new_folder("costs"))
  a_circle_of_a_thousand(new_folder("circle"))
}
