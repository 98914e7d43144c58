// The warning that agreements.txt is no longer the closing's list.
import tasks
import server/scenarios { HostProcess }
import ./agreement_list
import ./closing_file
import ./desk { rows_of }
import ./machine { contents, has_file, out_of_date, quit, screen, shows, start }
import ./main
import ./money
import ./typing { elm_street, end, lifted_house, one_lift, trees, up }

test "a saved list whose agreement was withdrawn is said to be out of date" with scenarios {
  scenarios.run(main.main, autostart: false, () => {
    program = start()
    program.type_text("{one_lift}s\td")
    expect shows(program, "Withdrew agreement 1") and shows(program, out_of_date)
  })
}

test "under a contradiction, the list is out of date, and s can't replace it" with scenarios {
  scenarios.run(main.main, autostart: false, () => {
    program = start()
    program.type_text("{lifted_house}s")
    expect shows(program, "Saved the list")
    saved = contents("agreements.txt")

    program.type_text("{end}l{up}\r")
    expect shows(program, "go in a circle")
    expect rows_of(screen(program)).has("agreements.txt is out of date.")

    program.type_text("s")
    expect shows(program, "Settle the contradiction before you save the list.")
    expect contents("agreements.txt") == saved and not has_file("agreements.other-1.txt")

    program.type_text("u")
    expect shows(program, "Undid") and not screen(program).contains(out_of_date)
  })
}

table Step | keys: Str {
  save     | "s"
  price    | "p75\r"
  add      | "aPlumber\r20\r2024-01-01\r"
  cost     | "oFee\r2.5%\r"
  interest | "aMason\r9\r2024-01-01\t1\r2028-02-15\r"
  date     | "t2028-03-16\r"
  no_date  | "t\r"
  sellers  | "n3\r"
  rename   | "e Inc\r\r\r"
  delete   | "d"
  lift     | "\x1b[Fl\r"
  limit    | "\te5\r\t"
  undo     | "u"
  reopen   | "q"
}

fn files_disagree() -> Bool {
  list = scenarios.read_file("elm/agreements.txt") else return false
  closing = closing_file.decode(scenarios.read_file("elm/closing.json") else panic("it's saved"))
  list != (agreement_list.write(closing) catch _ { return true })
}

test "the screen warns just while the saved list isn't the closing's" (steps: List<Step>)
    with scenarios {
  scenarios.run(main.main, autostart: false, () => {
    var program = start()
    program.type_text(one_lift)
    for step in steps.first_items(8) {
      program.type_text("{step.keys}\x1b")
      _ = tasks.sleep(1s)
      if step is :reopen {
        expect program.wait_for_exit(1s) == 0
        program = start()
        expect shows(program, "Who Gets Paid First")
      }

      expect screen(program).contains(out_of_date) == files_disagree()
    }
  })
}

test "an earlier closing date leaves an agreement not needed and the list behind, until it's undone"
    with scenarios {
  scenarios.run(main.main, autostart: false, () => {
    program = start()
    program.type_text("aAlder\r30000\r2015-01-01\raBirch\r50000\r2016-01-01\r")
    program.type_text("aCedar\r30000\r2017-01-01\t10\r2028-02-15\rp60000\rt2028-03-16\r")
    program.type_text("l\x1b[A\r\x1b[B\x1b[Bl\rs")
    expect shows(program, "Saved the list") and not screen(program).contains("not needed")
    expect contents("agreements.txt").contains("2. To be signed by Birch")
    expect saved_payouts() == [0, 29_700, 30_300]

    program.type_text("t2028-02-15\r")
    expect shows(program, out_of_date) and saved_payouts() == [0, 30_000, 30_000]
    marked = screen(program).lines().filter(row => row.contains("not needed")).join("")
    expect marked.contains("2  Birch gives up") and not marked.contains("Alder")

    program.type_text("u")
    expect shows(program, "Closing date 2028-03-16") and saved_payouts() == [0, 29_700, 30_300]
    expect not screen(program).contains("not needed") and not screen(program).contains(out_of_date)
  })
}

test "the number of sellers is saved at once, and leaves the list behind until it's undone"
    with scenarios {
  scenarios.run(main.main, autostart: false, () => {
    first = start()
    first.type_text("{elm_street}p400001\rs")
    expect shows(first, "Saved the list") and seller_rows(first) == ["Seller's remainder 30,000.94"]
    alone = contents("closing.json")

    halves: List<Text> = ["Seller 1 of 2 15,000.47", "Seller 2 of 2 15,000.47"]
    first.type_text("n2\r")
    expect shows(first, out_of_date) and seller_rows(first) == halves
    expect closing_file.decode(contents("closing.json")).seller_count == 2

    first.type_text("u")
    expect shows(first, "Undid") and seller_rows(first) == ["Seller's remainder 30,000.94"]
    expect not screen(first).contains(out_of_date) and contents("closing.json") == alone

    first.type_text("n2\r")
    quit(first)
    second = start()
    expect shows(second, out_of_date) and seller_rows(second) == halves
  })
}

test "a list with no payouts reads the same for any number of sellers" with scenarios {
  scenarios.run(main.main, autostart: false, () => {
    program = start()
    program.type_text("{trees}sn2\r")
    expect shows(program, "This closing has 2 sellers")
      and not screen(program).contains(out_of_date)
    expect contents("agreements.txt").contains("None. The claims are paid in recording order.")
  })
}

fn seller_rows(program: HostProcess) -> List<Text> {
  rows_of(screen(program)).filter(row => row.starts_with("Seller"))
}

fn saved_payouts() -> List<money.Amount> {
  closing = closing_file.decode(contents("closing.json"))
  closing.expected_payouts()?.creditors else panic("nothing contradicts")
}
