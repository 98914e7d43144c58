// These tests run the program on a simulated machine, where it can be killed or started twice.
import file_details
import io
import tasks
import server/scenarios { HostProcess, becomes_true, main_host }
import ./agreement_list
import ./closing_file
import ./desk { rows_of }
import ./machine { contents, has_file, quit, screen, shows, start }
import ./main
import ./money
import ./typing { elm_street, lifted_house, one_lift, trees }

test "a change that's on the screen survives a kill" with scenarios {
  scenarios.run(main.main, autostart: false, () => {
    first = start()
    first.type_text("p100\r")
    expect shows(first, "$100.00")
    first.signal(:kill)
    _ = first.wait_for_exit(1s)
    expect shows(start(), "$100.00")
  })
}

test "a second copy on the same folder is turned away" with scenarios {
  scenarios.run(main.main, autostart: false, () => {
    first = start()
    expect shows(first, "not set")
    second = start()
    second.type_text("p5\r")
    first.type_text("p100\r")
    quit(first)
    expect second.wait_for_exit(1s) == 1
    expect shows(start(), "$100.00")
  })
}

test "a failed save is tried again until it works" with scenarios {
  scenarios.run(main.main, autostart: false, () => {
    program = start()
    expect shows(program, "not set")
    main_host().edit_disk(disk => disk.free_bytes = 0)
    program.type_text("p100\r")
    expect shows(program, "Not saved")
    main_host().edit_disk(disk => disk.free_bytes = 1 << 20)
    expect becomes_true(5s, () => scenarios.read_file("elm/closing.json") is not none)
  })
}

// A change is noticed by the length of the history, which an undo and a change leave as it was.
test "an undo and a change that arrive together survive a power cut" with scenarios {
  scenarios.run(main.main, autostart: false, () => {
    program = start()
    program.type_text("p100\r")
    expect shows(program, "$100.00")
    program.type_text("up200\r")
    expect shows(program, "$200.00")
    scenarios.power_loss()
    expect shows(start(), "$200.00")
  })
}

test "whatever fails during a save, the file holds the old closing or the new" with scenarios {
  scenarios.run(main.main, autostart: false, () => {
    program = start()
    program.type_text("p100\r")
    expect shows(program, "$100.00")

    var is_success = false
    simulate(() => {
      program.type_text("p200\rq")
      is_success = program.wait_for_exit(1m) == 0
    })

    scenarios.power_loss()
    saved = scenarios.read_file("elm/closing.json") else panic("the closing is gone")
    price = closing_file.decode(saved).price
    expect price == 200 or (price == 100 and not is_success)
  })
}

const out_of_date = "agreements.txt is out of date"

test "a saved list whose agreement was withdrawn is said to be out of date" with scenarios {
  scenarios.run(main.main, autostart: false, () => {
    program = start()
    program.type_text("{one_lift}s\td")
    expect shows(program, "Withdrew agreement 1") and shows(program, out_of_date)
  })
}

table Step | keys: Str {
  save     | "s"
  price    | "p75\r"
  add      | "aPlumber\r20\r2024-01-01\r"
  cost     | "oFee\r2.5%\r"
  interest | "aMason\r9\r2024-01-01\t1\r2028-02-15\r"
  date     | "t2028-03-16\r"
  no_date  | "t\r"
  sellers  | "n3\r"
  rename   | "e Inc\r\r\r"
  delete   | "d"
  lift     | "\x1b[Fl\r"
  limit    | "\te5\r\t"
  undo     | "u"
  reopen   | "q"
}

fn files_disagree() -> Bool {
  list = scenarios.read_file("elm/agreements.txt") else return false
  closing = closing_file.decode(scenarios.read_file("elm/closing.json") else panic("it's saved"))
  list != (agreement_list.write(closing) catch _ { return true })
}

test "the screen warns just while the saved list isn't the closing's" (steps: List<Step>)
    with scenarios {
  scenarios.run(main.main, autostart: false, () => {
    var program = start()
    program.type_text(one_lift)
    for step in steps.first_items(8) {
      program.type_text("{step.keys}\x1b")
      _ = tasks.sleep(1s)
      if step is :reopen {
        expect program.wait_for_exit(1s) == 0
        program = start()
        expect shows(program, "Who Gets Paid First")
      }

      expect screen(program).contains(out_of_date) == files_disagree()
    }
  })
}

test "interest is counted once, after the closing is reopened and the claim edited" with scenarios {
  scenarios.run(main.main, autostart: false, () => {
    first = start()
    first.type_text("aFirst Bank\r250000\r2015-03-02\t41.10\r2028-02-15\roAgent\r6%\r")
    first.type_text("p320000\rt2028-03-16\rs")
    quit(first)
    saved = contents("closing.json")

    second = start()
    second.type_text("\x1b[Be")
    expect shows(second, "Amount        250,000.00")
    second.type_text("\r\r\r")
    expect shows(second, "First Bank: $251,233.00 of $251,233.00")
    expect shows(second, "$250,000.00 and 30 days at $41.10, or $1,233.00")
    expect not screen(second).contains(out_of_date) and contents("closing.json") == saved
  })
}

test "an earlier closing date leaves an agreement not needed and the list behind, until it's undone"
    with scenarios {
  scenarios.run(main.main, autostart: false, () => {
    program = start()
    program.type_text("aAlder\r30000\r2015-01-01\raBirch\r50000\r2016-01-01\r")
    program.type_text("aCedar\r30000\r2017-01-01\t10\r2028-02-15\rp60000\rt2028-03-16\r")
    program.type_text("l\x1b[A\r\x1b[B\x1b[Bl\rs")
    expect shows(program, "Saved the list") and not screen(program).contains("not needed")
    expect contents("agreements.txt").contains("2. To be signed by Birch")
    expect saved_payouts() == [0, 29_700, 30_300]

    program.type_text("t2028-02-15\r")
    expect shows(program, out_of_date) and saved_payouts() == [0, 30_000, 30_000]
    marked = screen(program).lines().filter(row => row.contains("not needed")).join("")
    expect marked.contains("2  Birch gives up") and not marked.contains("Alder")

    program.type_text("u")
    expect shows(program, "Closing date 2028-03-16") and saved_payouts() == [0, 29_700, 30_300]
    expect not screen(program).contains("not needed") and not screen(program).contains(out_of_date)
  })
}

test "the number of sellers is saved at once, and leaves the list behind until it's undone"
    with scenarios {
  scenarios.run(main.main, autostart: false, () => {
    first = start()
    first.type_text("{elm_street}p400001\rs")
    expect shows(first, "Saved the list") and seller_rows(first) == ["Seller's remainder 30,000.94"]
    alone = contents("closing.json")

    halves: List<Text> = ["Seller 1 of 2 15,000.47", "Seller 2 of 2 15,000.47"]
    first.type_text("n2\r")
    expect shows(first, out_of_date) and seller_rows(first) == halves
    expect closing_file.decode(contents("closing.json")).seller_count == 2

    first.type_text("u")
    expect shows(first, "Undid") and seller_rows(first) == ["Seller's remainder 30,000.94"]
    expect not screen(first).contains(out_of_date) and contents("closing.json") == alone

    first.type_text("n2\r")
    quit(first)
    second = start()
    expect shows(second, out_of_date) and seller_rows(second) == halves
  })
}

test "a list with no payouts reads the same for any number of sellers" with scenarios {
  scenarios.run(main.main, autostart: false, () => {
    program = start()
    program.type_text("{trees}sn2\r")
    expect shows(program, "This closing has 2 sellers")
      and not screen(program).contains(out_of_date)
    expect contents("agreements.txt").contains("None. The claims are paid in recording order.")
  })
}

fn seller_rows(program: HostProcess) -> List<Text> {
  rows_of(screen(program)).filter(row => row.starts_with("Seller"))
}

fn saved_payouts() -> List<money.Amount> {
  closing = closing_file.decode(contents("closing.json"))
  closing.expected_payouts()?.creditors else panic("nothing contradicts")
}

test "an outside edit is kept and named before a change replaces it" with scenarios {
  scenarios.run(main.main, autostart: false, () => {
    program = start()
    program.type_text(trees)
    expect shows(program, "Cedar: $100,000.00")

    dogwood = `"claims": [{"creditor": "Dogwood", "amount": 5, "recorded": "2018-01-01"},`
    outside = contents("closing.json").replace(`"claims": [`, dogwood)
    expect closing_file.decode(outside).liens.size == 4
    scenarios.write_file("elm/closing.json", outside)
    program.type_text("p150000\r")
    expect shows(program, "closing.other-1.json") and contents("closing.other-1.json") == outside
    saved = closing_file.decode(contents("closing.json"))
    expect saved.liens.size == 3 and saved.price == 150_000

    program.type_text("p160000\r")
    expect shows(program, "$160,000.00") and not has_file("closing.other-2.json")

    scenarios.write_file("elm/closing.json", "oops")
    program.type_text("p170000\r")
    expect shows(program, "closing.other-2.json") and contents("closing.other-2.json") == "oops"
    expect contents("closing.other-1.json") == outside
  })
}

// Starts a sitting that has saved a price, after which closing.json is overwritten with "oops".
fn start_and_overwrite() -> HostProcess {
  program = start()
  program.type_text("p100\r")
  expect shows(program, "$100.00")
  scenarios.write_file("elm/closing.json", "oops")
  program
}

fn said(program: HostProcess) -> Text { program.terminal_output() + program.stderr() }

test "an outside edit that can't be read or kept stays where it is, until it can" with scenarios {
  scenarios.run(main.main, autostart: false, () => {
    program = start_and_overwrite()
    denied = each("elm/closing.json", "elm/closing.other-1.json")
    main_host().edit_disk(disk => disk.denied = [denied])
    program.type_text("p200\r")
    expect shows(program, "Not saved")
    expect main_host().edit_disk(disk => disk.files["elm/closing.json"] == "oops".bytes)

    // The next try is the one on leaving.
    main_host().edit_disk(disk => disk.denied = [])
    quit(program)
    expect said(program).contains("paid-first: an outside edit to closing.json is kept in")
    expect said(program).contains("closing.other-1.json")
    expect contents("closing.other-1.json") == "oops" and contents("closing.json").contains("200")
  })
}

test "an outside edit is kept once, however often the save after it fails" with scenarios {
  scenarios.run(main.main, autostart: false, () => {
    program = start_and_overwrite()
    main_host().edit_disk(disk => disk.free_bytes = 20)
    program.type_text("p200\r")
    expect shows(program, "Not saved") and shows(program, "closing.other-1.json")
    _ = tasks.sleep(10s)
    program.type_text("q")
    expect program.wait_for_exit(1s) == 1 and said(program).contains("paid-first: an outside edit")
    expect contents("closing.other-1.json") == "oops" and contents("closing.json") == "oops"
    expect not has_file("closing.other-2.json")
  })
}

test "an outside edit after the last save is left in place, with a word on leaving" with scenarios {
  scenarios.run(main.main, autostart: false, () => {
    program = start_and_overwrite()
    if each(true, false) { scenarios.remove_file("elm/closing.json") }
    left = scenarios.read_file("elm/closing.json")
    quit(program)
    expect said(program).contains("after the last save")
    expect scenarios.read_file("elm/closing.json") == left
    expect not has_file("closing.other-1.json")
  })
}

test "a closing that was written by hand before the start isn't an outside edit" with scenarios {
  scenarios.run(main.main, autostart: false, () => {
    scenarios.write_file("elm/closing.json", `{ "claims": [], "agreements": [] }`)
    program = start()
    program.type_text("p100\r")
    quit(program)
    expect not said(program).contains("outside")
    expect not has_file("closing.other-1.json")
  })
}

type Number = Int where 1 <= it <= 3

type Event =
  | change
  | write(List<u8>)
  | write_back_previous
  | touch
  | delete
  | take_name(Number)
  | free_name(Number)

fn other(number: Int) -> Text { "elm/closing.other-{number}.json" }

test "just the outside versions that a save replaces are kept, under the first free number" (
  events: [Event; 10],
) with scenarios {
  scenarios.run(main.main, autostart: false, () => {
    program = start()
    program.type_text("p1\r")
    expect shows(program, "$1.00")

    var written = contents("closing.json"), previous = "", kept = Map<Int, List<u8>>()
    for turn, event in events {
      found = scenarios.read_file_bytes("elm/closing.json")
      match event {
        :write(bytes) => scenarios.write_file("elm/closing.json", bytes)
        :write_back_previous => scenarios.write_file("elm/closing.json", previous)
        :touch => scenarios.write_file("elm/closing.json", written)
        :delete => if found is not none { scenarios.remove_file("elm/closing.json") }
        :take_name(number) => {
          kept[number] = copy "taken".bytes
          scenarios.write_file(other(number), "taken")
        }
        :free_name(number) => if kept.swap_remove(number) is not none {
          scenarios.remove_file(other(number))
        }
        :change => {
          program.type_text("p{turn + 2}\r")
          expect shows(program, "${turn + 2}.00")
          if found is some(outside) and outside != written.bytes {
            var number = 1
            while kept.has(number) { number += 1 }
            kept[number] = outside
            expect screen(program).contains("closing.other-{number}.json")
          }

          previous = replace(edit written, contents("closing.json"))
          expect closing_file.decode(written).price == money.Usd(turn + 2)
        }
      }

      for number in 1..=events.size {
        expect scenarios.read_file_bytes(other(number)) == kept.get(number)
      }
    }
  })
}

test "whatever fails during a save, an outside edit survives, and is named if it's moved"
    with scenarios {
  scenarios.run(main.main, autostart: false, () => {
    program = start_and_overwrite()
    var exit_code: Int? = none
    simulate(() => {
      program.type_text("p200\rq")
      exit_code = program.wait_for_exit(1m)
    })

    scenarios.power_loss()
    if contents("closing.json") == "oops" {
      expect exit_code != 0
      return
    }

    expect closing_file.decode(contents("closing.json")).price == 200
    expect contents("closing.other-1.json") == "oops"
    if exit_code is some(0 | 1) { expect said(program).contains("closing.other-") }
  })
}

fn other_list(number: Int) -> Text { "agreements.other-{number}.txt" }

// What closing.json leads to. `scenarios.read_file` follows no link.
fn linked_closing() -> Text? {
  main_host().run_function(() => {
    io.read_text("elm/closing.json") catch io.Error { reason: :missing, .. } { none }
  })
}

test "a note that was added to the list by hand is kept and named before s replaces it"
    with scenarios {
  scenarios.run(main.main, autostart: false, () => {
    first = start()
    first.type_text("{lifted_house}s")
    quit(first)
    plain = contents("agreements.txt")
    noted = "{plain}Call the bank by Friday.\n"
    scenarios.write_file("elm/agreements.txt", noted)

    second = start()
    second.type_text("s")
    expect shows(second, other_list(1)) and contents(other_list(1)) == noted
    expect contents("agreements.txt") == plain
    second.type_text("p300000\rs")
    quit(second)

    third = start()
    third.type_text("p310000\rs")
    expect shows(third, "Saved the list") and not has_file(other_list(2))

    noted_again = "{contents("agreements.txt")}And the roofer.\n"
    scenarios.write_file("elm/agreements.txt", noted_again)
    third.type_text("s")
    expect shows(third, other_list(2)) and contents(other_list(2)) == noted_again
    expect contents(other_list(1)) == noted
  })
}

test "s is refused where the list and the closing are linked, either way round" with scenarios {
  scenarios.run(main.main, autostart: false, () => {
    first = start()
    first.type_text(lifted_house)
    quit(first)
    saved = contents("closing.json")
    link = each(Link.list_to_closing, Link.closing_to_list)
    main_host().run_function(() => make_link(link))

    second = start()
    second.type_text("s")
    expect shows(second, "The list wasn't saved: that would write over the closing")
    quit(second)
    expect linked_closing() == saved and not has_file(other_list(1))
    expect shows(start(), "Roofer: $30,000.00 of $30,000.00")
  })
}

fn current_list() -> Text {
  agreement_list.write(closing_file.decode(contents("closing.json")))
}

type ListEvent =
  | save
  | change(Number)
  | undo
  | reopen
  | write(List<u8>)
  | write_back(Number)
  | delete
  | take_name(Number)

// `write_back` puts back a list that the closing has had, which may or may not need keeping.
test "s keeps just the files that the program didn't make, under the first free number" (
  events: [ListEvent; 10],
) with scenarios {
  scenarios.run(main.main, autostart: false, () => {
    var program = start()
    program.type_text(one_lift)
    quit(program)
    program = start()

    var as_opened = current_list(), last_saved: Text? = none, kept = Map<Int, List<u8>>()
    var lists: List<Text> = [as_opened]
    for event in events[..] + [ListEvent.save] {
      found = scenarios.read_file_bytes("elm/agreements.txt")
      match event {
        :change(price) => program.type_text("p{price}\r")
        :undo => program.type_text("u")
        :reopen => {
          quit(program)
          program = start()
          (as_opened, last_saved) = (current_list(), none)
        }
        :write(bytes) => scenarios.write_file("elm/agreements.txt", bytes)
        :write_back(at) => scenarios.write_file("elm/agreements.txt", lists[at % lists.size])
        :delete => if found is not none { scenarios.remove_file("elm/agreements.txt") }
        :take_name(number) => {
          kept[number] = copy "taken".bytes
          scenarios.write_file("elm/{other_list(number)}", "taken")
        }
        :save => {
          program.type_text("s")
          _ = tasks.sleep(1s)
          list = current_list()
          expect screen(program).contains("Saved the list") and contents("agreements.txt") == list
          ours: List<Text?> = [last_saved, as_opened, list]
          if found is some(bytes)
              and not ours.any(text => text is some(one) and one.bytes == bytes) {
            var number = 1
            while kept.has(number) { number += 1 }
            kept[number] = bytes
            expect screen(program).contains(other_list(number))
          } else {
            expect not screen(program).contains("agreements.other")
          }

          last_saved = list
        }
      }

      _ = tasks.sleep(1s)
      lists.push_unique(current_list())
      for number in 1..=events.size + 3 {
        expect scenarios.read_file_bytes("elm/{other_list(number)}") == kept.get(number)
      }
    }
  })
}

// The ways in which the two names can lead to one file.
type Link = list_to_closing | closing_to_list | both_to_a_third | by_way_of_a_third | hard

fn make_link(link: Link) {
  match link {
    :list_to_closing => file_details.make_symlink("closing.json", "elm/agreements.txt")
    :closing_to_list => {
      io.rename("elm/closing.json", "elm/agreements.txt")
      file_details.make_symlink("agreements.txt", "elm/closing.json")
    }
    :both_to_a_third => {
      io.rename("elm/closing.json", "elm/third")
      file_details.make_symlink("third", "elm/closing.json")
      file_details.make_symlink("third", "elm/agreements.txt")
    }
    :by_way_of_a_third => {
      file_details.make_symlink("closing.json", "elm/third")
      file_details.make_symlink("third", "elm/agreements.txt")
    }
    :hard => file_details.make_hard_link("elm/closing.json", "elm/agreements.txt")
  }
}

test "however the names are linked, s never puts the list where the closing belongs"
    with scenarios {
  scenarios.run(main.main, autostart: false, () => {
    program = start()
    program.type_text(one_lift)
    expect shows(program, "Drafted agreement 1")
    link = each(Link.all)
    main_host().run_function(() => make_link(link))

    // With the file gone, the links that are left still say where the closing would be saved.
    removed = each("nothing", "closing.json", "agreements.txt", "third")
    main_host().run_function(() => io.remove("elm/{removed}"))
    before = linked_closing()
    program.type_text("s")
    expect shows(program, if removed == "nothing" { "The list wasn't saved: " } else { "he list" })
    expect linked_closing() == before
  })
}

test "a list that's linked to another file is kept by its contents, and saved through"
    with scenarios {
  scenarios.run(main.main, autostart: false, () => {
    scenarios.write_file("elm/notes.txt", "note")
    main_host().run_function(() => file_details.make_symlink("notes.txt", "elm/agreements.txt"))
    program = start()
    program.type_text("{one_lift}s")
    expect shows(program, other_list(1)) and contents(other_list(1)) == "note"
    expect contents("notes.txt") == current_list()
  })
}

// Starts a sitting that has an agreement, after which a note is written in agreements.txt.
fn start_and_write_a_note() -> HostProcess {
  program = start()
  program.type_text(one_lift)
  expect shows(program, "Drafted agreement 1")
  scenarios.write_file("elm/agreements.txt", "note")
  program
}

test "s is refused while a note can't be read or kept" with scenarios {
  scenarios.run(main.main, autostart: false, () => {
    program = start_and_write_a_note()
    denied = each("elm/agreements.txt", "elm/{other_list(1)}")
    main_host().edit_disk(disk => disk.denied = [denied])
    program.type_text("s")
    expect shows(program, "The list wasn't saved: ")

    main_host().edit_disk(disk => disk.denied = [])
    expect contents("agreements.txt") == "note"
    program.type_text("s")
    expect shows(program, "Saved the list") and contents(other_list(1)) == "note"
  })
}

test "a copy is named even if there's then no room for the list" with scenarios {
  scenarios.run(main.main, autostart: false, () => {
    program = start_and_write_a_note()
    main_host().edit_disk(disk => disk.free_bytes = 20)
    program.type_text("s")
    expect shows(program, "The list wasn't saved: ") and shows(program, other_list(1))
    expect contents("agreements.txt") == "note" and contents(other_list(1)) == "note"
  })
}

test "whatever fails while the list is saved, the closing and a note survive" with scenarios {
  scenarios.run(main.main, autostart: false, () => {
    program = start_and_write_a_note()
    saved = contents("closing.json")
    simulate(() => {
      program.type_text("sq")
      _ = program.wait_for_exit(1m)
    })

    scenarios.power_loss()
    expect contents("closing.json") == saved
    if contents("agreements.txt") == "note" { return }
    expect contents("agreements.txt") == current_list() and contents(other_list(1)) == "note"
  })
}
