// What becomes of an edit that's made to closing.json while the closing is open.
import tasks
import server/scenarios { HostProcess, main_host }
import ./closing_file
import ./machine { Number, contents, has_file, quit, screen, shows, start }
import ./main
import ./money
import ./typing { down, lifted_house, trees }

test "an outside edit is kept and named before a change replaces it" with scenarios {
  scenarios.run(main.main, autostart: false, () => {
    program = start()
    program.type_text(trees)
    expect shows(program, "Cedar: $100,000.00")

    dogwood = `"claims": [{"creditor": "Dogwood", "amount": 5, "recorded": "2018-01-01"},`
    outside = contents("closing.json").replace(`"claims": [`, dogwood)
    expect closing_file.decode(outside).liens.size == 4
    scenarios.write_file("elm/closing.json", outside)
    program.type_text("p150000\r")
    expect shows(program, "closing.other-1.json") and contents("closing.other-1.json") == outside
    saved = closing_file.decode(contents("closing.json"))
    expect saved.liens.size == 3 and saved.price == 150_000

    program.type_text("p160000\r")
    expect shows(program, "$160,000.00") and not has_file("closing.other-2.json")

    scenarios.write_file("elm/closing.json", "oops")
    program.type_text("p170000\r")
    expect shows(program, "closing.other-2.json") and contents("closing.other-2.json") == "oops"
    expect contents("closing.other-1.json") == outside
  })
}

test "edits to both files are kept, and the closing's copy is named for longer" with scenarios {
  scenarios.run(main.main, autostart: false, () => {
    program = start()
    program.type_text(lifted_house)
    expect shows(program, "Drafted agreement 1")
    scenarios.write_file("elm/closing.json", "oops")
    scenarios.write_file("elm/agreements.txt", "note")

    program.type_text("p300000\rs")
    expect shows(program, "agreements.other-1.txt") and shows(program, "closing.other-1.json")
    expect contents("closing.other-1.json") == "oops"
    expect contents("agreements.other-1.txt") == "note"

    program.type_text(down)
    expect shows(program, "First Bank: $") and screen(program).contains("closing.other-1.json")
    expect not screen(program).contains("agreements.other")
  })
}

// Starts a sitting that has saved a price, after which closing.json is overwritten with "oops".
fn start_and_overwrite() -> HostProcess {
  program = start()
  program.type_text("p100\r")
  expect shows(program, "$100.00")
  scenarios.write_file("elm/closing.json", "oops")
  program
}

fn said(program: HostProcess) -> Text { program.terminal_output() + program.stderr() }

test "an outside edit that can't be read or kept stays where it is, until it can" with scenarios {
  scenarios.run(main.main, autostart: false, () => {
    program = start_and_overwrite()
    denied = each("elm/closing.json", "elm/closing.other-1.json")
    main_host().edit_disk(disk => disk.denied = [denied])
    program.type_text("p200\r")
    expect shows(program, "Not saved")
    expect main_host().edit_disk(disk => disk.files["elm/closing.json"] == "oops".bytes)

    // The next try is the one on leaving.
    main_host().edit_disk(disk => disk.denied = [])
    quit(program)
    expect said(program).contains("paid-first: an outside edit to closing.json is kept in")
    expect said(program).contains("closing.other-1.json")
    expect contents("closing.other-1.json") == "oops" and contents("closing.json").contains("200")
  })
}

test "an outside edit is kept once, however often the save after it fails" with scenarios {
  scenarios.run(main.main, autostart: false, () => {
    program = start_and_overwrite()
    main_host().edit_disk(disk => disk.free_bytes = 20)
    program.type_text("p200\r")
    expect shows(program, "Not saved") and shows(program, "closing.other-1.json")
    _ = tasks.sleep(10s)
    program.type_text("q")
    expect program.wait_for_exit(1s) == 1 and said(program).contains("paid-first: an outside edit")
    expect contents("closing.other-1.json") == "oops" and contents("closing.json") == "oops"
    expect not has_file("closing.other-2.json")
  })
}

test "an outside edit after the last save is left in place, with a word on leaving" with scenarios {
  scenarios.run(main.main, autostart: false, () => {
    program = start_and_overwrite()
    if each(true, false) { scenarios.remove_file("elm/closing.json") }
    left = scenarios.read_file("elm/closing.json")
    quit(program)
    expect said(program).contains("after the last save")
    expect scenarios.read_file("elm/closing.json") == left
    expect not has_file("closing.other-1.json")
  })
}

test "a closing that was written by hand before the start isn't an outside edit" with scenarios {
  scenarios.run(main.main, autostart: false, () => {
    scenarios.write_file("elm/closing.json", `{ "claims": [], "agreements": [] }`)
    program = start()
    program.type_text("p100\r")
    quit(program)
    expect not said(program).contains("outside")
    expect not has_file("closing.other-1.json")
  })
}

type Event =
  | change
  | write(List<u8>)
  | write_back_previous
  | touch
  | delete
  | take_name(Number)
  | free_name(Number)

fn other(number: Int) -> Text { "elm/closing.other-{number}.json" }

test "just the outside versions that a save replaces are kept, under the first free number" (
  events: [Event; 10],
) with scenarios {
  scenarios.run(main.main, autostart: false, () => {
    program = start()
    program.type_text("p1\r")
    expect shows(program, "$1.00")

    var written = contents("closing.json"), previous = "", kept = Map<Int, List<u8>>()
    for turn, event in events {
      found = scenarios.read_file_bytes("elm/closing.json")
      match event {
        :write(bytes) => scenarios.write_file("elm/closing.json", bytes)
        :write_back_previous => scenarios.write_file("elm/closing.json", previous)
        :touch => scenarios.write_file("elm/closing.json", written)
        :delete => if found is not none { scenarios.remove_file("elm/closing.json") }
        :take_name(number) => {
          kept[number] = copy "taken".bytes
          scenarios.write_file(other(number), "taken")
        }
        :free_name(number) => if kept.swap_remove(number) is not none {
          scenarios.remove_file(other(number))
        }
        :change => {
          program.type_text("p{turn + 2}\r")
          expect shows(program, "${turn + 2}.00")
          if found is some(outside) and outside != written.bytes {
            var number = 1
            while kept.has(number) { number += 1 }
            kept[number] = outside
            expect screen(program).contains("closing.other-{number}.json")
          }

          previous = replace(edit written, contents("closing.json"))
          expect closing_file.decode(written).price == money.Usd(turn + 2)
        }
      }

      for number in 1..=events.size {
        expect scenarios.read_file_bytes(other(number)) == kept.get(number)
      }
    }
  })
}

test "whatever fails during a save, an outside edit survives, and is named if it's moved"
    with scenarios {
  scenarios.run(main.main, autostart: false, () => {
    program = start_and_overwrite()
    var exit_code: Int? = none
    simulate(() => {
      program.type_text("p200\rq")
      exit_code = program.wait_for_exit(1m)
    })

    scenarios.power_loss()
    if contents("closing.json") == "oops" {
      expect exit_code != 0
      return
    }

    expect closing_file.decode(contents("closing.json")).price == 200
    expect contents("closing.other-1.json") == "oops"
    if exit_code is some(0 | 1) { expect said(program).contains("closing.other-") }
  })
}
