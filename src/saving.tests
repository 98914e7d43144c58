// The closing survives a kill, a power cut, a failing disk, a second copy and being reopened.
import server/scenarios { becomes_true, main_host }
import ./closing_file
import ./machine { contents, out_of_date, quit, screen, shows, start }
import ./main

test "a change that's on the screen survives a kill" with scenarios {
  scenarios.run(main.main, autostart: false, () => {
    first = start()
    first.type_text("p100\r")
    expect shows(first, "$100.00")
    first.signal(:kill)
    _ = first.wait_for_exit(1s)
    expect shows(start(), "$100.00")
  })
}

test "a second copy on the same folder is turned away" with scenarios {
  scenarios.run(main.main, autostart: false, () => {
    first = start()
    expect shows(first, "not set")
    second = start()
    second.type_text("p5\r")
    first.type_text("p100\r")
    quit(first)
    expect second.wait_for_exit(1s) == 1
    expect shows(start(), "$100.00")
  })
}

test "a failed save is tried again until it works" with scenarios {
  scenarios.run(main.main, autostart: false, () => {
    program = start()
    expect shows(program, "not set")
    main_host().edit_disk(disk => disk.free_bytes = 0)
    program.type_text("p100\r")
    expect shows(program, "Not saved")
    main_host().edit_disk(disk => disk.free_bytes = 1 << 20)
    expect becomes_true(5s, () => scenarios.read_file("elm/closing.json") is not none)
  })
}

// A change is noticed by the length of the history, which an undo and a change leave as it was.
test "an undo and a change that arrive together survive a power cut" with scenarios {
  scenarios.run(main.main, autostart: false, () => {
    program = start()
    program.type_text("p100\r")
    expect shows(program, "$100.00")
    program.type_text("up200\r")
    expect shows(program, "$200.00")
    scenarios.power_loss()
    expect shows(start(), "$200.00")
  })
}

test "whatever fails during a save, the file holds the old closing or the new" with scenarios {
  scenarios.run(main.main, autostart: false, () => {
    program = start()
    program.type_text("p100\r")
    expect shows(program, "$100.00")

    var is_success = false
    simulate(() => {
      program.type_text("p200\rq")
      is_success = program.wait_for_exit(1m) == 0
    })

    scenarios.power_loss()
    saved = scenarios.read_file("elm/closing.json") else panic("the closing is gone")
    price = closing_file.decode(saved).price
    expect price == 200 or (price == 100 and not is_success)
  })
}

test "interest is counted once, after the closing is reopened and the claim edited" with scenarios {
  scenarios.run(main.main, autostart: false, () => {
    first = start()
    first.type_text("aFirst Bank\r250000\r2015-03-02\t41.10\r2028-02-15\roAgent\r6%\r")
    first.type_text("p320000\rt2028-03-16\rs")
    quit(first)
    saved = contents("closing.json")

    second = start()
    second.type_text("\x1b[Be")
    expect shows(second, "Amount        250,000.00")
    second.type_text("\r\r\r")
    expect shows(second, "First Bank: $251,233.00 of $251,233.00")
    expect shows(second, "$250,000.00 and 30 days at $41.10, or $1,233.00")
    expect not screen(second).contains(out_of_date) and contents("closing.json") == saved
  })
}
