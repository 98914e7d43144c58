// What `s` keeps of agreements.txt, and when it refuses to replace that.
import file_details
import io
import tasks
import server/scenarios { HostProcess, main_host }
import ./agreement_list
import ./closing_file
import ./machine { Number, contents, has_file, quit, screen, shows, start }
import ./main
import ./typing { lifted_house, one_lift }

fn other_list(number: Int) -> Text { "agreements.other-{number}.txt" }

// What closing.json leads to. `scenarios.read_file` follows no link.
fn linked_closing() -> Text? {
  main_host().run_function(() => {
    io.read_text("elm/closing.json") catch io.Error { reason: :missing, .. } { none }
  })
}

test "a note that was added to the list by hand is kept and named before s replaces it"
    with scenarios {
  scenarios.run(main.main, autostart: false, () => {
    first = start()
    first.type_text("{lifted_house}s")
    quit(first)
    plain = contents("agreements.txt")
    noted = "{plain}Call the bank by Friday.\n"
    scenarios.write_file("elm/agreements.txt", noted)

    second = start()
    second.type_text("s")
    expect shows(second, other_list(1)) and contents(other_list(1)) == noted
    expect contents("agreements.txt") == plain
    second.type_text("p300000\rs")
    quit(second)

    third = start()
    third.type_text("p310000\rs")
    expect shows(third, "Saved the list") and not has_file(other_list(2))

    noted_again = "{contents("agreements.txt")}And the roofer.\n"
    scenarios.write_file("elm/agreements.txt", noted_again)
    third.type_text("s")
    expect shows(third, other_list(2)) and contents(other_list(2)) == noted_again
    expect contents(other_list(1)) == noted
  })
}

test "s is refused where the list and the closing are linked, either way round" with scenarios {
  scenarios.run(main.main, autostart: false, () => {
    first = start()
    first.type_text(lifted_house)
    quit(first)
    saved = contents("closing.json")
    link = each(Link.list_to_closing, Link.closing_to_list)
    main_host().run_function(() => make_link(link))

    second = start()
    second.type_text("s")
    expect shows(second, "The list wasn't saved: that would write over the closing")
    quit(second)
    expect linked_closing() == saved and not has_file(other_list(1))
    expect shows(start(), "Roofer: $30,000.00 of $30,000.00")
  })
}

fn current_list() -> Text {
  agreement_list.write(closing_file.decode(contents("closing.json")))
}

type ListEvent =
  | save
  | change(Number)
  | undo
  | reopen
  | write(List<u8>)
  | write_back(Number)
  | delete
  | take_name(Number)

// `write_back` puts back a list that the closing has had, which may or may not need keeping.
test "s keeps just the files that the program didn't make, under the first free number" (
  events: [ListEvent; 10],
) with scenarios {
  scenarios.run(main.main, autostart: false, () => {
    var program = start()
    program.type_text(one_lift)
    quit(program)
    program = start()

    var as_opened = current_list(), last_saved: Text? = none, kept = Map<Int, List<u8>>()
    var lists: List<Text> = [as_opened]
    for event in events[..] + [ListEvent.save] {
      found = scenarios.read_file_bytes("elm/agreements.txt")
      match event {
        :change(price) => program.type_text("p{price}\r")
        :undo => program.type_text("u")
        :reopen => {
          quit(program)
          program = start()
          (as_opened, last_saved) = (current_list(), none)
        }
        :write(bytes) => scenarios.write_file("elm/agreements.txt", bytes)
        :write_back(at) => scenarios.write_file("elm/agreements.txt", lists[at % lists.size])
        :delete => if found is not none { scenarios.remove_file("elm/agreements.txt") }
        :take_name(number) => {
          kept[number] = copy "taken".bytes
          scenarios.write_file("elm/{other_list(number)}", "taken")
        }
        :save => {
          program.type_text("s")
          _ = tasks.sleep(1s)
          list = current_list()
          expect screen(program).contains("Saved the list") and contents("agreements.txt") == list
          ours: List<Text?> = [last_saved, as_opened, list]
          if found is some(bytes)
              and not ours.any(text => text is some(one) and one.bytes == bytes) {
            var number = 1
            while kept.has(number) { number += 1 }
            kept[number] = bytes
            expect screen(program).contains(other_list(number))
          } else {
            expect not screen(program).contains("agreements.other")
          }

          last_saved = list
        }
      }

      _ = tasks.sleep(1s)
      lists.push_unique(current_list())
      for number in 1..=events.size + 3 {
        expect scenarios.read_file_bytes("elm/{other_list(number)}") == kept.get(number)
      }
    }
  })
}

// The ways in which the two names can lead to one file.
type Link = list_to_closing | closing_to_list | both_to_a_third | by_way_of_a_third | hard

fn make_link(link: Link) {
  match link {
    :list_to_closing => file_details.make_symlink("closing.json", "elm/agreements.txt")
    :closing_to_list => {
      io.rename("elm/closing.json", "elm/agreements.txt")
      file_details.make_symlink("agreements.txt", "elm/closing.json")
    }
    :both_to_a_third => {
      io.rename("elm/closing.json", "elm/third")
      file_details.make_symlink("third", "elm/closing.json")
      file_details.make_symlink("third", "elm/agreements.txt")
    }
    :by_way_of_a_third => {
      file_details.make_symlink("closing.json", "elm/third")
      file_details.make_symlink("third", "elm/agreements.txt")
    }
    :hard => file_details.make_hard_link("elm/closing.json", "elm/agreements.txt")
  }
}

test "however the names are linked, s never puts the list where the closing belongs"
    with scenarios {
  scenarios.run(main.main, autostart: false, () => {
    program = start()
    program.type_text(one_lift)
    expect shows(program, "Drafted agreement 1")
    link = each(Link.all)
    main_host().run_function(() => make_link(link))

    // With the file gone, the links that are left still say where the closing would be saved.
    removed = each("nothing", "closing.json", "agreements.txt", "third")
    main_host().run_function(() => io.remove("elm/{removed}"))
    before = linked_closing()
    program.type_text("s")
    expect shows(program, if removed == "nothing" { "The list wasn't saved: " } else { "he list" })
    expect linked_closing() == before
  })
}

test "a list that's linked to another file is kept by its contents, and saved through"
    with scenarios {
  scenarios.run(main.main, autostart: false, () => {
    scenarios.write_file("elm/notes.txt", "note")
    main_host().run_function(() => file_details.make_symlink("notes.txt", "elm/agreements.txt"))
    program = start()
    program.type_text("{one_lift}s")
    expect shows(program, other_list(1)) and contents(other_list(1)) == "note"
    expect contents("notes.txt") == current_list()
  })
}

// Starts a sitting that has an agreement, after which a note is written in agreements.txt.
fn start_and_write_a_note() -> HostProcess {
  program = start()
  program.type_text(one_lift)
  expect shows(program, "Drafted agreement 1")
  scenarios.write_file("elm/agreements.txt", "note")
  program
}

test "s is refused while a note can't be read or kept" with scenarios {
  scenarios.run(main.main, autostart: false, () => {
    program = start_and_write_a_note()
    denied = each("elm/agreements.txt", "elm/{other_list(1)}")
    main_host().edit_disk(disk => disk.denied = [denied])
    program.type_text("s")
    expect shows(program, "The list wasn't saved: ")

    main_host().edit_disk(disk => disk.denied = [])
    expect contents("agreements.txt") == "note"
    program.type_text("s")
    expect shows(program, "Saved the list") and contents(other_list(1)) == "note"
  })
}

test "a copy is named even if there's then no room for the list" with scenarios {
  scenarios.run(main.main, autostart: false, () => {
    program = start_and_write_a_note()
    main_host().edit_disk(disk => disk.free_bytes = 20)
    program.type_text("s")
    expect shows(program, "The list wasn't saved: ") and shows(program, other_list(1))
    expect contents("agreements.txt") == "note" and contents(other_list(1)) == "note"
  })
}

test "whatever fails while the list is saved, the closing and a note survive" with scenarios {
  scenarios.run(main.main, autostart: false, () => {
    program = start_and_write_a_note()
    saved = contents("closing.json")
    simulate(() => {
      program.type_text("sq")
      _ = program.wait_for_exit(1m)
    })

    scenarios.power_loss()
    expect contents("closing.json") == saved
    if contents("agreements.txt") == "note" { return }
    expect contents("agreements.txt") == current_list() and contents(other_list(1)) == "note"
  })
}
