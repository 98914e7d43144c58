// These tests run the real main on a fake terminal. Time is simulated, so waiting takes no time.
import file_details
import sockets { FakeSignals }
import system { FakeDisk, FakeEnv, FakeLog, FakeStdin, FakeStdout }
import tasks
import unix { FakeTerminal }
import ./agreement_list
import ./closing { Closing }
import ./typing { one_lift, two_claims }

with Env = FakeEnv { vars: Map(), arguments: ["elm"] },
  Fs, Disk, FileInfo, FileControl = FakeDisk.new(),
  Log = FakeLog.new(),
  Signals = FakeSignals.new(),
  Stdin = FakeStdin { input: [], stays_open: true },
  Stdout, Console = FakeStdout.new(),
  Terminal = FakeTerminal.new()

fn reopened() -> Closing { ClosingKeeper.open("elm").saved }

test "q quits, the terminal is put back, and the next run carries on" {
  // If the q were lost, the program would rightly keep running.
  run_as_written()
  Stdin.after(1s, "{one_lift}q")
  expect main() == 0 and Terminal.mode is :normal
  expect reopened().expected_payouts()?.creditors == [70, 50]

  Stdin.after(1s, "p60\rq")
  expect main() == 0
  expect reopened().expected_payouts()?.creditors == [10, 50]
}

test "Ctrl-C isn't a success, but loses nothing" {
  run_as_written()
  Stdin.after(1s, "p100\r\x03")
  expect main() == 130 and reopened().price == 100
}

test "the terminal is put back after SIGTERM, and nothing is lost" {
  run_as_written()  // If the signal were lost, the program would rightly keep running.
  Stdin.after(1s, "p100\rp200\ru")
  Signals.after(2s, :term)
  _ = main()
  expect Terminal.mode is :normal and Signals.exit_signal == :term and reopened().price == 100
}

test "a closing that can't be saved says so, and is printed at the end" {
  run_as_written()
  Fs.free_bytes = 0
  Stdin.after(1s, two_claims)
  Stdin.after(2s, "q")
  expect main() == 1
  expect Stdout.out.contains("Not saved") and Stdout.out.contains(`"creditor": "Roofer"`)
}

test "a file that isn't a closing is left alone" {
  run_as_written()
  io.make_folders("elm")
  io.save("elm/closing.json", "shopping list")
  expect main() == 1 and io.read_text("elm/closing.json") == "shopping list"
}

test "a plain file that's named as the folder is left alone" {
  run_as_written()
  io.save("elm", "shopping list")
  expect main() == 1 and Log.lines.any(line => line.contains("can't use the folder"))
  expect io.read_text("elm") == "shopping list"
}

test "a closing with no sellers, or five, is left alone" {
  run_as_written()
  saved = `{"sellers":` + each("0", "5") + `,"claims":[],"agreements":[]}`
  io.make_folders("elm")
  io.save("elm/closing.json", saved)
  Stdin.after(1s, "p100\rq")
  expect main() == 1 and Log.lines.any(line => line.contains("sellers"))
  expect io.read_text("elm/closing.json") == saved and io.list_names("elm") == ["closing.json"]
}

test "a link to a missing closing isn't opened as an empty one" {
  run_as_written()
  io.make_folders("elm")
  file_details.make_symlink("gone.json", "elm/closing.json")
  Stdin.after(1s, "p100\rq")
  expect main() == 1 and Log.lines.any(line => line.contains("can't read the closing"))
  expect io.list_names("elm") == ["closing.json"] and io.stat("elm/closing.json") is none
}

test "it says so if there's no terminal" {
  Terminal.attached = false
  expect main() == 1 and Log.lines.any(line => line.contains("can't use the terminal"))
}

test "s saves the list of agreements, and a contradiction leaves the last one as it was" {
  run_as_written()
  Stdin.after(1s, "{one_lift}s")
  Stdin.after(2s, "\x1b[Bl\rs")
  Stdin.after(3s, "q")
  expect main() == 0
  expect Stdout.out.contains("Saved the list") and Stdout.out.contains("Settle the contradiction")
  list = io.read_text("elm/agreements.txt")
  expect list.contains("1. To be signed by Bank") and not list.contains("signed by Roofer")
}

test "a list that can't be saved says so" {
  run_as_written()
  Fs.free_bytes = 0
  Stdin.after(1s, "s")
  Stdin.after(2s, "q")
  expect main() == 0 and Stdout.out.contains("The list wasn't saved")
}

test "Alt-D in a claim's name deletes a word, and not the claim" {
  run_as_written()
  Stdin.after(1s, "aOld Bank\r100\r2015-03-02\re\x01\x1bd")
  Stdin.after(2s, "\r\r\r\x03")
  expect main() == 130
  expect reopened().liens.map(lien => Text(lien.creditor)) == ["Bank"]
}

test "no key with Alt closes a dialog or reaches the screen behind it" {
  run_as_written()
  opening = each("a", "o", "e", "p", "t", "n", "\x1b[Bl", "\te", "cr")
  keys = "abcdefghijklmnopqrstuvwxyz.\x7f"
  key = Char(keys[each(0..keys.size)])
  Stdin.after(1s, "{one_lift}{opening}\x1b{key}")

  // While the dialog is open, this q is only typed into it, so the Ctrl-C ends the program.
  Stdin.after(2s, "q\x03")
  expect main() == 130 and reopened().expected_payouts()?.creditors == [70, 50]
}

// What may have a file's name, and have no contents to read.
type Oddity = folder | pipe | dangling_link | looping_link | link_to_folder | link_to_pipe

fn plant(oddity: Oddity, name: Str) {
  path: Path = "elm/{name}"
  io.make_folders("elm/folder")
  file_details.make_pipe("elm/pipe", 0o600)
  file_details.make_symlink("loop", "elm/loop")
  match oddity {
    :folder => io.make_folders(path)
    :pipe => file_details.make_pipe(path, 0o600)
    :dangling_link => file_details.make_symlink("gone", path)
    :looping_link => file_details.make_symlink("loop", path)
    :link_to_folder => file_details.make_symlink("folder", path)
    :link_to_pipe => file_details.make_symlink("pipe", path)
  }
}

test "a closing that isn't a file is refused, and left alone" {
  run_as_written()
  plant(each(Oddity.all), "closing.json")
  before = io.stat_no_follow("elm/closing.json")
  Stdin.after(1s, "p100\rq")
  expect main() == 1 and Log.lines.any(line => line.contains("can't read the closing"))
  expect io.stat_no_follow("elm/closing.json") == before and not io.exists("elm/gone")
}

test "a list that can't be read isn't taken to be up to date" {
  run_as_written()
  plant(each(Oddity.all), "agreements.txt")
  Stdin.after(1s, "q")
  expect main() == 0 and Stdout.out.contains("Can't tell whether the saved list is up to date")
}

test "s is refused where the list isn't a file, and leaves that alone" {
  run_as_written()
  plant(each(Oddity.all), "agreements.txt")
  before = (io.list_names("elm"), io.stat_no_follow("elm/agreements.txt"))
  Stdin.after(1s, "s")
  Stdin.after(2s, "q")
  expect main() == 0 and Stdout.out.contains("The list wasn't saved")
  expect (io.list_names("elm"), io.stat_no_follow("elm/agreements.txt")) == before
}

test "a link to a closing is opened and saved through" {
  run_as_written()
  io.make_folders("elm")
  io.save("elm/real.json", `{"price":5,"claims":[],"agreements":[]}`)
  file_details.make_symlink("real.json", "elm/closing.json")
  Stdin.after(1s, "p7\rq")
  expect main() == 0 and Stdout.out.contains("$5.00")
  expect io.read_text("elm/real.json").contains("7.00")
  expect io.list_names("elm") == ["closing.json", "real.json"]
}

test "a closing.json that stops being a file is left alone, as after any failed save" {
  run_as_written()
  Stdin.after(1s, "p100\r")
  Stdin.after(3s, "p200\r")
  Stdin.after(4s, "q")
  oddity = each(Oddity.all)
  (code, before) = tasks.all(
    () => main(),
    () => {
      _ = tasks.sleep(2s)
      io.remove("elm/closing.json")
      plant(oddity, "closing.json")
      io.stat_no_follow("elm/closing.json")
    },
  )

  expect code == 1 and Stdout.out.contains("Not saved") and Stdout.out.contains(`"price": 200.00`)
  expect io.stat_no_follow("elm/closing.json") == before
  expect not io.exists("elm/gone") and not io.exists("elm/closing.other-1.json")
}

// The example in README.md, as it was saved before there were costs and interest.
const earlier_closing = """
  \{
    "price": 280000.00,
    "claims": [
      \{
        "creditor": "First Bank",
        "amount": 250000.00,
        "recorded": "2015-03-02"
      },
      \{
        "creditor": "Credit Union",
        "amount": 60000.00,
        "recorded": "2018-09-14"
      },
      \{
        "creditor": "Roofer",
        "amount": 30000.00,
        "recorded": "2023-06-30"
      }
    ],
    "agreements": [
      \{
        "yielder": "First Bank",
        "lifted": "Roofer"
      }
    ]
  }

  """

const earlier_list = """
  AGREEMENTS NEEDED

  They take effect in this order.

  1. To be signed by First Bank
     First Bank ($250,000.00, recorded 2015-03-02)
     gives up its place, wholly, to
     Roofer ($30,000.00, recorded 2023-06-30).

  PAYOUTS AT $280,000.00

  Creditor                  Owed   By record   As agreed
  First Bank          250,000.00  250,000.00  220,000.00
  Credit Union         60,000.00   30,000.00   30,000.00
  Roofer               30,000.00        0.00   30,000.00
  Seller's remainder                    0.00        0.00
  Total                           280,000.00  280,000.00

  """

test "a closing from before costs and interest opens, pays, lists and is saved as it was" {
  run_as_written()
  io.make_folders("elm")
  io.save("elm/closing.json", earlier_closing)
  io.save("elm/agreements.txt", earlier_list)
  Stdin.after(1s, "c")
  Stdin.after(2s, "q")
  expect main() == 0 and Stdout.out.contains("220,000.00")
  expect not Stdout.out.contains("out of date")
    and not Stdout.out.lower_ascii().contains("interest")

  opened = reopened()
  expect opened.expected_payouts()?.creditors == [220_000, 30_000, 30_000]
  expect opened.expected_payouts()?.sellers == [0]
  expect agreement_list.write(opened) == earlier_list
  expect closing_file.encode(opened) == earlier_closing
}

// README.md's example with costs and interest, as it was saved before there were several sellers.
const one_seller_closing = """
  \{
    "price": 280000.00,
    "closing_date": "2028-03-16",
    "costs": [
      \{
        "name": "Commission",
        "percent": 6.000
      }
    ],
    "claims": [
      \{
        "creditor": "First Bank",
        "amount": 250000.00,
        "recorded": "2015-03-02",
        "per_day": 41.10,
        "good_through": "2028-02-15"
      },
      \{
        "creditor": "Credit Union",
        "amount": 60000.00,
        "recorded": "2018-09-14"
      },
      \{
        "creditor": "Roofer",
        "amount": 30000.00,
        "recorded": "2023-06-30"
      }
    ],
    "agreements": [
      \{
        "yielder": "First Bank",
        "lifted": "Roofer"
      }
    ]
  }

  """

const one_seller_list = """
  AGREEMENTS NEEDED

  Closing date 2028-03-16

  They take effect in this order.

  1. To be signed by First Bank
     First Bank ($251,233.00, recorded 2015-03-02)
     gives up its place, wholly, to
     Roofer ($30,000.00, recorded 2023-06-30).

  INTEREST

  First Bank: $250,000.00 and 30 days at $41.10, or $1,233.00, after 2028-02-15.

  PAYOUTS AT $280,000.00

  Creditor                     Owed   By record   As agreed
  Commission (cost, 6%)   16,800.00   16,800.00   16,800.00
  First Bank             251,233.00  251,233.00  221,233.00
  Credit Union            60,000.00   11,967.00   11,967.00
  Roofer                  30,000.00        0.00   30,000.00
  Seller's remainder                       0.00        0.00
  Total                              280,000.00  280,000.00

  """

test "a closing from before there were several sellers opens, pays, lists and is saved as it was" {
  run_as_written()
  io.make_folders("elm")
  io.save("elm/closing.json", one_seller_closing)
  io.save("elm/agreements.txt", one_seller_list)
  Stdin.after(1s, "q")
  expect main() == 0 and Stdout.out.contains("Seller's remainder")
  expect not Stdout.out.contains("out of date")

  opened = reopened()
  paid = opened.expected_payouts() else panic("nothing contradicts")
  expect paid.costs == [16_800] and paid.creditors == [221_233, 11_967, 30_000]
  expect opened.seller_count == 1 and paid.sellers == [0]
  expect agreement_list.write(opened) == one_seller_list
  expect closing_file.encode(opened) == one_seller_closing
}
