// What the officer is told of agreements that don't do what they seem to say.
import extra/tui
import ./closing { Closing }
import ./desk { Desk }
import ./money { Debt, Usd }
import ./samples {
  Few, Lift, agreements_of, at_every_price, closing_of, consistent_agreements_of, liens_of,
  small_liens,
}
import ./typing { Steps, clear, down, end, escape, up }
import ./waterfall { Agreement }
import ./wording

// The numbers of the agreements on this screen that are marked as overtaken.
fn marked(screen: Str) -> List<Int> {
  rows = screen.lines().filter(row => row.contains("gives up its") and row.contains(" overtaken"))
  rows.filter_map(row => row.cut(' ').0.to_int())
}

test "an agreement is marked when its signer comes back ahead by way of a third's place" {
  var desk = Desk.with_trees("100000")
  expect not desk.press("l\r").contains("overtaken")
  expect desk.press("{end}l{up}").contains("Agreement 1 would be overtaken.")
  expect marked(desk.press("\r")) == [1] and desk.paid() == [0, 100_000, 0]

  list = desk.list()
  expect list.count("Overtaken") == 1
  expect list.contains(
    "2017-01-01).\n   Overtaken: Birch can be paid while Cedar is still short.\n\n2. To be"
  )

  expect marked(desk.press("p300000\r")) == [1] and desk.paid() == [100_000, 100_000, 100_000]
  expect not desk.press("\td").contains("overtaken") and desk.app.closing.agreements.size == 1
}

test "an agreement that's overtaken is made good by signing it again" {
  var desk = Desk.with_trees("200000")
  expect marked(desk.press("{up}l\r{end}l{up}\r")) == [1]
  expect desk.paid() == [100_000, 0, 100_000]
  expect not desk.press("{end}l").contains("add up")
  expect not desk.press("\r").contains("overtaken") and desk.paid() == [0, 100_000, 100_000]
  expect not desk.list().contains("Overtaken") and not desk.list().contains("add up")
}

test "a contradiction clears the marks, and a limit that would settle it names them again" {
  lifts = [
    Agreement { yielder: 1, lifted: 2 },
    Agreement { yielder: 0, lifted: 1, limit: 5 },
    Agreement { yielder: 0, lifted: 1 },
  ]
  var desk = Desk.showing(closing_of(liens_of([100, 100, 100]), lifts))
  expect not desk.press("").contains("overtaken")
  expect desk.press("\t{end}e5").contains("Agreement 1 would be overtaken.")
  expect marked(desk.press("\r")) == [1]
}

test "at 80 by 24, a dialog names each of many agreements that it would leave overtaken" {
  lifts = List.filled_by(12, at => Agreement { yielder: 1, lifted: at + 2 })
  closing = closing_of(liens_of([1, 100] + List<Debt>.filled(12, 1)), lifts)
  var desk = Desk.showing(closing, (80, 24))
  screen = desk.press("p5\r{end}l{up.repeat(12)}")
  expect screen.contains("Agreements 1, 2, 3, 4, 5, 6, 7, 8, 9, 10, 11 and 12 would be")
  expect screen.contains("overtaken.") and screen.contains("Enter accepts")
}

// A slow model, which tries every price: an agreement is needed if it changes a payout in its turn.
fn is_needed(closing: Closing, at: Size) -> Bool {
  (liens, drafted) = (closing.liens, closing.agreements)
  at_every_price(liens, drafted[..at]) != at_every_price(liens, drafted[..at + 1])
}

fn overtaken(closing: Closing) -> List<Int> {
  var numbers = List<Int>()
  if not closing.contradictions().is_empty() { return numbers }

  for at, one in closing.agreements {
    whole = closing.liens[one.lifted].amount
    covered = if one.limit is some(limit) and limit < whole { limit } else { whole }
    is_short = at_every_price(closing.liens, closing.agreements).any(paid => {
      paid.creditors[one.yielder] > 0 and paid.creditors[one.lifted] < covered
    })

    if is_short and is_needed(closing, at) { numbers.push(at + 1) }
  }

  numbers
}

// The marks on both ends of the panel, which has room for five agreements.
fn marked_in_all(closing: Closing) -> List<Int> {
  var desk = Desk.showing(closing)
  var numbers = marked(desk.press(""))
  desk.app.agreement = max(closing.agreements.size - 1, 0)
  for number in marked(desk.press("")) { numbers.push_unique(number) }
  numbers
}

test "an agreement is marked on the screen and in the list just when it's overtaken" (
  amounts: [Few; 4],
  lifts: [Lift; 8],
) {
  liens = small_liens(amounts[0], amounts[1..])
  var closing = closing_of(liens, [])
  for agreement in agreements_of(lifts, liens.size) {
    closing.draft(agreement)
    expected = overtaken(closing)
    expect marked_in_all(closing) == expected
    if not closing.contradictions().is_empty() {
      closing.withdraw(closing.agreements.size - 1)
      continue
    }

    var desk = Desk.showing(closing)
    list = desk.list()
    expect list.count("Overtaken") == expected.size
    for number in expected {
      one = closing.agreements[number - 1]
      (signer, lifted) = (closing.name(one.yielder), closing.name(one.lifted))
      expect list.split_text("\n\n").any(entry => {
        entry.starts_with("{number}. To be signed")
          and entry.contains("\n   Overtaken: {signer} can be paid while {lifted} is still short.")
      })
    }
  }
}

// The numbers in the sentence about agreements that ends with these words, if there is one.
fn numbers_before(dialog: Str, ending: Str) -> List<Int> {
  (before, some(_)) = dialog.cut_text(ending) else return []
  sentence = before.split_text("Agreement").list().last() else panic("there's always a part")
  sentence.replace(",", "").words().filter_map(word => word.to_int())
}

// What's done at the screen: a rung is lifted, or the last agreement is given a limit.
type Change = lift(rung: Steps, over: Steps, limit: Few?) | limit(Few?)

// Opens the dialog for this change and fills it in. Returns the screen before Enter.
fn Desk.propose(edit self, change: Change) -> Text? {
  (opening, limit) = match change {
    :lift(rung, over, limit) => ("{end}{up.repeat(rung)}l{up.repeat(over)}", limit)
    :limit(limit) => ("", limit)
  }

  _ = @press(opening)
  if change is :limit(_) and not @app.closing.agreements.is_empty() {
    @app.agreement = @app.closing.agreements.size - 1
    @app.start_limiting()
  }

  if @app.prompt is none { return none }
  @press(clear + (limit.map(cents => money.figure(Usd.units(cents))) else ""))
}

test "a dialog names just the agreements that Enter would newly leave overtaken" (
  amounts: [Few; 4],
  changes: [Change; 8],
) {
  var desk = Desk.showing(closing_of(small_liens(amounts[0], amounts[1..]), []))
  for change in changes {
    before = overtaken(desk.app.closing)
    dialog = desk.propose(change) else continue
    _ = desk.press("\r")
    _ = desk.press(escape)
    newly = overtaken(desk.app.closing).filter(number => not before.has(number))
    expect numbers_before(dialog, "would be overtaken") == newly
  }
}

const not_needed = "That much is ahead already, so no agreement is needed."

test "after a refusal, a creditor that's chosen by mouse is warned of as one chosen by key is" {
  var desk = Desk.with_house()
  expect desk.press("l{up}\r{end}l10000\r").contains(not_needed)
  act: tui.MouseAction = each(:press(:left), :scroll_up)
  dialog = desk.point(act, "Above", "Roofer")
  expect dialog.contains("Agreements 1 and 2 go in a circle") and not dialog.contains(not_needed)
  expect desk.press("{down}\r{up}") == dialog
}

test "after a refusal, a click on another creditor says who signs and what's overtaken" {
  var desk = Desk()
  _ = desk.press("aAlder\r100\r2020-01-01\raBirch\r100\r2020-01-02\r")
  _ = desk.press("aCedar\r50\r2020-01-03\raDogwood\r50\r2020-01-04\rp200\r")
  expect desk.press("l{up}\r{end}l10\r").contains(not_needed)
  dialog = desk.point(:press(:left), "Above", "Alder")
  expect dialog.contains("Alder has to sign") and dialog.contains("Agreement 1 would be overtaken")
}

// Presses Enter, and checks that what the dialog said is true of what that did.
fn Desk.check_enter(edit self, dialog: Str) {
  before = copy @app.closing
  _ = @press("\r")
  after = @app.closing
  if @app.notice is some(:refused(why)) {
    expect after == before and dialog.contains(why)
    return
  }

  drafted = after.agreements[before.agreements.size]
  is_settled = after.contradictions().is_empty()
  expect dialog.contains("{after.name(drafted.yielder)} has to sign") == is_settled
  expect (dialog.contains("go in a circle") or dialog.contains("different limits")) != is_settled
  earlier = overtaken(before)
  newly = overtaken(after).filter(number => not earlier.has(number))
  expect numbers_before(dialog, "would be overtaken") == newly
  expect not dialog.contains(not_needed)
}

// `any` is one of the keys, clicks and turns of the wheel that the dialog listens for.
type Gesture = any(u8) | click(Steps) | wheel(is_up: Bool) | type_in(Few) | paste(Few) | erase

fn Desk.make(edit self, gesture: Gesture) -> Text {
  some(:lift(form)) = copy @app.prompt else panic("the dialog is open")
  match gesture {
    :any(choice) => {
      events = @session.active_events().filter(event => event is not :key(:enter | :escape, _))
      @session.send_event(events[choice % events.size])
      @press("")
    }
    :click(at) =>
      @point(:press(:left), "Above", "{@app.closing.name(form.above[at % form.above.size])} ")
    :wheel(is_up) => {
      act: tui.MouseAction = if is_up { :scroll_up } else { :scroll_down }
      @point(act, "Above", "{@app.closing.name(form.above[0])} ")
    }
    :type_in(cents) => @press(clear + money.figure(Usd.units(cents)))
    :paste(digits) => @press("\x1b[200~{digits}\x1b[201~")
    :erase => @press(clear)
  }
}

// Each round starts from a refusal: the rest of B is behind C, but its first cent isn't.
test "whatever keys or mouse do in the lift dialog, what it says is true of Enter" (
  rounds: [[Gesture; 3]; 3],
) {
  closing = closing_of(small_liens(10, [10, 5, 5]), [Agreement { yielder: 1, lifted: 3 }])
  for gestures in rounds {
    var desk = Desk.showing(closing)
    expect desk.press("{end}l0.01\r").contains(not_needed)
    for gesture in gestures {
      if desk.app.prompt is none { break }
      desk.check_enter(desk.make(gesture))
    }
  }
}

const sixty_thousand = "Agreements 1 and 3 are separate, and their limits add up to $60,000.00."

test "a limit that's signed for twice is said to add up, before Enter and in the list" {
  var desk = Desk.with_trees("100000")
  expect marked(desk.press("{up}l30000\r{end}l{up}{up}\r")) == [1]

  dialog = desk.press("{end}l30000")
  expect dialog.contains("Alder has to sign") and dialog.contains("Agreement 2 would be overtaken.")
  expect dialog.contains(sixty_thousand)
  expect marked(desk.press("\r")) == [2] and desk.paid() == [40_000, 30_000, 30_000]
  expect desk.list().contains("\n{sixty_thousand}\n")
  expect desk.press("\te").contains(sixty_thousand)
}

test "limits for two different claims aren't said to add up" {
  var desk = Desk.with_trees("100000")
  expect not desk.press("{up}l30000\r{end}l20000").contains("add up")
  expect not desk.press("\r").contains("overtaken") and desk.paid() == [50_000, 30_000, 20_000]
  expect not desk.list().contains("add up") and not desk.list().contains("Overtaken")
}

test "limits are added up even if no price could be as large" {
  up_to_most = Agreement { yielder: 0, lifted: 1, limit: Usd.units(Int.max_value()) }
  lifts = [up_to_most, Agreement { yielder: 1, lifted: 2 }, up_to_most]
  var desk = Desk.showing(closing_of(liens_of([100, 100, 100]), lifts))
  expect desk.list().contains("their limits add up to $184,467,440,737,095,516.14.\n")
}

// A slow model of what has to be said of this agreement's limit, if anything does.
fn sum_of_limits(closing: Closing, at: Size) -> Text? {
  one = closing.agreements[at]
  var numbers = List<Text>(), total: money.Amount = 0
  for other_at, other in closing.agreements {
    limit = other.limit else continue
    if (other.yielder, other.lifted) == (one.yielder, one.lifted) and is_needed(closing, other_at) {
      numbers.push("{other_at + 1}")
      total += limit
    }
  }

  if numbers.size < 2 or not numbers.has("{at + 1}") { return none }
  subject = "Agreements {wording.series(numbers)}"
  "{subject} are separate, and their limits add up to {money.dollars(total)}."
}

// Repeats are rare among random agreements, so these are drafted in rounds of the same few.
test "the list and the dialogs add up just the needed limits on each lift" (
  amounts: [Few; 4],
  round: [Lift; 4],
) {
  liens = small_liens(amounts[0], amounts[1..])
  lifts = consistent_agreements_of(round, liens)
  var closing = closing_of(liens, []), expected = List<Text>()
  for at, agreement in lifts + lifts + lifts {
    closing.draft(agreement)
    sentence = sum_of_limits(closing, at)
    var desk = Desk.showing(closing)
    dialog = desk.propose(:limit(agreement.limit.map(limit => Few(limit.units))))
      else panic("nothing rests on the last agreement")
    expect dialog.contains("add up") == (sentence is not none) and dialog.contains(sentence else "")
  }

  for at in 0..closing.agreements.size {
    if sum_of_limits(closing, at) is some(sentence) { expected.push_unique(sentence) }
  }

  var desk = Desk.showing(closing)
  list = desk.list()
  expect list.count("add up") == expected.size and expected.all(sentence => list.contains(sentence))
}
