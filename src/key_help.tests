import ./desk { Desk }
import ./typing { down }

const anywhere = "p price, t date, n sellers, s save list, u undo, q quit"

test "the keys that work are listed, each on one line with its word, at any width" {
  (keys, listed) = each(
    ("ddd", "a add, o cost, c compare, {anywhere}"),
    ("", "l lift, e edit, d delete, a add, o cost, c compare, {anywhere}"),
    ("oTax\r5\r", "e edit, d delete, a add, o cost, c compare, {anywhere}"),
    ("l\r\t", "e limit, d withdraw, a add, o cost, c compare, {anywhere}"),
    ("l\r{down}l\r\t\t", "a add, o cost, c compare, {anywhere}"),
    ("c", "left lower, right higher, r range, c ladder, {anywhere}"),
    ("l\r{down}l\rc", "left lower, right higher, r range, c ladder, {anywhere}"),
  )
  var desk = Desk.with_house()
  _ = desk.press(keys)
  desk.app.notice = none
  for columns in reverse 12..=100 {
    desk.session.resize((columns, 100))
    screen = desk.press("")
    help = screen.split_text("╯\n").list().last() else panic("there's always a part")
    expect help.trim().replace("\n", " ") == listed.replace(",", "")
    for pair in listed.split_text(", ") { expect help.contains(pair) }
  }
}

test "no key of the screen behind a dialog is listed" {
  var desk = Desk.with_house()
  expect not desk.press(each("p", "n", "l", "cr")).contains("quit")
}
