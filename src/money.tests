test "an amount is read as people write it" {
  expect parse(each("1250.5", "1,250.50", " $1,250.50 ")) == some(1250.50)
  expect parse(each("0", "0.00", "0.")) == some(0)
  expect parse(".05") == some(0.05)
}

test "nothing is rounded or guessed" {
  expect parse(each("", "$", ".", "-5", "+5", "1e3", "1.e3", "5k", "1.005", "1.000", "1.2.3"))
    is none
  expect parse(each("12,50", "1,2345", ",100", "100,", "1.250,50", "1 250")) is none
}

test "an amount that's too large to hold is refused" {
  expect parse("92,233,720,368,547,758.07") == some(Usd.units(Int.max_value()))
  expect parse("92,233,720,368,547,758.08") is none
}

test "what's shown can be typed back" (amount: Amount) {
  expect parse(figure(amount)) == some(amount) and parse(dollars(amount)) == some(amount)
}

test "a sum is written like any amount" (one: Debt, other: Debt) {
  total = one.checked_add(other) else return
  expect sum_in_dollars([one, other]) == dollars(total)
}

test "a comma after a leading zero may be a decimal comma, and is refused" {
  expect parse(each("0,500", "$0,500.00", "01,000")) is none
  expect parse("0.50") == some(0.50) and parse("0500") == some(500) and parse("1,000") == some(1000)
}

test "dollars with a comma are read just when they're written as they'd be shown" {
  var typed: List<Text> = [""]
  for _ in 0..8 {
    typed = typed.flat_map(start => ["{start}0", "{start}7", "{start},"])
    for written in typed.filter(one => one.contains(",")) {
      meant = parse(written.replace(",", ""))
      is_as_shown = meant is some(amount) and figure(amount) == "{written}.00"
      expect (written, parse(written)) == (written, if is_as_shown { meant } else { none })
    }
  }
}
