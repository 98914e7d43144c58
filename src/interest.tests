import ./samples { date, liens_of, with_interest }

test "a claim grows for each day after its good-through date, and never shrinks" {
  bank = with_interest(liens_of([250_000])[0], 41.10, "2028-02-15")
  expect owed(bank, none) == 250_000
  expect owed(bank, date(each("0000-01-01", "2028-02-01", "2028-02-15"))) == 250_000
  expect owed(bank, date("2028-02-16")) == 250_041.10
  expect owed(bank, date("2028-03-16")) == 251_233
}

test "days match a walk through the calendar" (start: u16, closing: u16) {
  day = date("2099-01-01")
  good_through = day.plus_days(start % 800) else panic("it's a near date")
  closing_date = day.plus_days(closing % 800) else panic("it's a near date")
  calendar = day.through(date("2101-12-31"))
  expect Interest { per_day: 1, good_through }.days(closing_date)
    == calendar.count(one => good_through < one and one <= closing_date)
}

test "nothing is owed that's above the largest amount" {
  (amount, per_day) = each((money.most, Usd.units(1)), (Usd.units(1), money.most))
  lien = with_interest(liens_of([amount])[0], per_day, "2028-02-15")
  expect owed(lien, date("2028-02-15")) == amount
  expect owed(lien, date(each("2028-02-16", "9999-12-31"))) is none
}
