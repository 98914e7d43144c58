// What the officer has typed so far, and what it means.
import time
import unicode
import ./costs { Charge, Cost, Percent, Rate, max_percent, percent_text }
import ./interest { Interest }
import ./money { Amount, Debt }
import ./price_range { PriceRange }
import ./sellers { SellerCount, max_sellers }
import ./waterfall { Agreement, Lien, Name }

// Why something wasn't done, in a sentence for the officer.
pub data Refusal { message: Text }

pub data LienForm {
  // The position of the claim that's being corrected, or none for a new one.
  replaces: Size? = none,
  creditor: Text = "",
  amount: Text = "",
  recorded: Text = "",
  per_day: Text = "",
  good_through: Text = "",
}

pub fn LienForm.correcting(who: Size, lien: Lien) -> LienForm {
  LienForm {
    replaces: who,
    creditor: lien.creditor,
    amount: money.figure(lien.amount),
    recorded: "{lien.recorded}",
    per_day: lien.interest.map(terms => money.figure(terms.per_day)) else "",
    good_through: lien.interest.map(terms => "{terms.good_through}") else "",
  }
}

pub fn LienForm.read(self) -> Lien {
  creditor = Name.of(as_it_reads(@creditor))
    else fail Refusal { message: "Give the creditor a name, in printable characters." }
  amount = read_debt(@amount, "amount")
  recorded = read_date(@recorded, "date")
  Lien { creditor, amount, recorded, interest: @read_interest() }
}

fn LienForm.read_interest(self) -> Interest? {
  if @per_day.is_blank() and @good_through.is_blank() { return none }
  if @per_day.is_blank() or @good_through.is_blank() {
    fail Refusal { message: "Give both the daily sum and the good-through date, or neither." }
  }

  Interest {
    per_day: read_debt(@per_day, "daily sum"),
    good_through: read_date(@good_through, "good-through date"),
  }
}

pub data CostForm {
  // The position of the cost that's being corrected, or none for a new one.
  replaces: Size? = none,
  name: Text = "",
  charge: Text = "",
}

pub fn CostForm.correcting(at: Size, cost: Cost) -> CostForm {
  charge = match cost.charge {
    :fixed(amount) => money.figure(amount)
    :percent(rate) => percent_text(rate)
  }

  CostForm { replaces: at, name: cost.name, charge }
}

pub fn CostForm.read(self) -> Cost {
  name = Name.of(as_it_reads(@name))
    else fail Refusal { message: "Give the cost a name, in printable characters." }
  Cost { name, charge: read_charge(@charge) }
}

fn read_charge(typed: Str) -> Charge {
  if typed.trim().strip_suffix("%") is some(number) { return :percent(read_rate(number.trim())) }
  if money.parse(typed) is none {
    fail Refusal { message: "Write an amount like 4,200.00, or a percentage like 2.5%." }
  }

  :fixed(read_debt(typed, "cost"))
}

fn read_rate(number: Str) -> Rate {
  is_plain = number.bytes.all(byte => byte.is_digit() or byte == '.')
    and (number.cut('.').1 else "").size <= 3
  percent = (if is_plain { Percent.read(number) } else { none }) else fail Refusal {
    message: "Write a percentage above zero, with three decimals at most, like 2.5%.",
  }

  if percent == 0 { fail Refusal { message: "The cost has to be above zero." } }
  Rate.of(percent) else fail over_half()
}

pub fn over_half() -> Refusal {
  Refusal { message: "The percentages together may not pass {percent_text(max_percent)}." }
}

// A pasted name can bring odd spaces, soft hyphens and zero-width spaces, which would let it pass
// for another name than the one it looks like. Joiners stay, since some scripts are spelled with
// them.
fn as_it_reads(typed: Str) -> Text {
  var seen = ""
  for char in typed.chars {
    if char is not '\u{ad}' | '\u{200b}' | '\u{2060}' | '\u{feff}' { seen.push_char(char) }
  }

  unicode.words(seen).join(" ")
}

pub data LiftForm {
  lifted: Size,
  // The creditors that it could be lifted over, and which of them is chosen.
  above: List<Size>,
  choice: Size,
  limit: Text = "",
}

pub fn LiftForm.read(self) -> Agreement {
  Agreement { yielder: @above[@choice], lifted: @lifted, limit: read_limit(@limit) }
}

pub data RangeForm { low: Text, high: Text }

pub fn RangeForm.read(self) -> PriceRange {
  (low, high) = (read_amount(@low, "lowest price"), read_amount(@high, "highest price"))
  if low >= high {
    fail Refusal { message: "The highest price has to be above the lowest." }
  }

  PriceRange { low, high }
}

// With no limit, the place is given up wholly.
pub fn read_limit(typed: Str) -> Debt? {
  if typed.is_blank() { none } else { read_debt(typed, "limit") }
}

pub fn read_closing_date(typed: Str) -> time.Date? {
  if typed.is_blank() { none } else { read_date(typed, "date") }
}

pub fn read_seller_count(typed: Str) -> SellerCount {
  if typed.trim().parse_digits(10) is some(number) and SellerCount.of(number) is some(count) {
    return count
  }

  fail Refusal { message: "Write the number of sellers as a whole number from 1 to {max_sellers}." }
}

fn read_date(typed: Str, what: Str) -> time.Date {
  time.Date.parse(typed.trim())
    else fail Refusal { message: "Write a real {what} as year-month-day, like 2019-03-28." }
}

pub fn read_amount(typed: Str, what: Str) -> Amount {
  money.parse(typed)
    else fail Refusal { message: "Write the {what} in dollars and cents, like 250,000.00." }
}

pub fn read_debt(typed: Str, what: Str) -> Debt {
  Debt.of(read_amount(typed, what))
    else fail Refusal { message: "The {what} has to be above zero." }
}
