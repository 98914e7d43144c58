// Sentences about agreements, costs, interest and sellers. People count agreements from 1.
import ./closing { Closing }
import ./contradictions { Contradiction }
import ./costs { Cost, percent_text }
import ./money
import ./waterfall { Agreement }

pub fn cost_label(cost: Cost) -> Text {
  match cost.charge {
    :fixed(_) => "{cost.name} (cost)"
    :percent(rate) => "{cost.name} (cost, {percent_text(rate)})"
  }
}

// `alone` is the label for a seller who has the whole remainder.
pub fn seller_label(at: Size, count: Size, alone: Str = "Seller's remainder") -> Text {
  if count == 1 { alone } else { "Seller {at + 1} of {count}" }
}

// What a claim with interest is made of, as in "$100.00 and 2 days at $1.50, or $3.00, after…".
pub fn with_interest(closing: Closing, who: Size) -> Text? {
  lien = closing.liens[who]
  letter = try lien.interest
  days = letter.days(closing.date).with_noun("day", "days")
  (entered, per_day) = (money.dollars(lien.amount), money.dollars(letter.per_day))
  accrued = money.dollars(closing.owed(who) - lien.amount)
  "{entered} and {days} at {per_day}, or {accrued}, after {letter.good_through}"
}

pub fn missing_date(closing: Closing) -> Text? {
  if closing.date is not none or closing.liens.all(lien => lien.interest is none) { return none }
  "Interest isn't counted: no closing date."
}

pub fn parties(closing: Closing, agreement: Agreement) -> Text {
  "{closing.name(agreement.yielder)} gives up its place to {closing.name(agreement.lifted)}"
}

pub fn terms(agreement: Agreement) -> Text {
  if agreement.limit is some(limit) { "up to {money.dollars(limit)}" } else { "wholly" }
}

// What it means for this agreement to be overtaken.
pub fn out_of_turn(closing: Closing, agreement: Agreement) -> Text {
  (signer, lifted) = (closing.name(agreement.yielder), closing.name(agreement.lifted))
  "{signer} can be paid while {lifted} is still short."
}

pub fn limits_add_up(closing: Closing, positions: [Size]) -> Text {
  total = money.sum_in_dollars(positions.filter_map(at => closing.agreements[at].limit))
  "{numbered(positions)} are separate, and their limits add up to {total}."
}

pub fn contradiction(closing: Closing, found: Contradiction) -> Text {
  subject = numbered(found.agreements)
  match found.cause {
    :circle(_) => {
      steps = found.agreements.map(at => "{at + 1} puts {order(closing, closing.agreements[at])}")
      "{subject} go in a circle: {series(steps)}."
    }
    :limits(yielder, lifted) => {
      order_text = order(closing, Agreement { yielder, lifted })
      "{subject} put {order_text} with different limits."
    }
  }
}

fn order(closing: Closing, agreement: Agreement) -> Text {
  "{closing.name(agreement.lifted)} ahead of {closing.name(agreement.yielder)}"
}

// As in "Agreement 1" or "Agreements 1 and 3".
pub fn numbered(positions: [Size]) -> Text {
  noun = if positions.size == 1 { "Agreement" } else { "Agreements" }
  "{noun} {series(positions.map(at => "{at + 1}"))}"
}

// As in "a, b and c".
pub fn series(items: [Text]) -> Text {
  if items.size < 2 { return items.join("") }
  "{items[..items.size - 1].join(", ")} and {items[items.size - 1]}"
}
