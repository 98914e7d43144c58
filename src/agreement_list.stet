// The list of agreements needed, as plain text to print or send.
import unicode
import ./closing { Closing }
import ./forms { Refusal }
import ./money { Amount }
import ./waterfall { Agreement }
import ./wording

// Agreements keep the numbers that they have on the screen.
pub fn write(closing: Closing) -> Text {
  standings = closing.standings()
    else fail Refusal { message: "Settle the contradiction before you save the list." }

  var needed = List<Text>(), idle = List<Text>()
  for at, standing in standings {
    agreement = closing.agreements[at]
    match standing {
      :sound => needed.push("{at + 1}. {entry(closing, agreement)}")
      :overtaken => {
        warning = "   Overtaken: {wording.out_of_turn(closing, agreement)}\n"
        needed.push("{at + 1}. {entry(closing, agreement)}{warning}")
      }
      :not_needed =>
        idle.push("{at + 1}. {wording.parties(closing, agreement)}, {wording.terms(agreement)}.\n")
    }
  }

  opening = if needed.is_empty() {
    "None. The claims are paid in recording order.\n"
  } else {
    "They take effect in this order.\n"
  }

  var sections: List<Text> = ["AGREEMENTS NEEDED\n"]
  if closing.date is some(date) { sections.push("Closing date {date}\n") }
  if wording.missing_date(closing) is some(warning) { sections.push("{warning}\n") }
  sections.push(opening)
  sections.append(needed)
  for at in 0..standings.size {
    if closing.repeated_limits(standings, at) is some(same) and same[0] == at {
      sections.push("{wording.limits_add_up(closing, same)}\n")
    }
  }

  if not idle.is_empty() { sections.append(["DRAFTED BUT NOT NEEDED\n", idle.join("")]) }
  tied = ties(closing)
  if not tied.is_empty() {
    sections.append(["TIES IN RECORDING DATE\n", tied.join("\n")])
  }

  growing = interest_lines(closing)
  if not growing.is_empty() { sections.append(["INTEREST\n", growing]) }
  if closing.price is some(price) {
    sections.append(["PAYOUTS AT {money.dollars(price)}\n", payout_table(closing, price)])
  }

  sections.join("\n")
}

fn entry(closing: Closing, agreement: Agreement) -> Text {
  """
    To be signed by {closing.name(agreement.yielder)}
       {described(closing, agreement.yielder)}
       gives up its place, {wording.terms(agreement)}, to
       {described(closing, agreement.lifted)}.

    """
}

fn described(closing: Closing, who: Size) -> Text {
  lien = closing.liens[who]
  "{lien.creditor} ({money.dollars(closing.owed(who))}, recorded {lien.recorded})"
}

// A paragraph for each date that claims share. They're kept in order of date, and then of entry.
fn ties(closing: Closing) -> List<Text> {
  var paragraphs = List<Text>()
  for day in closing.liens.chunks_by(lien => lien.recorded) {
    if day.size < 2 { continue }
    names = day.map(lien => Text(lien.creditor)).join(", then ")
    advice = "This order comes from how the claims were entered, so check it."
    paragraphs.push("Recorded on {day[0].recorded}: {names}.\n{advice}\n")
  }

  paragraphs
}

fn interest_lines(closing: Closing) -> Text {
  var lines = ""
  for who, lien in closing.liens {
    if wording.with_interest(closing, who) is some(parts) { lines += "{lien.creditor}: {parts}.\n" }
  }

  lines
}

fn payout_table(closing: Closing, price: Amount) -> Text {
  (some(agreed), some(by_record)) = (
    closing.payouts(price),
    closing.without_agreements().payouts(price),
  ) else panic("nothing contradicts")

  var rows: List<List<Text>> = [["Creditor", "Owed", "By record", "As agreed"]]
  for at, cost in closing.costs {
    owed = money.figure(cost.amount_at(price))
    rows.push(row(wording.cost_label(cost), owed, by_record.costs[at], agreed.costs[at]))
  }

  for who, lien in closing.liens_at_closing() {
    rows.push(
      row(lien.creditor, money.figure(lien.amount), by_record.creditors[who], agreed.creditors[who])
    )
  }

  for at in 0..closing.seller_count {
    label = wording.seller_label(at, closing.seller_count)
    rows.push(row(label, "", by_record.sellers[at], agreed.sellers[at]))
  }

  rows.push(row("Total", "", by_record.total(), agreed.total()))
  unicode.format_table(rows, [:left, :right, :right, :right])
}

fn row(name: Str, owed: Str, by_record: Amount, agreed: Amount) -> List<Text> {
  [name, owed, money.figure(by_record), money.figure(agreed)]
}
