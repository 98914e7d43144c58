fn creditor(typed: Str) -> Text {
  LienForm { creditor: typed, amount: "5", recorded: "2020-01-01" }.read().creditor
}

const spaces: List<Text> = [" ", "  ", "\u{a0}", "\u{2009}", "\u{202f}", "\u{3000}"]
const unseen: List<Text> = ["\u{ad}", "\u{200b}", "\u{2060}", "\u{feff}"]

fn chosen(pieces: [Text], choices: [u8]) -> Text {
  choices.map(choice => pieces[choice % pieces.size]).join("")
}

test "a name is entered as it reads, whatever spacing and unseen marks come with it" (
  ends: List<u8>,
  between: List<u8>,
  space: u8,
  inside: List<u8>,
) {
  edge = chosen(spaces + unseen, ends)
  gap = chosen(spaces, [space]) + chosen(spaces + unseen, between)
  expect creditor("{edge}Fi{chosen(unseen, inside)}rst{gap}Bank{edge}") == "First Bank"
}

// The last is Persian, whose spelling needs its zero-width non-joiner.
test "a name keeps its spelling" {
  name = each("Crédit Müller & Co., N.A.", "みずほ銀行", "وام\u{200c}دهنده")
  expect creditor(name) == name
}

test "a percentage is read as people write it, and nothing is rounded or guessed" {
  expect read_charge(each("2.5%", " 2.500 % ", "02.5%")) == :percent(2.5)
  expect read_charge(".001%") == :percent(0.001) and read_charge("50%") == :percent(50)
  expect read_charge("2.5") == :fixed(2.50)
  expect read_charge(
    each("%", ".%", "+1%", "1e1%", "2,5%", "$5%", "5%%", "1.2.3%", "2.5000%", "50.001%", "%5")
  ) fails Refusal { .. }
}

test "a cost's form reads back as the cost that it shows" (charge: Charge) {
  cost = Cost { name: "Fee", charge }
  expect CostForm.correcting(0, cost).read() == cost
}

test "a claim's form reads back as the claim that it shows" (any_claim: Lien) {
  lien = Lien { ..any_claim, creditor: "Bank" }
  expect LienForm.correcting(0, lien).read() == lien
}
