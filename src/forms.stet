// What the officer has typed so far, and what it means.
import time
import unicode
import ./money { Amount, Debt }
import ./waterfall { Lien, Name }

// Why something wasn't done, in a sentence for the officer.
pub data Refusal { message: Text }

pub data LienForm {
  // The position of the claim that's being corrected, or none for a new one.
  replaces: Size? = none,
  creditor: Text = "",
  amount: Text = "",
  recorded: Text = "",
}

pub fn LienForm.correcting(who: Size, lien: Lien) -> LienForm {
  LienForm {
    replaces: who,
    creditor: lien.creditor,
    amount: money.figure(lien.amount),
    recorded: "{lien.recorded}",
  }
}

pub fn LienForm.read(self) -> Lien {
  creditor = Name.of(Text(unicode.trim(@creditor)))
    else fail Refusal { message: "Give the creditor a name, in printable characters." }
  amount = read_debt(@amount, "amount")
  recorded = time.Date.parse(@recorded.trim())
    else fail Refusal { message: "Write a real date as year-month-day, like 2019-03-28." }

  Lien { creditor, amount, recorded }
}

pub fn read_amount(typed: Str, what: Str) -> Amount {
  money.parse(typed)
    else fail Refusal { message: "Write the {what} in dollars and cents, like 250,000.00." }
}

pub fn read_debt(typed: Str, what: Str) -> Debt {
  Debt.of(read_amount(typed, what))
    else fail Refusal { message: "The {what} has to be above zero." }
}
