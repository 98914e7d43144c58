// Claims for the tests to share.
import time
import ./money { Debt }
import ./waterfall { Lien }

pub fn date(text: Str) -> time.Date { time.Date.parse(text) else panic("{text} isn't a date") }

// Claims for these amounts, named A, B, C and so on, and recorded a year apart.
pub fn liens_of(amounts: [Debt]) -> List<Lien> {
  List.filled_by(amounts.size, at => Lien {
    creditor: "{Char(u8(65 + at))}",
    amount: amounts[at],
    recorded: date("{2001 + at}-01-01"),
  })
}
