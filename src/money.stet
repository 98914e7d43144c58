// Dollars and cents, as people type and read them.

pub type Usd = Decimal(2)
pub type Amount = Usd where it >= 0

// What a claim or a limit can be, since one of nothing would mean nothing.
pub type Debt = Usd where it > 0

// The largest amount that can be entered.
pub const most: Amount = Usd.units(Int.max_value())

// Reads an amount such as 1250, 1,250.5 or $1,250.50. Commas have to be in their places, so that
// 12,50 isn't taken for 1,250, nor 0,500 for 500.
pub fn parse(typed: Str) -> Amount? {
  number = typed.trim().trim_prefix("$")
  (dollars, cents) = number.cut('.')
  digits = dollars.replace(",", "")
  if not digits.bytes.all(byte => byte.is_digit()) { return none }
  if dollars != digits and (dollars != digits.with_commas() or digits.starts_with("0")) {
    return none
  }

  if cents is some(places) and (places.size > 2 or not places.bytes.all(byte => byte.is_digit())) {
    return none
  }

  Amount.of(try Usd.read(number.replace(",", "")))
}

// For a column of figures, as in 1,250.50.
pub fn figure(amount: Usd) -> Text { amount.text().with_commas() }

// For a sentence, as in $1,250.50.
pub fn dollars(amount: Amount) -> Text { "${figure(amount)}" }

// As `dollars` would write their sum, which may be too large for an Amount.
pub fn sum_in_dollars(amounts: [Debt]) -> Text {
  cents = amounts.sum(amount => i128(amount.units))
  "${(cents / 100).text().with_commas()}.{Int(cents % 100).zero_pad(2)}"
}
