// The prices that the comparison runs over.
import ./money { Amount, Debt, Usd, most }

pub data PriceRange { low: Amount, high: Amount } where low < high

// Reaches a round amount, of up to a fifth of the price, to each side of it.
pub fn PriceRange.around(price: Amount) -> PriceRange {
  reach = round_step(price.units / 10) * 2
  PriceRange { low: price - min(reach, price), high: price + min(reach, most - price) }
}

// The largest of 1, 2, 5, 10, 20, 50 and so on that isn't above `cents`, or else one cent.
fn round_step(cents: Int) -> Debt {
  var scale = 1
  while scale <= cents / 10 { scale *= 10 }
  Usd.units(scale * ([5, 2].first_where(digit => digit * scale <= cents) else 1))
}

// Evenly spaced to the cent, from one end to the other. A narrow range has fewer than `count`.
pub fn PriceRange.prices(self, count: Size) -> List<Amount> {
  require count >= 2

  var prices = List<Amount>()
  for at in 0..count {
    offset = (@high - @low).mul_div(at, count - 1, :half_even) else panic("it's within the range")
    prices.push_unique(@low + offset)
  }

  prices
}

pub type Direction = lower | higher

// Moves by a quarter of its width, or as far as there are prices.
pub fn PriceRange.slid(self, direction: Direction) -> PriceRange {
  step = (@high - @low).div(4, :up)
  shift = match direction {
    :lower => -min(step, @low)
    :higher => min(step, most - @high)
  }

  PriceRange { low: @low + shift, high: @high + shift }
}
