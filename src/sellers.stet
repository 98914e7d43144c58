// The owners of the house, who share what the costs and the claims leave.
import ./money { Amount, Usd }

pub const max_sellers = 4

pub type SellerCount = Int where 1 <= it <= max_sellers

// Equal parts, as nearly as whole cents allow. Rounding each to the nearest cent would pay out more
// or less than there is, so the cents that don't divide go to the first sellers, one each.
pub fn shares(remainder: Amount, count: SellerCount) -> List<Amount> {
  claim result.size == count

  // **To the cent.** The checks add up to the money that there is.
  claim result.sum() == remainder

  // **Equal parts.** Each is less than a cent from its exact part, so it's that part if it can be.
  claim every share in result { -count < share.units * count - remainder.units < count }

  // No seller gets less than a later one, or over a cent more.
  claim every i in 0..count {
    every j in i..count { 0 <= result[i].units - result[j].units <= 1 }
  }

  (even, odd_cents) = (remainder.units / count, remainder.units % count)
  List<Amount>.filled_by(count, at => Usd.units(if at < odd_cents { even + 1 } else { even }))
}
