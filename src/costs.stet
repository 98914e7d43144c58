// The costs of a sale, which come off the price before any claim is paid.
import ./money { Amount, Debt, Usd }
import ./waterfall { Name }

pub type Percent = Decimal(3)

// The most that the percentages may come to together.
pub const max_percent: Percent = 50

pub type Rate = Percent where 0 < it <= max_percent

pub type Charge = fixed(Debt) | percent(Rate)

pub data Cost { name: Name, charge: Charge }

// What each cost receives, and what that leaves for the claims.
pub data Deductions { paid: List<Amount>, left: Amount }

// The cents that a cost comes to. A rate's units are thousandths of a percent.
pub spec fn charged(cost: Cost, price: Amount) -> Int {
  match cost.charge {
    :fixed(amount) => amount.units
    :percent(rate) => (price.units * rate.units + 50_000) / 100_000
  }
}

pub spec fn all_charged(costs: [Cost], price: Amount) -> Int {
  costs.sum(cost => charged(cost, price))
}

// The cents that a cost receives: what those before it leave of the price, up to what it comes to.
pub spec fn due_to_cost(costs: [Cost], price: Amount, at: Int) -> Int {
  cost = costs.get(at) else return 0
  min(charged(cost, price), max(0, price.units - all_charged(costs[..at], price)))
}

// What the costs leave of the price.
pub spec fn net(costs: [Cost], price: Amount) -> Amount {
  Usd.units(max(0, price.units - all_charged(costs, price)))
}

pub fn Cost.amount_at(self, price: Amount) -> Amount {
  claim result.units == charged(self, price)

  match @charge {
    :fixed(amount) => amount
    :percent(rate) => price.mul_div(rate.units, 100_000, :half_up) else never
  }
}

pub fn Cost.percent(self) -> Percent {
  if @charge is :percent(rate) { rate } else { 0 }
}

// Pours the price down the costs, in the order that they were entered.
pub fn pay(costs: [Cost], price: Amount) -> Deductions {
  claim result.paid.size == costs.size
  claim every at in 0..costs.size { result.paid[at].units == due_to_cost(costs, price, at) }
  claim result.left == net(costs, price)
  claim result.paid.sum() + result.left == price

  // No cost is overpaid, and nothing is left while one is short.
  claim every at, cost in costs { result.paid[at].units <= charged(cost, price) }
  claim if result.left > 0 {
    every at, cost in costs { result.paid[at].units == charged(cost, price) }
  }

  var paid = List<Amount>(), left: Amount = price
  for at, cost in costs {
    invariant paid.size == at and paid.sum() + left == price
    invariant left.units == max(0, price.units - all_charged(costs[..at], price))

    share: Amount = min(cost.amount_at(price), left)
    paid.push(share)
    left -= share
  }

  Deductions { paid, left }
}
