// The costs of a sale, which come off the price before any claim is paid.
import ./money { Amount, Debt, Usd }
import ./waterfall { Name }

pub type Percent = Decimal(3)

// The most that the percentages may come to together.
pub const max_percent: Percent = 50

pub type Rate = Percent where 0 < it <= max_percent

pub type Charge = fixed(Debt) | percent(Rate)

pub data Cost { name: Name, charge: Charge }

// What each cost receives, and what that leaves for the claims.
pub data Deductions { paid: List<Amount>, left: Amount }

// The cents that a cost comes to. A rate's units are thousandths of a percent.
pub spec fn charged(cost: Cost, price: Amount) -> Int {
  match cost.charge {
    :fixed(amount) => amount.units
    :percent(rate) => (price.units * rate.units + 50_000) / 100_000
  }
}

pub spec fn all_charged(costs: [Cost], price: Amount) -> Int {
  costs.sum(cost => charged(cost, price))
}

// The cents that a cost receives: what those before it leave of the price, up to what it comes to.
pub spec fn due_to_cost(costs: [Cost], price: Amount, at: Int) -> Int {
  cost = costs.get(at) else return 0
  min(charged(cost, price), max(0, price.units - all_charged(costs[..at], price)))
}

// What the costs leave of the price.
pub spec fn net(costs: [Cost], price: Amount) -> Amount {
  Usd.units(max(0, price.units - all_charged(costs, price)))
}

pub fn Cost.amount_at(self, price: Amount) -> Amount {
  claim result.units == charged(self, price)

  match @charge {
    :fixed(amount) => amount
    :percent(rate) => price.mul_div(rate.units, 100_000, :half_up) else never
  }
}

pub fn Cost.percent(self) -> Percent {
  if @charge is :percent(rate) { rate } else { 0 }
}

// As in 2.5%.
pub fn percent_text(percent: Percent) -> Text { "{percent.text().without_trailing_zeros()}%" }

// Pours the price down the costs, in the order that they were entered.
pub fn pay(costs: [Cost], price: Amount) -> Deductions {
  claim result.paid.size == costs.size
  claim every at in 0..costs.size { result.paid[at].units == due_to_cost(costs, price, at) }
  claim result.left == net(costs, price)
  claim result.paid.sum() + result.left == price

  // No cost is overpaid, and nothing is left while one is short.
  claim every at, cost in costs { result.paid[at].units <= charged(cost, price) }
  claim if result.left > 0 {
    every at, cost in costs { result.paid[at].units == charged(cost, price) }
  }

  var paid = List<Amount>(), left: Amount = price
  for at, cost in costs {
    invariant paid.size == at and paid.sum() + left == price
    invariant left.units == max(0, price.units - all_charged(costs[..at], price))

    share: Amount = min(cost.amount_at(price), left)
    paid.push(share)
    left -= share
  }

  Deductions { paid, left }
}

// `sum` and the costs at this price, or none if that's above any price.
fn with_costs(costs: [Cost], price: Amount, sum: Amount) -> Amount? {
  claim if result is some(total) {
    total.units == sum.units + all_charged(costs, price)
  } else {
    sum.units + all_charged(costs, price) > Int.max_value()
  }

  var total: Amount = sum
  for cost in costs { total = try total.checked_add(cost.amount_at(price)) }

  total
}

// A cent more on the price can round several percentages up at once, and so leave less. This is
// the lowest price that leaves at least `sum` along with every price above it, if there is one.
pub fn price_always_leaving(costs: [Cost], sum: Debt) -> Amount? {
  claim if result is some(lowest) {
    lowest > 0 and every price: Amount {
      (if price >= lowest { net(costs, price) >= sum })
        and (if price.units == lowest.units - 1 { net(costs, price) < sum })
    }
  } else {
    net(costs, money.most) < sum
  }

  // No cost is larger at a lower price, so every price from `enough` up to this one leaves enough.
  // The percentages come to half at most, so each round about halves what's left to go.
  var price: Amount = money.most
  while with_costs(costs, price, sum) is some(enough) and enough <= price {
    invariant every higher: Amount { higher <= price or net(costs, higher) >= sum }

    price = enough - 0.01
  }

  price.checked_add(0.01)
}

// The lowest price that leaves `sum`, or none if every price leaves less.
pub fn first_price_leaving(costs: [Cost], sum: Debt) -> Amount? {
  claim if result is some(price) { net(costs, price) == sum }
  claim every price: Amount {
    (result is some(lowest) and price >= lowest) or net(costs, price) < sum
  }

  // No cost is smaller at a higher price, so no price below `enough` leaves enough.
  var price: Amount = 0
  loop {
    invariant every lower: Amount { lower >= price or net(costs, lower) < sum }

    enough = try with_costs(costs, price, sum)
    if enough == price { return price }
    price = enough
  }
}
