import ./money { Usd }
import ./samples { Few, Lift, agreements_of, liens_of, small_liens }

fn drawn(amounts: [Debt], agreements: [Agreement]) -> Text {
  liens = liens_of(amounts)
  rungs = Ladder(liens, agreements).rungs
  rungs.map(rung => "{liens[rung.who].creditor}{rung.amount.units / 100}").join(" ")
}

test "a whole claim moves over its neighbor" {
  expect drawn([100, 50], []) == "A100 B50"
  expect drawn([100, 50], [Agreement { yielder: 0, lifted: 1 }]) == "B50 A100"
}

test "a limit splits the lifted claim" {
  expect drawn([100, 50], [Agreement { yielder: 0, lifted: 1, limit: 20 }]) == "B20 A100 B30"
}

test "a claim in between keeps the same amount ahead of it" {
  c_over_a = [Agreement { yielder: 0, lifted: 2 }]
  expect drawn([100, 50, 30], c_over_a) == "C30 A70 B50 A30"
  expect drawn([30, 50, 100], c_over_a) == "C30 B50 C70 A30"
}

test "an agreement for a claim that's already ahead isn't needed" {
  agreements = [Agreement { yielder: 2, lifted: 0 }, Agreement { yielder: 1, lifted: 2 }]
  expect Ladder(liens_of([10, 10, 10]), agreements).is_needed == [false, true]
}

test "a rung can be lifted over each other creditor above it" {
  ladder = Ladder(liens_of([100, 50, 30]), [Agreement { yielder: 0, lifted: 2 }])
  expect ladder.creditors_above(0) == []
  expect ladder.creditors_above(2) == [2, 0]
  expect ladder.creditors_above(3) == [2, 1]
}

// A slow model: a queue with a place for each cent, which says whose it is. An agreement lets the
// lifted creditor's cents step, one at a time, past each of the yielder's.
fn queue_of_cents(liens: [Lien], agreements: [Agreement]) -> List<Size> {
  var queue = List<Size>()
  for who, lien in liens { queue.grow_by(lien.amount.units, who) }

  for agreement in agreements {
    places = List.filled_by(queue.size, at => at)
    own = places.filter(at => queue[at] == agreement.lifted)
    for start in own.first_items(agreement.limit?.units else own.size) {
      var at = start
      for earlier in reverse 0..start {
        if queue[earlier] != agreement.yielder { continue }
        queue.swap(earlier, at)
        at = earlier
      }
    }
  }

  queue
}

test "the ladder and the payouts match a queue of single cents" (
  first: Few,
  rest: List<Few>,
  lifts: List<Lift>,
) {
  liens = small_liens(first, rest)
  agreements = agreements_of(lifts, liens.size)
  queue = queue_of_cents(liens, agreements)
  ladder = Ladder(liens, agreements)
  rungs = ladder.rungs
  expect rungs.flat_map(rung => List.filled(rung.amount.units, rung.who)) == queue

  for cents in 0..=queue.size + 1 {
    payouts = waterfall.pay(liens, agreements, Usd.units(cents)).creditors
    for who, paid in payouts {
      expect paid.units == queue.first_items(cents).count(owner => owner == who)
      clears_at = ladder.price_to_clear(who) else panic("these claims are small")
      expect (paid == liens[who].amount) == (cents >= clears_at.units)
    }

    var left = cents
    for rung in rungs {
      expect rung.paid(payouts).units == min(left, rung.amount.units)
      left -= rung.paid(payouts).units
    }
  }
}
