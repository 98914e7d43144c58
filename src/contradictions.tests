import ./samples { Lift, agreements_of }

// Each pair is a yielder and the claim that's lifted over it.
fn named(pairs: [(Size, Size)]) -> List<List<Size>> {
  agreements = pairs.map(((yielder, lifted)) => Agreement { yielder, lifted })
  find(agreements, 6).map(each => each.agreements)
}

test "a chain, a diamond and a repeat aren't contradictions" {
  expect named([]) == []
  expect named([(0, 1), (1, 2), (0, 2)]) == []
  expect named([(0, 1), (0, 2), (1, 3), (2, 3)]) == []
  expect named([(0, 1), (0, 1)]) == []
}

test "a circle is named, without the agreements that only lead into it or out of it" {
  expect named([(0, 1), (1, 0)]) == [[0, 1]]
  expect named([(3, 0), (0, 1), (1, 2), (2, 4), (2, 0)]) == [[1, 2, 4]]
}

test "two circles are named apart, without the agreement that joins them" {
  expect named([(0, 1), (2, 3), (1, 2), (1, 0), (3, 2)]) == [[0, 3], [1, 4]]
}

test "limits don't excuse a circle" {
  both_ways = [
    Agreement { yielder: 0, lifted: 1, limit: 5 },
    Agreement { yielder: 1, lifted: 0, limit: 0.01 },
  ]
  expect find(both_ways, 2) is [Contradiction { cause: :circle(_), .. }]
}

test "two limits on one change of rank contradict each other" {
  twice = [Agreement { yielder: 0, lifted: 1, limit: 5 }, Agreement { yielder: 0, lifted: 1 }]
  expect find(twice, 2) == [Contradiction { cause: :limits(0, 1), agreements: [0, 1] }]
}

fn leads_to(agreements: [Agreement], from: Size, to: Size, steps: Int) -> Bool {
  if from == to { return true }
  steps > 0
    and agreements.any(
      each => each.yielder == from and leads_to(agreements, each.lifted, to, steps - 1)
    )
}

test "only the agreements at fault are named, and each just once" (lifts: List<Lift>) {
  agreements = agreements_of(lifts, 4)
  found = find(agreements, 4)
  for at, one in agreements {
    same_pair =
      agreements.filter(other => (other.yielder, other.lifted) == (one.yielder, one.lifted))
    is_at_fault = leads_to(agreements, one.lifted, one.yielder, 3)
      or same_pair.any(other => other.limit != one.limit)
    expect found.count(each => each.agreements.has(at)) == Int(is_at_fault)
  }

  expect found.all(each => each.agreements.size >= 2)
}
