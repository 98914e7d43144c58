// Finds the agreements that can't all be meant.
import graph
import ./waterfall { Agreement, are_among }

part proofs/contradictions

pub type Cause =
  // Following who yields to whom leads back to the start. The number tells circles apart.
  | circle(u32)
  // The same creditor yields to the same claim, with different limits.
  | limits(yielder: Size, lifted: Size)

// `agreements` are positions in the list of agreements, in order.
pub data Contradiction { cause: Cause, agreements: List<Size> }

pub fn is_named(found: [Contradiction], agreement: Size) -> Bool {
  found.any(each => each.agreements.has(agreement))
}

// Whether these positions are of agreements in which each creditor yields to the next, and the last
// yields to the first.
pub spec fn is_circle(agreements: [Agreement], path: [Size]) -> Bool {
  is_chain(agreements, path)
    and agreements[path[path.size - 1]].lifted == agreements[path[0]].yielder
}

spec fn is_chain(agreements: [Agreement], path: [Size]) -> Bool {
  path.size > 0 and every at in path { at < agreements.size } and every i in 1..path.size {
    agreements[path[i - 1]].lifted == agreements[path[i]].yielder
  }
}

pub spec fn has_rival(agreements: [Agreement], one: Agreement) -> Bool {
  any other in agreements {
    other.yielder == one.yielder and other.lifted == one.lifted and other.limit != one.limit
  }
}

pub spec fn is_in_a_circle(agreements: [Agreement], at: Int) -> Bool {
  any path: List<Size> { is_circle(agreements, path) and path[0] == at }
}

// Whether the agreement at this position is at fault in the way that `cause` says.
pub spec fn is_at_fault(agreements: [Agreement], at: Int, cause: Cause) -> Bool {
  one = agreements.get(at) else return false
  match cause {
    :circle(_) => is_in_a_circle(agreements, at)
    :limits(yielder, lifted) =>
      one.yielder == yielder and one.lifted == lifted and has_rival(agreements, one)
  }
}

// Circles that share a creditor count as one contradiction. No agreement is named twice.
pub fn find(agreements: [Agreement], creditor_count: Size) -> List<Contradiction> {
  proved require are_among(agreements, creditor_count)

  // Any agreement can begin the circle that it's in, so this covers all of a circle's agreements.
  claim every path: List<Size> {
    if is_circle(agreements, path) { is_named(result, path[0]) }
  }

  claim every at, each in agreements {
    if has_rival(agreements, each) { is_named(result, at) }
  }

  // **No false alarm.** Each contradiction names something, and only what's at fault.
  claim every each in result {
    each.agreements.size > 0
      and every at in each.agreements { is_at_fault(agreements, at, each.cause) }
  }

  yields_to = graph_of(agreements, creditor_count)
  tiers = tiers_of(agreements, yields_to)
  causes = List.filled_by(agreements.size, at => cause_of(at, agreements, yields_to, tiers))
  prove every path: List<Size> {
    if is_circle(agreements, path) { causes[path[0]] is not none }
  } by {
    if is_circle(agreements, path) { tiers_never_rise(agreements, tiers, path) }
  }

  group(causes)
}

// A graph with an edge from each yielder to the claim that's lifted over it.
fn graph_of(agreements: [Agreement], creditor_count: Size) -> graph.Graph {
  proved require are_among(agreements, creditor_count)

  claim is_graph_of(result, agreements)

  edges = agreements.map(each => (Int(each.yielder), Int(each.lifted)))
  graph.Graph.from_edges(creditor_count, edges) else panic("each creditor is listed")
}

// Numbers the creditors so that those in a circle share a number, and each other creditor has a
// higher one than those it yields to.
fn tiers_of(agreements: [Agreement], yields_to: graph.Graph) -> List<u32> {
  proved require are_among(agreements, yields_to.node_count)

  claim result.size == yields_to.node_count
  claim every each in agreements { result[each.lifted] <= result[each.yielder] }

  tiers = yields_to.strongly_connected_components().labels

  // The library documents this order but doesn't prove it, and no circle may be missed.
  if not agreements.all(each => tiers[each.lifted] <= tiers[each.yielder]) {
    panic("a component is numbered after those that it reaches")
  }

  tiers
}

// Whether following who yields to whom leads from this agreement back to its yielder.
fn leads_back(at: Size, agreements: [Agreement], yields_to: graph.Graph) -> Bool {
  proved require at < agreements.size, is_graph_of(yields_to, agreements)

  claim result == is_in_a_circle(agreements, at)

  one = agreements[at]

  // allow(slow-guard): the guard loops over the starts, and there's only one.
  reached = yields_to.reachable([one.lifted])
  found = reached.find(u32(one.yielder))
  proof if found is some(step) {
    path = path_to(step, reached, at, agreements, yields_to)
    prove is_circle(agreements, path) and path[0] == at
  }

  prove every path: List<Size> {
    if is_circle(agreements, path) and path[0] == at { found is not none }
  } by {
    if is_circle(agreements, path) and path[0] == at {
      a_chain_is_followed(path, reached, agreements, yields_to)
    }
  }

  found is not none
}

fn cause_of(at: Size, agreements: [Agreement], yields_to: graph.Graph, tiers: [u32]) -> Cause? {
  proved require at < agreements.size, is_graph_of(yields_to, agreements)

  claim if result is some(cause) { is_at_fault(agreements, at, cause) }

  // The tiers are quick to rule a circle out. Only the search is proved not to invent one.
  one = agreements[at]
  if tiers[one.yielder] == tiers[one.lifted] and leads_back(at, agreements, yields_to) {
    return :circle(tiers[one.yielder])
  }

  is_disputed = agreements.any(other => {
    other.yielder == one.yielder and other.lifted == one.lifted and other.limit != one.limit
  })

  if is_disputed { :limits(one.yielder, one.lifted) } else { none }
}

// Gathers the positions that have the same cause.
fn group(causes: [Cause?]) -> List<Contradiction> {
  claim every at, cause in causes {
    if cause is not none { is_named(result, at) }
  }

  claim every each in result {
    each.agreements.size > 0
      and every at in each.agreements { at < causes.size and causes[at] == some(each.cause) }
  }

  var found = List<Contradiction>()
  for at, each in causes {
    cause = each else continue
    if found.find_where(known => known.cause == cause) is some(known) {
      found[known].agreements.push(at)
    } else {
      found.push(Contradiction { cause, agreements: [at] })
    }
  }

  found
}
