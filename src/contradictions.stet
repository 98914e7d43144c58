// Finds the agreements that can't all be meant.
import graph
import ./waterfall { Agreement, are_among }

pub type Cause =
  // Following who yields to whom leads back to the start. The number tells circles apart.
  | circle(u32)
  // The same creditor yields to the same claim, with different limits.
  | limits(yielder: Size, lifted: Size)

// `agreements` are positions in the list of agreements, in order.
pub data Contradiction { cause: Cause, agreements: List<Size> }

pub fn is_named(found: [Contradiction], agreement: Size) -> Bool {
  found.any(each => each.agreements.has(agreement))
}

// Whether these positions are of agreements in which each creditor yields to the next, and the last
// yields to the first.
pub spec fn is_circle(agreements: [Agreement], path: [Size]) -> Bool {
  is_chain(agreements, path)
    and agreements[path[path.size - 1]].lifted == agreements[path[0]].yielder
}

spec fn is_chain(agreements: [Agreement], path: [Size]) -> Bool {
  path.size > 0 and every at in path { at < agreements.size } and every i in 1..path.size {
    agreements[path[i - 1]].lifted == agreements[path[i]].yielder
  }
}

pub spec fn has_rival(agreements: [Agreement], one: Agreement) -> Bool {
  any other in agreements {
    other.yielder == one.yielder and other.lifted == one.lifted and other.limit != one.limit
  }
}

// Circles that share a creditor count as one contradiction. No agreement is named twice.
pub fn find(agreements: [Agreement], creditor_count: Size) -> List<Contradiction> {
  proved require are_among(agreements, creditor_count)

  // Any agreement can begin the circle that it's in, so this covers all of a circle's agreements.
  claim every path: List<Size> {
    if is_circle(agreements, path) { is_named(result, path[0]) }
  }

  claim every at, each in agreements {
    if has_rival(agreements, each) { is_named(result, at) }
  }

  tiers = tiers_of(agreements, creditor_count)
  causes = agreements.map(each => cause_of(each, agreements, tiers))
  prove every path: List<Size> {
    if is_circle(agreements, path) { causes[path[0]] is not none }
  } by {
    if is_circle(agreements, path) { tiers_never_rise(agreements, tiers, path) }
  }

  group(causes)
}

// Numbers the creditors so that those in a circle share a number, and each other creditor has a
// higher one than those it yields to.
fn tiers_of(agreements: [Agreement], creditor_count: Size) -> List<u32> {
  proved require are_among(agreements, creditor_count)

  claim result.size == creditor_count
  claim every each in agreements { result[each.lifted] <= result[each.yielder] }

  edges = agreements.map(each => (Int(each.yielder), Int(each.lifted)))
  yields_to = graph.Graph.from_edges(creditor_count, edges) else panic("each creditor is listed")
  tiers = yields_to.strongly_connected_components().labels

  // The library documents this order but doesn't prove it, and no circle may be missed.
  if tiers.size != creditor_count
      or not agreements.all(each => tiers[each.lifted] <= tiers[each.yielder]) {
    panic("a component is numbered after those that it reaches")
  }

  tiers
}

fn cause_of(one: Agreement, agreements: [Agreement], tiers: [u32]) -> Cause? {
  if tiers[one.yielder] == tiers[one.lifted] { return :circle(tiers[one.yielder]) }
  is_disputed = agreements.any(other => {
    other.yielder == one.yielder and other.lifted == one.lifted and other.limit != one.limit
  })

  if is_disputed { :limits(one.yielder, one.lifted) } else { none }
}

// Gathers the positions that have the same cause.
fn group(causes: [Cause?]) -> List<Contradiction> {
  claim every at, cause in causes {
    if cause is not none { is_named(result, at) }
  }

  var found = List<Contradiction>()
  for at, each in causes {
    cause = each else continue
    if found.find_where(known => known.cause == cause) is some(known) {
      found[known].agreements.push(at)
    } else {
      found.push(Contradiction { cause, agreements: [at] })
    }
  }

  found
}

proof fn tiers_never_rise(agreements: [Agreement], tiers: [u32], path: [Size]) {
  require are_among(agreements, tiers.size), is_chain(agreements, path)
  require every each in agreements { tiers[each.lifted] <= tiers[each.yielder] }

  claim tiers[agreements[path[path.size - 1]].lifted] <= tiers[agreements[path[0]].lifted]

  if path.size > 1 { tiers_never_rise(agreements, tiers, path[..path.size - 1]) }
}
