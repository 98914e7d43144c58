// Why the graph finds every circle of agreements, and no others.
part of contradictions

proof fn tiers_never_rise(agreements: [Agreement], tiers: [u32], path: [Size]) {
  require are_among(agreements, tiers.size), is_chain(agreements, path)
  require every each in agreements { tiers[each.lifted] <= tiers[each.yielder] }

  claim tiers[agreements[path[path.size - 1]].lifted] <= tiers[agreements[path[0]].lifted]

  if path.size > 1 { tiers_never_rise(agreements, tiers, path[..path.size - 1]) }
}

spec fn is_graph_of(yields_to: graph.Graph, agreements: [Agreement]) -> Bool {
  are_among(agreements, yields_to.node_count)
    and (every each in agreements { yields_to.has_edge(each.yielder, u32.wrap(each.lifted)) })
    and every from: u32 {
      every to: u32 {
        if yields_to.has_edge(from, to) {
          any each in agreements { each.yielder == from and each.lifted == to }
        }
      }
    }
}

// A search that has reached the start of a chain reaches its end.
proof fn a_chain_is_followed(
  path: [Size],
  reached: [u32],
  agreements: [Agreement],
  yields_to: graph.Graph,
) {
  require is_graph_of(yields_to, agreements), is_chain(agreements, path)
  require any who in reached { who == agreements[path[0]].lifted }
  require every i in 0..reached.size {
    yields_to.all_successors_in(Int(reached[i]), reached, reached.size)
  }

  claim any who in reached { who == agreements[path[path.size - 1]].lifted }

  if path.size > 1 {
    a_chain_is_followed(path[..path.size - 1], reached, agreements, yields_to)
  }
}

// Retraces a search, to give a chain from the agreement at `at` to the creditor at `reached[step]`.
spec fn path_to(
  step: Int,
  reached: [u32],
  at: Size,
  agreements: [Agreement],
  yields_to: graph.Graph,
) -> [Size] {
  require is_graph_of(yields_to, agreements),
    at < agreements.size <= 1 << 48,
    0 <= step < reached.size
  require every i in 0..reached.size {
    reached[i] == agreements[at].lifted or yields_to.has_predecessor_in(reached[i], reached, i)
  }

  decreases step

  claim is_chain(agreements, result) and result[0] == at and result.size <= step + 1
  claim agreements[result[result.size - 1]].lifted == reached[step]

  who = reached[step]
  earlier = reached[..step].find_where(from => yields_to.has_edge(from, who)) else return [at]
  link = agreements.find_where(each => each.yielder == reached[earlier] and each.lifted == who)
    else return [at]
  path_to(earlier, reached, at, agreements, yields_to) + [link]
}
