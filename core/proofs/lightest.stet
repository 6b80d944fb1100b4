// Why each ring that a round keeps is the lightest new one. None of this is compiled.

part of lightest

// Whether the sieve's rings are real rings of the graph, and each was the lightest new one.
spec fn is_greedy(graph: Graph, sieve: Sieve) -> Bool {
  sieve.is_for(graph)
    and are_greedy(sieve.rings, graph.edges)
    and every ring in sieve.rings { ring.is_in(graph.edges) }
}

// Whether a list has each of the graph's edges just once.
internal spec fn has_each_edge(graph: Graph, order: [Int]) -> Bool {
  order.size == graph.edges.size
    and walks.are_edges(graph.edges, order)
    and order.all_distinct(edge => edge)
    and every edge in 0..graph.edges.size { order.has(edge) }
}

// Whether the rings compose each candidate that's no heavier than the bound.
spec fn compose_listed(rings: [Ring], shortlist: Shortlist, bound: Int) -> Bool {
  every _, candidate in shortlist.by_crossed {
    candidate.weight > bound or can_compose(rings, candidate.edges)
  }
}

// `start` is the sieve as it was when the round began.
proof fn compose_lighter(
  graph: Graph,
  start: Sieve,
  shortlist: Shortlist,
  sieve: Sieve,
  bound: Int,
) {
  require are_candidates(graph, start.open.at_edge(), shortlist),
    is_complete(graph, start.open.at_edge(), shortlist)
  require compose_the_rest(sieve.rings, graph.edges, start.open.at_edge())
  require bound <= shortlist.limit,
    compose_listed(sieve.rings, shortlist, bound),
    Int.min_value() <= bound
  claim compose_up_to(sieve.rings, graph.edges, bound)

  prove every path: Path {
    every crossed, candidate in shortlist.by_crossed {
      if is_loop(graph.edges, path.edges)
          and candidate.weight <= bound
          and lists_crossed(start.open.at_edge(), path.edges, crossed) {
        can_compose(sieve.rings, path.edges)
      }
    }
  } by {
    walks.walk_ends(graph.edges, candidate.start, candidate.edges, candidate.start)
    compose_uncaught(sieve.rings, graph.edges, start.open.at_edge(), path.edges + candidate.edges)
    composing.compose_sum(sieve.rings, path.edges + candidate.edges, candidate.edges, path.edges)
  }

  prove path_trees.compose_covered(sieve.rings, graph, start.open.at_edge(), shortlist, bound)
}

// Each candidate crosses an open witness, so a round keeps at least its first.
proof fn first_is_new(
  graph: Graph,
  sieve: Sieve,
  shortlist: Shortlist,
  candidate: Candidate,
  ring: Ring,
) {
  require are_candidates(graph, sieve.open.at_edge(), shortlist),
    shortlist.by_crossed.values().has(candidate)
  require is_permutation(ring.edges, candidate.edges)
  claim not can_compose(sieve.rings, ring.edges)

  prove every crossed, listed in shortlist.by_crossed {
    if listed == candidate { not can_compose(sieve.rings, ring.edges) }
  } by {
    prove path_trees.is_candidate(graph, sieve.open.at_edge(), crossed, candidate)
    crossing_is_new(sieve.open.at_edge(), sieve.rings, ring.edges, crossed[0])
  }
}

// After an offer, the sieve composes that candidate, and all that it did before.
internal proof fn compose_offered(before: [Ring], after: [Ring], ring: Ring, edges: [Int]) {
  require is_permutation(ring.edges, edges)
  require if can_compose(before, ring.edges) {
    identical(after, before)
  } else {
    identical(after, before + [ring])
  }

  claim can_compose(after, edges)
  claim every path: Path {
    if can_compose(before, path.edges) { can_compose(after, path.edges) }
  }

  if after.size > before.size { composing.compose_member(after, before.size) }
  composing.compose_sum(after, ring.edges, [], edges)
}
