// Why choosing the lightest new ring each time gives the lightest basis. None of this is compiled.

import ./composing {
  are_independent, can_compose, compose_every_loop, compose_member, compose_nothing, compose_sum,
}
import ./graphs { Edge, Graph }
import ./ring { Ring }
import ./walks { Path, is_loop, weight_of }

// No other loops that compose every loop weigh less than these rings. The others needn't be simple
// or independent, and they're weighed by their edges.
pub spec fn are_lightest(rings: [Ring], edges: [Edge]) -> Bool {
  every others: List<Ring> {
    if (every other in others { is_loop(edges, other.edges) })
        and compose_every_loop(others, edges) {
      rings.sum(ring => ring.weight) <= others.sum(other => weight_of(edges, other.edges))
    }
  }
}

// The same for the rings from `start` on, among all the ways to complete those before them.
pub spec fn are_lightest_from(rings: [Ring], edges: [Edge], start: Int) -> Bool {
  0 <= start <= rings.size and every others: List<Ring> {
    if (every other in others { is_loop(edges, other.edges) })
        and compose_every_loop(rings[..start] + others, edges) {
      rings[start..].sum(ring => ring.weight) <= others.sum(other => weight_of(edges, other.edges))
    }
  }
}

pub spec fn are_lightest_first(rings: [Ring]) -> Bool {
  every j in 0..rings.size {
    every i in 0..j { rings[i].weight <= rings[j].weight }
  }
}

// Whether the rings compose every loop that weighs no more than the bound.
pub spec fn compose_up_to(rings: [Ring], edges: [Edge], bound: Int) -> Bool {
  opaque
  every path: Path {
    if is_loop(edges, path.edges) and weight_of(edges, path.edges) <= bound {
      can_compose(rings, path.edges)
    }
  }
}

// When each ring was chosen, no lighter loop was new.
pub spec fn are_greedy(rings: [Ring], edges: [Edge]) -> Bool {
  every at in 0..rings.size { compose_up_to(rings[..at], edges, rings[at].weight - 1) }
}

// The same for the rings from `start` on.
pub spec fn are_greedy_from(rings: [Ring], edges: [Edge], start: Int) -> Bool {
  0 <= start <= rings.size
    and every at in start..rings.size { compose_up_to(rings[..at], edges, rings[at].weight - 1) }
}

pub proof fn compose_light(rings: [Ring], edges: [Edge], bound: Int, path: [Int]) {
  require compose_up_to(rings, edges, bound), is_loop(edges, path), weight_of(edges, path) <= bound
  claim can_compose(rings, path)
}

// If some rings compose each of the others, then they compose all that the others do.
pub proof fn compose_through(rings: [Ring], others: [Ring], path: [Int]) {
  require can_compose(others, path), every other in others { can_compose(rings, other.edges) }
  claim can_compose(rings, path)

  if others.last() is some(last) {
    spec earlier = others[..others.size - 1]
    if can_compose(earlier, path) {
      compose_through(rings, earlier, path)
    } else {
      compose_through(rings, earlier, path + last.edges)
      compose_sum(rings, path + last.edges, last.edges, path)
    }
  }
}

pub proof fn compose_with_more(rings: [Ring], more: [Ring], path: [Int]) {
  require can_compose(rings, path),
    every ring in rings {
      any same in more { same.edges == ring.edges }
    }

  claim can_compose(more, path)

  prove every at in 0..more.size { can_compose(more, more[at].edges) } by {
    compose_member(more, at)
  }

  compose_through(more, rings, path)
}

// The first of the others that it takes to compose a path, besides the rings that are kept.
spec fn first_needed(kept: [Ring], others: [Ring], path: [Int]) -> Int {
  require can_compose(kept + others, path), not can_compose(kept, path)
  claim 0 <= result < others.size
  claim not can_compose(kept + others[..result], path)
  claim can_compose(kept + others[..result], path + others[result].edges)

  earlier = others[..others.size - 1]
  if can_compose(kept + earlier, path) { first_needed(kept, earlier, path) } else { earlier.size }
}

// That one is new too, and the ring can take its place.
proof fn swap_in(kept: [Ring], others: [Ring], ring: Ring, at: Int) {
  require 0 <= at < others.size, not can_compose(kept + others[..at], ring.edges)
  require can_compose(kept + others[..at], ring.edges + others[at].edges)

  spec swapped = kept + [ring] + others.without(at)
  claim not can_compose(kept, others[at].edges)
  claim every other in kept + others { can_compose(swapped, other.edges) }

  spec both = ring.edges + others[at].edges
  if can_compose(kept, others[at].edges) {
    compose_with_more(kept, kept + others[..at], others[at].edges)
    compose_sum(kept + others[..at], both, others[at].edges, ring.edges)
  }

  // The one that's swapped out is the sum of the ring and of others that stay.
  compose_with_more(kept + others[..at], swapped, both)
  compose_member(swapped, kept.size)
  compose_sum(swapped, both, ring.edges, others[at].edges)
  prove every i in 0..kept.size + others.size {
    can_compose(swapped, (kept + others)[i].edges)
  } by {
    if i != kept.size + at {
      compose_member(swapped, if kept.size <= i < kept.size + at { i + 1 } else { i })
    }
  }
}

// Each ring from `start` on takes the place of a different one of the others, which is no lighter.
proof fn swap_all_in(graph: Graph, rings: [Ring], start: Int, others: [Ring]) {
  require are_independent(rings), are_greedy_from(rings, graph.edges, start)
  require every other in others { is_loop(graph.edges, other.edges) }
  require every ring in rings { can_compose(rings[..start] + others, ring.edges) }
  claim rings[start..].sum(ring => ring.weight)
    <= others.sum(other => weight_of(graph.edges, other.edges))
  decreases rings.size - start

  if start < rings.size {
    spec (kept, ring) = (rings[..start], rings[start])
    spec at = first_needed(kept, others, ring.edges)
    swap_in(kept, others, ring, at)
    if weight_of(graph.edges, others[at].edges) < ring.weight {
      compose_light(kept, graph.edges, ring.weight - 1, others[at].edges)
    }

    prove every each in rings {
      can_compose(rings[..start + 1] + others.without(at), each.edges)
    } by {
      compose_through(rings[..start + 1] + others.without(at), kept + others, each.edges)
    }

    swap_all_in(graph, rings, start + 1, others.without(at))
  }
}

pub proof fn greedy_is_lightest(graph: Graph, rings: [Ring]) {
  require are_independent(rings),
    are_greedy(rings, graph.edges),
    every ring in rings { ring.is_in(graph.edges) }
  claim are_lightest(rings, graph.edges) and are_lightest_first(rings)

  greedy_is_lightest_from(graph, rings, 0)
}

pub proof fn greedy_is_lightest_from(graph: Graph, rings: [Ring], start: Int) {
  require are_independent(rings),
    are_greedy_from(rings, graph.edges, start),
    every ring in rings { ring.is_in(graph.edges) }
  claim are_lightest_from(rings, graph.edges, start) and are_lightest_first(rings[start..])

  prove every others: List<Ring> {
    if (every other in others { is_loop(graph.edges, other.edges) })
        and compose_every_loop(rings[..start] + others, graph.edges) {
      rings[start..].sum(ring => ring.weight)
        <= others.sum(other => weight_of(graph.edges, other.edges))
    }
  } by {
    swap_all_in(graph, rings, start, others)
  }

  prove every j in start..rings.size {
    every i in start..j { rings[i].weight <= rings[j].weight }
  } by {
    // A later ring that was lighter would have been composed already.
    compose_light(rings[..i], graph.edges, rings[i].weight - 1, rings[j].edges)
    compose_with_more(rings[..i], rings[..j], rings[j].edges)
  }
}

// Rings that compose each of the others reach every bound that the others do.
pub proof fn compose_as_far(rings: [Ring], others: [Ring], edges: [Edge], bound: Int) {
  require compose_up_to(others, edges, bound),
    every other in others { can_compose(rings, other.edges) }
  claim compose_up_to(rings, edges, bound)

  prove every path: Path {
    if is_loop(edges, path.edges) and weight_of(edges, path.edges) <= bound {
      can_compose(rings, path.edges)
    }
  } by {
    compose_through(rings, others, path.edges)
  }
}

// A loop weighs no more than its whole graph, once the edges that it repeats have canceled.
proof fn compose_without_repeats(graph: Graph, rings: [Ring], path: [Int]) {
  require compose_up_to(rings, graph.edges, graph.total_weight), is_loop(graph.edges, path)
  claim can_compose(rings, path)
  decreases path.size

  if path.find_where(number => path.count_of(number) > 1) is some(first) {
    if path.without(first).find(path[first]) is some(second) {
      spec rest = path.without(first).without(second)

      compose_without_repeats(graph, rings, rest)
      compose_nothing(rings, [])
      compose_sum(rings, rest, [], path)
    }
  } else {
    walks.no_heavier_than_graph(graph.edges, path)
  }
}

pub proof fn compose_all(graph: Graph, rings: [Ring]) {
  require compose_up_to(rings, graph.edges, graph.total_weight)
  claim compose_every_loop(rings, graph.edges)

  prove every path: Path {
    if is_loop(graph.edges, path.edges) { can_compose(rings, path.edges) }
  } by {
    compose_without_repeats(graph, rings, path.edges)
  }
}
