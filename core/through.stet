// The lightest ring through each node and edge. Any lightest basis has one, since it composes such
// a ring of others that are no heavier, and one of those has to pass there too.

import ./composing { compose_every_loop }
import ./exchange { are_greedy }
import ./graphs { Edge, Graph }
import ./ring { Ring }

// Whether this is the weight of the lightest of the graph's rings that pass a test, or none if no
// ring does.
pub spec fn is_least_weight(edges: [Edge], weight: Int?, passes: fn(Ring) -> Bool) -> Bool {
  (every ring: Ring {
    if ring.is_in(edges) and passes(ring) { weight is some(least) and least <= ring.weight }
  })
    and if weight is some(least) {
      any ring: Ring { ring.is_in(edges) and passes(ring) and ring.weight == least }
    }
}

internal spec fn is_lightest_basis(rings: [Ring], edges: [Edge]) -> Bool {
  (every ring in rings { ring.is_in(edges) })
    and are_greedy(rings, edges)
    and compose_every_loop(rings, edges)
}

internal fn lightest_by_node(graph: Graph, rings: [Ring]) -> List<Int?> {
  proved require is_lightest_basis(rings, graph.edges)
  claim result.size == graph.node_count and every node, weight in result {
    is_least_weight(graph.edges, weight, ring => ring.nodes.has(node))
  }

  firsts = first_rings(rings, graph.node_count, ring => ring.nodes)
  prove every node, first in firsts {
    every ring: Ring {
      if ring.is_in(graph.edges) and ring.nodes.has(node) {
        first is some(at) and rings[at].weight <= ring.weight
      }
    }
  } by {
    no_lighter_at_node(graph.edges, rings, first else rings.size, ring, node)
  }

  firsts.map(first => first.map(at => rings[at].weight))
}

internal fn lightest_by_edge(graph: Graph, rings: [Ring]) -> List<Int?> {
  proved require is_lightest_basis(rings, graph.edges)
  claim result.size == graph.edges.size and every edge, weight in result {
    is_least_weight(graph.edges, weight, ring => ring.edges.has(edge))
  }

  firsts = first_rings(rings, graph.edges.size, ring => ring.edges)
  prove every edge, first in firsts {
    every ring: Ring {
      if ring.is_in(graph.edges) and ring.edges.has(edge) {
        first is some(at) and rings[at].weight <= ring.weight
      }
    }
  } by {
    no_lighter_at_edge(graph.edges, rings, first else rings.size, ring, edge)
  }

  firsts.map(first => first.map(at => rings[at].weight))
}

// For each node or edge, the number of the first ring that has it.
fn first_rings(rings: [Ring], size: Size, parts_of: fn(Ring) -> List<Int>) -> List<Int?> {
  claim result.size == size
    and every part, first in result { is_first(rings, first, ring => parts_of(ring).has(part)) }

  var firsts: List<Int?> = List.filled(size, none)
  for number, ring in rings {
    spec before = firsts
    parts = parts_of(ring)
    for at, part in parts {
      invariant firsts.size == size and every other, first in firsts {
        first
          == if before[other] is none and parts[..at].has(other) {
            some(number)
          } else {
            before[other]
          }
      }

      if firsts[part] is none { firsts[part] = number }
    }
  }

  firsts
}

spec fn is_first(rings: [Ring], first: Int?, passes: fn(Ring) -> Bool) -> Bool {
  (if first is some(at) { 0 <= at < rings.size and passes(rings[at]) })
    and every at in 0..(first else rings.size) { not passes(rings[at]) }
}

// The rings before `end` don't have the edge, so they can't compose a ring that does. That ring was
// still to be had when the next was chosen.
proof fn no_lighter_at_edge(edges: [Edge], rings: [Ring], end: Int, ring: Ring, edge: Int) {
  require is_lightest_basis(rings, edges), ring.is_in(edges), ring.edges.has(edge)
  require 0 <= end <= rings.size, every at in 0..end { not rings[at].edges.has(edge) }
  claim end < rings.size and rings[end].weight <= ring.weight

  composing.edge_is_new(rings[..end], ring.edges, edge)
}

proof fn no_lighter_at_node(edges: [Edge], rings: [Ring], end: Int, ring: Ring, node: Int) {
  require is_lightest_basis(rings, edges), ring.is_in(edges), ring.nodes.has(node)
  require 0 <= end <= rings.size, every at in 0..end { not rings[at].nodes.has(node) }
  claim end < rings.size and rings[end].weight <= ring.weight

  if ring.nodes.find(node) is some(at) {
    no_lighter_at_edge(edges, rings, end, ring, ring.edges[at])
  }
}
