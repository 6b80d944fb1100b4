// The loops that a basis is made of.

import ./graphs { Graph }

// A loop that visits no node twice. `edges[i]` leads from `nodes[i]` to the next node, and the last
// edge leads back to the first node. It starts at its lowest node, along the lower of its two edges
// there, so the same ring is always written in the same way.
pub type Ring {
  pub readonly edges: List<Int>,
  pub readonly nodes: List<Int>,
  pub readonly weight: Int,
}

// The ring that leaves `start` along these edges, in order.
internal fn Ring.along(graph: Graph, start: Int, edges: [Int]) -> Ring {
  var nodes = List<Int>(), node = start
  for edge in edges {
    nodes.push(node)
    node = graph.edges[edge].other_end(node)
  }

  if node != start { panic("a ring ends where it starts") }
  lowest = nodes.find_min_by(each => each) else panic("a ring has a node")
  var ring = Ring {
    edges: edges[lowest..] + edges[..lowest],
    nodes: nodes[lowest..] + nodes[..lowest],
    weight: edges.sum(edge => graph.edges[edge].weight),
  }

  if ring.edges[edges.size - 1] < ring.edges[0] {
    ring.edges.reverse()
    ring.nodes[1..].reverse()
  }

  ring
}

// How many times an edge appears in the rings that have these numbers.
pub spec fn uses_of(edge: Int, rings: [Ring], numbers: [Int]) -> Int {
  numbers.sum(number => if 0 <= number < rings.size {
    rings[number].edges.count_of(edge)
  } else {
    0
  })
}

// Whether the rings that have these numbers combine to give exactly these edges.
pub spec fn composes(rings: [Ring], numbers: [Int], edges: [Int]) -> Bool {
  every edge: Int {
    uses_of(edge, rings, numbers) % 2 == edges.count_of(edge) % 2
  }
}

// Whether any choice of the rings combines to give these edges.
pub spec fn can_compose(rings: [Ring], edges: [Int]) -> Bool {
  any numbers: List<Int> { composes(rings, numbers, edges) }
}

// No ring can be composed of the ones before it.
pub spec fn are_independent(rings: [Ring]) -> Bool {
  every at in 0..rings.size { not can_compose(rings[..at], rings[at].edges) }
}
