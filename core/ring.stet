// The loops that a basis is made of.

import ./graphs { Edge, Graph }
import ./walks { ends_at, is_circuit, joins, weight_of }

// A loop that visits no node twice. `edges[i]` leads from `nodes[i]` to the next node, and the last
// edge leads back to the first node. It starts at its lowest node, along the lower of its two edges
// there, so the same ring is always written in the same way.
pub type Ring {
  pub readonly edges: List<Int>,
  pub readonly nodes: List<Int>,
  pub readonly weight: Int,
}

// Whether a ring is all that its type describes, in a graph that has these edges.
pub spec fn Ring.is_in(self, edges: [Edge]) -> Bool {
  goes_round(edges, @nodes, @edges)
    and (every node: Int { @nodes.count_of(node) <= 1 })
    and (every node in @nodes { @nodes[0] <= node })
    and @edges[0] <= @edges[@edges.size - 1]
    and @weight == weight_of(edges, @edges)
}

// Whether each edge of the path joins the node at its position to the next, or the last to the
// first.
pub spec fn goes_round(edges: [Edge], nodes: [Int], path: [Int]) -> Bool {
  path.size > 0 and nodes.size == path.size and every at in 0..path.size {
    joins(edges, path[at], nodes[at], nodes[if at + 1 < path.size { at + 1 } else { 0 }])
  }
}

// The ring that leaves `start` along these edges, in order.
internal fn Ring.along(graph: Graph, start: Int, edges: [Int]) -> Ring {
  claim is_permutation(result.edges, edges)
  claim if is_circuit(graph.edges, start, edges) { result.is_in(graph.edges) }

  var nodes = List<Int>(), node = start
  for at, edge in edges {
    invariant nodes.size == at and (if at == 0 { node } else { nodes[0] }) == start
    invariant every step in 0..at {
      joins(
        graph.edges,
        edges[step],
        nodes[step],
        if step + 1 < at { nodes[step + 1] } else { node },
      )
    }

    invariant every other: Int {
      ends_at(other, graph.edges, edges[..at])
        == 2 * nodes.count_of(other) + Int(other == node) - Int(other == start)
    }

    nodes.push(node)
    node = graph.edges[edge].other_end(node)
  }

  if node != start { panic("a ring ends where it starts") }
  lowest = nodes.find_min_by(each => each) else panic("a ring has a node")
  var ring = Ring {
    edges: edges[lowest..] + edges[..lowest],
    nodes: nodes[lowest..] + nodes[..lowest],
    weight: edges.sum(edge => graph.edges[edge].weight),
  }

  prove goes_round(graph.edges, nodes, edges)
  prove goes_round(graph.edges, ring.nodes, ring.edges)
  if ring.edges[edges.size - 1] < ring.edges[0] {
    ring.edges.reverse()
    ring.nodes[1..].reverse()
  }

  ring
}

// How many times an edge appears in the rings that have these numbers.
pub spec fn uses_of(edge: Int, rings: [Ring], numbers: [Int]) -> Int {
  numbers.sum(number => if 0 <= number < rings.size {
    rings[number].edges.count_of(edge)
  } else {
    0
  })
}

// Whether the rings that have these numbers combine to give exactly these edges.
pub spec fn composes(rings: [Ring], numbers: [Int], edges: [Int]) -> Bool {
  every edge: Int {
    uses_of(edge, rings, numbers) % 2 == edges.count_of(edge) % 2
  }
}

// Whether any choice of the rings combines to give these edges.
pub spec fn can_compose(rings: [Ring], edges: [Int]) -> Bool {
  any numbers: List<Int> { composes(rings, numbers, edges) }
}

// No ring can be composed of the ones before it.
pub spec fn are_independent(rings: [Ring]) -> Bool {
  every at in 0..rings.size { not can_compose(rings[..at], rings[at].edges) }
}
