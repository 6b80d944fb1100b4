// Groups rings that share edges.

import graph { UnionFind }
import ./ring { Ring }

// Rings that are linked by shared edges, with all their edges and nodes. Each list is in ascending
// order. Rings that only touch at a node, as in a spiro compound, are in different systems.
pub data RingSystem { rings: List<Int>, edges: List<Int>, nodes: List<Int> }

// The systems are in the order of their first rings.
internal fn group(rings: [Ring], edge_count: Size) -> List<RingSystem> {
  var linked = UnionFind.new()
  for ring in rings {
    for edge in ring.edges { _ = linked.union(ring.edges[0], edge) }
  }

  labels = linked.labels(edge_count)
  var members = Map<Int, List<Int>>()
  for number, ring in rings {
    members.get_or_insert(labels[ring.edges[0]], []).push(number)
  }

  members.map((_, numbers) => system_of(rings, numbers))
}

fn system_of(rings: [Ring], numbers: [Int]) -> RingSystem {
  var edges = Set<Int>(), nodes = Set<Int>()
  for number in numbers {
    edges.extend(rings[number].edges)
    nodes.extend(rings[number].nodes)
  }

  RingSystem { rings: numbers, edges: edges.keys().sorted(), nodes: nodes.keys().sorted() }
}
