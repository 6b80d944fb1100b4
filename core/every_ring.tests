// Slow, plain answers about relevant rings, which are written from their definitions. They try
// every ring of a graph that has up to 62 edges. A set of edges is a mask with one bit for each.

import random
import ./graphs { Edge, Graph }
import ./model { Sketch }

// A sketch's graph, in which each weightless edge weighs 1 instead.
pub fn graph_of(sketch: Sketch) -> Graph {
  model.graph_of(sketch.map(((a, b, weight)) => (a, b, if weight == 0 { 1 } else { weight })))
}

// A graph that's larger and sparser than a sketch, so that it has long rings and few hubs. Most of
// its edges join nodes that are near each other on a circle, which makes many paths tie.
pub fn sparse_graph(seed: u64) -> Graph {
  var rng = random.new(seed)
  node_count = 3 + rng.below(22)
  spread = [1, 1, 2, 3, 20][rng.below(5)]
  reach = [2, 3, node_count][rng.below(3)]
  Graph(node_count, List.filled_by(node_count + rng.below(11), at => {
    a = if at < node_count { Int(at) } else { rng.below(node_count) }
    gap = if at < node_count and rng.below(4) > 0 { 1 } else { rng.below(reach + 1) }
    Edge { a, b: (a + gap) % node_count, weight: 1 + rng.below(spread) }
  }))
}

// A graph in which many rings of the same weight can take each other's place.
pub fn dense_graph(seed: u64) -> Graph {
  var rng = random.new(seed)
  node_count = 5 + rng.below(5)
  var edges = List<Edge>()
  for b in 0..node_count {
    for a in 0..b {
      edges.push(Edge { a, b, weight: if rng.below(8) == 0 { 2 } else { 1 } })
    }
  }

  rng.shuffle(edit edges)
  Graph(node_count, edges.first_items(node_count + 4 + rng.below(6)))
}

// Every loop that visits no node twice.
pub fn all_rings(graph: Graph) -> List<Int> {
  var rings = Set<Int>()
  for start in 0..graph.node_count {
    // Each has the node that a path has reached, and the nodes and the edges that it has used.
    var paths: List<(Int, Int, Int)> = [(start, 0, 0)]
    while paths.pop() is some((node, nodes, edges)) {
      for number, edge in graph.edges {
        if (edge.a != node and edge.b != node) or (edges >> number) & 1 == 1 { continue }
        next = edge.a + edge.b - node
        if next == start {
          rings.add(edges | (1 << number))
        } else if next > start and (nodes >> next) & 1 == 0 {
          paths.push((next, nodes | (1 << next), edges | (1 << number)))
        }
      }
    }
  }

  rings.keys()
}

// The rings that strictly lighter ones can't compose, in the order that they should be listed.
pub fn relevant_rings(graph: Graph) -> List<Int> {
  var relevant = List<Int>(), lighter = List<Int>()
  rings = all_rings(graph).sorted_by(mask => (model.weight_of(graph, mask), model.edges_of(mask)))
  for tied in rings.chunks_by(mask => model.weight_of(graph, mask)) {
    relevant.extend(tied.filter(mask => remainder(lighter, mask) != 0))
    for mask in tied { add_row(edit lighter, mask) }
  }

  relevant
}

// The relevant rings that can't be composed of other rings that are no heavier.
pub fn essential_rings(graph: Graph) -> List<Int> {
  rings = all_rings(graph).map(mask => (mask, model.weight_of(graph, mask)))
  relevant_rings(graph).filter(mask => {
    most = model.weight_of(graph, mask)
    var others = List<Int>()
    for (other, weight) in rings {
      if other != mask and weight <= most { add_row(edit others, other) }
    }

    remainder(others, mask) != 0
  })
}

// Every lightest basis of a graph that has only a few rings, found by trying each set of them.
pub fn lightest_bases(graph: Graph) -> List<List<Int>> {
  var choices: List<List<Int>> = [[]]
  for mask in all_rings(graph) {
    choices += choices.filter(choice => is_new(choice, mask)).map(choice => choice + [mask])
  }

  bases = choices.filter(choice => choice.size == graph.ring_count())
  least = bases.map(basis => basis.sum(mask => model.weight_of(graph, mask))).min()
  bases.filter(basis => basis.sum(mask => model.weight_of(graph, mask)) == least)
}

fn is_new(rings: [Int], mask: Int) -> Bool {
  var rows = List<Int>()
  for ring in rings { add_row(edit rows, ring) }
  remainder(rows, mask) != 0
}

// Gaussian elimination. Nothing remains of a loop that the rows compose.
fn remainder(rows: [Int], mask: Int) -> Int {
  var rest = mask
  for row in rows { rest = min(rest, rest ^ row) }
  rest
}

fn add_row(edit rows: List<Int>, mask: Int) {
  rest = remainder(rows, mask)
  if rest != 0 { rows.push(rest) }
}

pub fn has_edge(mask: Int, edge: Int) -> Bool { (mask >> edge) & 1 == 1 }

pub fn has_node(graph: Graph, mask: Int, node: Int) -> Bool {
  model.edges_of(mask).any(edge => graph.edges[edge].a == node or graph.edges[edge].b == node)
}
