// Small generated graphs, and slow, plain answers about them that are written from the spec. A set
// of edges is a mask with one bit for each.

import ./graphs { Edge, Graph }
import ./ring { Ring }

// So few nodes and weights make parallel edges, loops at one node and ties common.
pub type Node = Int where 0 <= it < 6
pub type Weight = Int where 0 <= it <= 4
pub type Sketch = List<(Node, Node, Weight)> where it.size <= 11

pub fn graph_of(sketch: Sketch) -> Graph {
  Graph(6, sketch.map(((a, b, weight)) => Edge { a, b, weight }))
}

pub fn mask_of(edges: [Int]) -> Int {
  var mask = 0
  for edge in edges { mask ^= 1 << edge }
  mask
}

pub fn edges_of(mask: Int) -> List<Int> {
  var edges = List<Int>()
  for edge in 0..62 {
    if (mask >> edge) & 1 == 1 { edges.push(edge) }
  }

  edges
}

// Every set of edges that meets each node an even number of times, including the empty one.
pub fn all_loops(graph: Graph) -> List<Int> {
  var loops = List<Int>()
  for mask in 0..1 << graph.edges.size {
    var odd_nodes = 0
    for number, edge in graph.edges {
      if (mask >> number) & 1 == 1 { odd_nodes ^= (1 << edge.a) ^ (1 << edge.b) }
    }

    if odd_nodes == 0 { loops.push(mask) }
  }

  loops
}

// How many ends a set of edges has at a node.
pub fn ends_at(graph: Graph, mask: Int, node: Int) -> Int {
  edges_of(mask).sum(edge => Int(graph.edges[edge].a == node) + Int(graph.edges[edge].b == node))
}

// Whether a set of edges is one ring: a loop that has edges, and has no smaller loop among them.
pub fn is_ring(loops: [Int], mask: Int) -> Bool {
  mask != 0 and loops.filter(other => other != 0 and other & mask == other) == [mask]
}

// All that some loops compose.
pub type Span { pub loops: Set<Int> = Set.of([0]) }

// Returns true if the loop couldn't be composed before.
pub fn Span.add(edit self, mask: Int) -> Bool {
  if @loops.has(mask) { return false }
  for other in @loops.keys() { @loops.add(other ^ mask) }
  true
}

// Checks that a ring is a closed walk that repeats no node or edge, and has the weight of its
// edges.
pub fn check_ring(graph: Graph, ring: Ring) {
  size = ring.edges.size
  expect size > 0 and ring.nodes.size == size
  expect Set.of(ring.nodes).size == size and Set.of(ring.edges).size == size
  expect ring.weight == ring.edges.sum(edge => graph.edges[edge].weight)
  expect ring.nodes.min() == ring.nodes[0] and ring.edges[0] <= ring.edges[size - 1]
  for at, number in ring.edges {
    edge = graph.edges[number]
    step = (ring.nodes[at], ring.nodes[(at + 1) % size])
    expect step == (edge.a, edge.b) or step == (edge.b, edge.a)
  }
}

// Checks that the rings compose every loop, and that none of them is redundant.
pub fn check_basis(graph: Graph, rings: [Ring]) {
  var span = Span {}
  for ring in rings {
    check_ring(graph, ring)
    expect span.add(mask_of(ring.edges))
  }

  expect span.loops == Set.of(all_loops(graph))
  expect rings.size == graph.edges.size - graph.node_count + count_pieces(graph)
}

// Spreads the lowest node number through each piece.
fn count_pieces(graph: Graph) -> Int {
  var lowest: List<Int> = List.filled_by(graph.node_count, node => node)
  for _ in 0..graph.node_count {
    for edge in graph.edges {
      both = min(lowest[edge.a], lowest[edge.b])
      lowest[edge.a] = both
      lowest[edge.b] = both
    }
  }

  Set.of(lowest).size
}

// The weights of a minimum basis, found by trying every loop there is, lightest first. If some
// loops are kept, they're the weights of the rings that are added.
pub fn lightest_weights(graph: Graph, kept: [Int] = []) -> List<Int> {
  var span = Span {}, weights = List<Int>()
  for mask in kept { _ = span.add(mask) }
  for mask in all_loops(graph).sorted_by(mask => weight_of(graph, mask)) {
    if span.add(mask) { weights.push(weight_of(graph, mask)) }
  }

  weights
}

pub fn weight_of(graph: Graph, mask: Int) -> Int {
  edges_of(mask).sum(edge => graph.edges[edge].weight)
}
