// Undirected graphs whose edges have weights.

import graph { Network }
import ./pieces { count_pieces, piece_count_of }

// Joins nodes `a` and `b`, which may be the same. Scale a length to a whole unit, such as
// millimetres, to use it as the weight.
pub data Edge { a: Int, b: Int, weight: Int = 1 }

internal fn Edge.other_end(self, node: Int) -> Int {
  require node == @a or node == @b

  if node == @a { @b } else { @a }
}

// A case's number is that of the edge at fault.
pub type GraphError = no_such_node(Int) | negative_weight(Int) | too_heavy | bad_size

pub GraphError is Shown {
  fn text(self) -> Text {
    match self {
      :no_such_node(edge) => "edge {edge} ends at a node that isn't in the graph"
      :negative_weight(edge) => "edge {edge} has a negative weight"
      :too_heavy => "the weights add up to more than an Int can hold"
      :bad_size => "a graph has from 0 to 2^30 nodes, and at most 2^30 edges"
    }
  }
}

// The numbers are those of nodes.
pub type RouteError = no_such_node(Int) | no_edge(Int, Int) | several_edges(Int, Int)

pub RouteError is Shown {
  fn text(self) -> Text {
    match self {
      :no_such_node(node) => "the graph has no node {node}"
      :no_edge(a, b) => "no edge joins nodes {a} and {b}"
      :several_edges(a, b) => "several edges join nodes {a} and {b}, so give the loop by its edges"
    }
  }
}

// Nodes are numbered from 0, and an edge's number is its position in `edges`. That number is what
// tells parallel edges apart.
pub type Graph {
  pub readonly node_count: Size,
  pub readonly edges: List<Edge>,
  // The number of connected pieces. A node that has no edges is a piece by itself.
  pub readonly piece_count: Size,
  // This fits in an Int, so the weight of any path or ring does too.
  internal readonly total_weight: Int,
  internal readonly network: Network,
}
  claim are_within(@edges, @node_count)
  claim @piece_count == piece_count_of(@node_count, @edges)

// Whether each edge joins two of the nodes, and has a weight that isn't negative.
pub spec fn are_within(edges: [Edge], node_count: Int) -> Bool {
  every edge in edges {
    0 <= edge.a < node_count and 0 <= edge.b < node_count and edge.weight >= 0
  }
}

pub fn Graph.new(node_count: Int, edges: [Edge]) -> Graph fails GraphError {
  claim if succeeds { result.node_count == node_count and result.edges == edges }
  claim succeeds
    == (0 <= node_count <= 1 << 30
      and edges.size <= 1 << 30
      and are_within(edges, node_count)
      and edges.sum(edge => edge.weight) <= Int.max_value())

  if Size.of(node_count) is none { fail :bad_size }
  var total_weight = 0
  for number, edge in edges {
    invariant total_weight == edges[..number].sum(each => each.weight)

    if not (0 <= edge.a < node_count and 0 <= edge.b < node_count) { fail :no_such_node(number) }
    if edge.weight < 0 { fail :negative_weight(number) }
    total_weight = total_weight.checked_add(edge.weight) else fail :too_heavy
  }

  network = Network.undirected(node_count, edges.map(edge => (edge.a, edge.b))) else fail :bad_size
  Graph { node_count, edges, piece_count: count_pieces(node_count, edges), total_weight, network }
}

// The number of rings in any basis. It takes no search.
pub fn Graph.ring_count(self) -> Int {
  claim result == @edges.size - @node_count + piece_count_of(@node_count, @edges)

  @edges.size - @node_count + @piece_count
}

// Turns a closed route, given as the nodes that it visits, into edge numbers. It returns from the
// last node to the first, unless they're the same. It won't choose between parallel edges.
pub fn Graph.edges_around(self, nodes: [Int]) -> List<Int> fails RouteError {
  if nodes.first_where(node => not 0 <= node < @node_count) is some(node) {
    fail :no_such_node(node)
  }

  is_closed = nodes.size > 1 and nodes.first() == nodes.last()
  var edges = List<Int>()
  for at in 0..nodes.size - Int(is_closed) {
    edges.push(@edge_between(nodes[at], nodes[(at + 1) % nodes.size]))
  }

  edges
}

fn Graph.edge_between(self, a: Int, b: Int) -> Int fails RouteError {
  var found: Int? = none
  @each_neighbor(a, (neighbor, edge) => {
    if neighbor != b { return }
    if found is some(other) and other != edge { fail RouteError.several_edges(a, b) }
    found = edge
  })

  found else fail :no_edge(a, b)
}

internal fn Graph.degree(self, node: Int) -> Size { @network.out_edges(node).size }

// Calls `visit` with the far end and the number of each edge at a node. An edge from the node to
// itself may be visited twice.
internal fn Graph.each_neighbor<E>(self, node: Int, visit: fn(Int, Int) fails E) fails E {
  edges = @network.out_edges(node)
  for at, neighbor in @network.successors(node) { visit(neighbor, edges[at]) }
}
