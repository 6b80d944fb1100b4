// Undirected graphs whose edges have weights.

import graph { Network }
import ./pieces { count_pieces, piece_count_of }
import ./walks { joins }

// Joins nodes `a` and `b`, which may be the same. Scale a length to a whole unit, such as
// millimetres, to use it as the weight.
pub data Edge { a: Int, b: Int, weight: Int = 1 }

internal fn Edge.other_end(self, node: Int) -> Int {
  require node == @a or node == @b

  if node == @a { @b } else { @a }
}

// A case's number is that of the edge at fault.
pub type GraphError = no_such_node(Int) | negative_weight(Int) | too_heavy | bad_size

pub GraphError is Shown {
  fn text(self) -> Text {
    match self {
      :no_such_node(edge) => "edge {edge} ends at a node that isn't in the graph"
      :negative_weight(edge) => "edge {edge} has a negative weight"
      :too_heavy => "the weights add up to more than an Int can hold"
      :bad_size => "a graph has from 0 to 2^30 nodes, and at most 2^30 edges"
    }
  }
}

// The numbers are those of nodes.
pub type RouteError = no_such_node(Int) | no_edge(Int, Int) | several_edges(Int, Int)

pub RouteError is Shown {
  fn text(self) -> Text {
    match self {
      :no_such_node(node) => "the graph has no node {node}"
      :no_edge(a, b) => "no edge joins nodes {a} and {b}"
      :several_edges(a, b) => "several edges join nodes {a} and {b}, so give the loop by its edges"
    }
  }
}

// Nodes are numbered from 0, and an edge's number is its position in `edges`. That number is what
// tells parallel edges apart.
pub type Graph {
  pub readonly node_count: Size,
  pub readonly edges: List<Edge>,
  // The number of connected pieces. A node that has no edges is a piece by itself.
  pub readonly piece_count: Size,
  // This fits in an Int, so the weight of any path or ring does too.
  internal readonly total_weight: Int,
  internal readonly network: Network,
}
  claim are_within(@edges, @node_count) and @node_count <= 1 << 30 and @edges.size <= 1 << 30
  claim @piece_count == piece_count_of(@node_count, @edges)
  claim @total_weight == @edges.sum(edge => edge.weight)
  claim is_network_of(@network, @node_count, @edges)

// Whether each edge joins two of the nodes, and has a weight that isn't negative.
pub spec fn are_within(edges: [Edge], node_count: Int) -> Bool {
  every edge in edges {
    0 <= edge.a < node_count and 0 <= edge.b < node_count and edge.weight >= 0
  }
}

// Whether the network lists exactly the edges that each node has, each with its far end.
spec fn is_network_of(network: Network, node_count: Size, edges: [Edge]) -> Bool {
  opaque
  network.graph.node_count == node_count
    and (every node in 0..node_count {
      network.out_edges(node).size == network.successors(node).size
        and every at in 0..network.out_edges(node).size {
          joins(edges, network.out_edges(node)[at], node, network.successors(node)[at])
        }
    })
    and every number, edge in edges {
      0 <= edge.a < node_count
        and 0 <= edge.b < node_count
        and (any listed in network.out_edges(edge.a) { listed == number })
        and any listed in network.out_edges(edge.b) { listed == number }
    }
}

pub fn Graph.new(node_count: Int, edges: [Edge]) -> Graph fails GraphError {
  claim never panics
  claim terminates
  claim if succeeds { result.node_count == node_count and result.edges == edges }
  claim succeeds
    == (0 <= node_count <= 1 << 30
      and edges.size <= 1 << 30
      and are_within(edges, node_count)
      and edges.sum(edge => edge.weight) <= Int.max_value())
  claim if fails :no_such_node(number) {
    edges.get(number) is some(edge) and not (0 <= edge.a < node_count and 0 <= edge.b < node_count)
  }

  claim if fails :negative_weight(number) { edges.get(number) is some(edge) and edge.weight < 0 }
  claim if fails :too_heavy { edges.sum(edge => max(edge.weight, 0)) > Int.max_value() }
  claim if fails :bad_size { not 0 <= node_count <= 1 << 30 or edges.size > 1 << 30 }

  if Size.of(node_count) is none { fail :bad_size }
  var total_weight = 0
  for number, edge in edges {
    invariant total_weight == edges[..number].sum(each => each.weight)

    if not (0 <= edge.a < node_count and 0 <= edge.b < node_count) { fail :no_such_node(number) }
    if edge.weight < 0 { fail :negative_weight(number) }
    total_weight = total_weight.checked_add(edge.weight) else fail :too_heavy
  }

  network = Network.undirected(node_count, edges.map(edge => (edge.a, edge.b))) else fail :bad_size
  Graph { node_count, edges, piece_count: count_pieces(node_count, edges), total_weight, network }
}

// The number of rings in any basis. It takes no search.
pub fn Graph.ring_count(self) -> Int {
  claim never panics
  claim terminates
  claim result == @edges.size - @node_count + piece_count_of(@node_count, @edges)

  @edges.size - @node_count + @piece_count
}

// Turns a closed route, given as the nodes that it visits, into edge numbers. It returns from the
// last node to the first, unless they're the same. It won't choose between parallel edges.
pub fn Graph.edges_around(self, nodes: [Int]) -> List<Int> fails RouteError {
  spec step_count = nodes.size - Int(nodes.size > 1 and nodes[0] == nodes[nodes.size - 1])
  claim never panics
  claim terminates
  claim succeeds
    == ((every node in nodes { 0 <= node < @node_count }) and every at in 0..step_count {
      has_one_edge(@edges, nodes[at], nodes[if at + 1 < nodes.size { at + 1 } else { 0 }])
    })

  claim if succeeds {
    result.size == step_count and every at in 0..step_count {
      joins(@edges, result[at], nodes[at], nodes[if at + 1 < nodes.size { at + 1 } else { 0 }])
    }
  }

  claim if fails :no_such_node(node) { nodes.has(node) and not 0 <= node < @node_count }
  claim if fails :no_edge(a, b) {
    is_step(nodes, a, b) and every number in 0..@edges.size { not joins(@edges, number, a, b) }
  }

  claim if fails :several_edges(a, b) { is_step(nodes, a, b) and has_several_edges(@edges, a, b) }

  if nodes.first_where(node => not 0 <= node < @node_count) is some(node) {
    fail :no_such_node(node)
  }

  is_closed = nodes.size > 1 and nodes.first() == nodes.last()
  var edges = List<Int>()
  for at in 0..nodes.size - Int(is_closed) {
    edges.push(@edge_between(nodes[at], nodes[(at + 1) % nodes.size]))
  }

  edges
}

fn Graph.edge_between(self, a: Int, b: Int) -> Int fails RouteError {
  proved require 0 <= a < @node_count and 0 <= b < @node_count
  claim succeeds == has_one_edge(@edges, a, b)
  claim if succeeds { joins(@edges, result, a, b) }
  claim never fails :no_such_node(_)
  claim if fails :no_edge(from, to) {
    from == a and to == b and every number in 0..@edges.size { not joins(@edges, number, a, b) }
  }

  claim if fails :several_edges(from, to) {
    from == a and to == b and has_several_edges(@edges, a, b)
  }

  // Looking from the end that has fewer edges keeps a step to or from a hub cheap.
  (near, far) = if @degree(a) <= @degree(b) { (a, b) } else { (b, a) }
  var found: Int? = none
  for at in 0..@degree(near) {
    invariant if found is some(number) { joins(@edges, number, a, b) }
    invariant every seen in 0..at {
      if joins(@edges, @edges_at(near)[seen], a, b) {
        found is some(number) and number == @edges_at(near)[seen]
      }
    }

    (neighbor, edge) = @neighbor(near, at)
    if neighbor != far { continue }
    if found is some(other) and other != edge { fail :several_edges(a, b) }
    found = edge
  }

  found else fail :no_edge(a, b)
}

// Whether exactly one edge joins two nodes.
pub spec fn has_one_edge(edges: [Edge], a: Int, b: Int) -> Bool {
  any number in 0..edges.size {
    joins(edges, number, a, b)
      and every other in 0..edges.size { other == number or not joins(edges, other, a, b) }
  }
}

pub spec fn has_several_edges(edges: [Edge], a: Int, b: Int) -> Bool {
  any number in 0..edges.size {
    joins(edges, number, a, b)
      and any other in 0..edges.size { other != number and joins(edges, other, a, b) }
  }
}

// Whether a closed route goes straight from one node to the other.
pub spec fn is_step(nodes: [Int], from: Int, to: Int) -> Bool {
  any at, node in nodes {
    node == from and nodes[if at + 1 < nodes.size { at + 1 } else { 0 }] == to
  }
}

// The numbers of the edges at a node. An edge from the node to itself may be listed twice.
internal spec fn Graph.edges_at(self, node: Int) -> [Int] {
  opaque

  claim every number in 0..@edges.size {
    if @edges[number].a == node or @edges[number].b == node { result.has(number) }
  }

  if 0 <= node < @node_count { @network.out_edges(node).map(number => Int(number)) } else { [] }
}

internal inline fn Graph.degree(self, node: Int) -> Size {
  require 0 <= node < @node_count
  claim never panics
  claim result == @edges_at(node).size

  @network.out_edges(node).size
}

// Whether a node has so many edges that a search should scan them only once.
internal fn Graph.is_hub(self, node: Int) -> Bool {
  proved require 0 <= node < @node_count

  @degree(node) > @edges.size.isqrt()
}

// The end of an edge that has more edges, or its first if they tie.
internal fn Graph.busier_end(self, number: Int) -> Int {
  require 0 <= number < @edges.size

  edge = @edges[number]
  if @degree(edge.a) >= @degree(edge.b) { edge.a } else { edge.b }
}

// The far end and the number of one of a node's edges.
internal inline fn Graph.neighbor(self, node: Int, at: Int) -> (Int, Int) {
  proved require 0 <= node < @node_count and 0 <= at < @edges_at(node).size
  claim never panics
  claim result.1 == @edges_at(node)[at]
  claim joins(@edges, result.1, node, result.0)

  (@network.successors(node)[at], @network.out_edges(node)[at])
}
