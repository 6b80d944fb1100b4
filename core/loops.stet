// Loops that a caller gives, by their edges' numbers in any order.

import ./graphs { Edge, Graph }
import ./parity
import ./ring { Ring }
import ./walks { ends_at, is_loop }

// `loose_end` has a node that an odd number of the edges meet.
pub type LoopError = no_such_edge(Int) | loose_end(Int)

pub LoopError is Shown {
  fn text(self) -> Text {
    match self {
      :no_such_edge(edge) => "the graph has no edge {edge}"
      :loose_end(node) => "the edges don't close up at node {node}"
    }
  }
}

// Why a loop can't be a ring of a basis. It's `redundant` if the loops before it compose it.
pub type KeepReason =
  | no_such_edge(Int)
  | loose_end(Int)
  | empty
  | repeated_node(Int)
  | several_loops
  | redundant

pub KeepReason is Shown {
  fn text(self) -> Text {
    match self {
      :no_such_edge(edge) => "{LoopError.no_such_edge(edge)}"
      :loose_end(node) => "{LoopError.loose_end(node)}"
      :empty => "it has no edges, or they all cancel"
      :repeated_node(node) => "it passes through node {node} more than once"
      :several_loops => "it's several separate loops"
      :redundant => "the loops before it already compose it"
    }
  }
}

// Fails unless the numbers are edges of the graph, and close up.
internal fn check(edges: [Edge], numbers: [Int]) fails LoopError {
  claim fails == not is_loop(edges, numbers)
  claim if fails :no_such_edge(number) { numbers.has(number) and not 0 <= number < edges.size }
  claim if fails :loose_end(node) { ends_at(node, edges, numbers) % 2 == 1 }

  var ends = List<Int>()
  for at, number in numbers {
    invariant every node: Int { ends.count_of(node) == ends_at(node, edges, numbers[..at]) }

    edge = edges.get(number) else fail :no_such_edge(number)
    ends.push(edge.a)
    ends.push(edge.b)
  }

  if parity.odd_items(ends).first() is some(node) { fail :loose_end(node) }
}

// The ring that has these edges, once any that are listed twice have canceled.
internal fn ring_of(graph: Graph, numbers: [Int]) -> Ring fails KeepReason {
  check(graph.edges, numbers) catch e {
    fail match e {
      :no_such_edge(edge) => KeepReason.no_such_edge(edge)
      :loose_end(node) => KeepReason.loose_end(node)
    }
  }

  edges = parity.odd_items(numbers)
  start = graph.edges[edges.first() else fail :empty].a
  walk = walk_from(graph, start, edges, edges_by_node(graph, edges))
  if walk.size < edges.size { fail :several_loops }
  Ring.along(graph, start, walk)
}

// Lists each edge under both its ends. It fails if a node has more than the two that a ring gives
// it.
fn edges_by_node(graph: Graph, edges: [Int]) -> Map<Int, List<Int>> fails KeepReason {
  var by_node = Map<Int, List<Int>>()
  for edge in edges {
    for node in [graph.edges[edge].a, graph.edges[edge].b] {
      edit listed = by_node.get_or_insert(node, [])
      if listed.size == 2 { fail :repeated_node(node) }
      listed.push(edge)
    }
  }

  by_node
}

// Follows a loop's edges, each at most once, until there's no way on. That can only be at `start`.
fn walk_from(graph: Graph, start: Int, edges: [Int], by_node: Map<Int, List<Int>>) -> List<Int> {
  var left = Set.of(edges), walk = List<Int>(), node = start
  while by_node[node].first_where(edge => left.has(edge)) is some(edge) {
    _ = left.swap_remove(edge)
    walk.push(edge)
    node = graph.edges[edge].other_end(node)
  }

  walk
}
