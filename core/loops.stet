// Loops that a caller gives, by their edges' numbers in any order.

part proofs/loops

import ./composing { can_compose }
import ./graphs { Edge, Graph }
import ./parity
import ./ring { Ring }
import ./walks { Path, are_edges, ends_at, has_no_repeat, is_loop, leads, touches }

// `loose_end` has a node that an odd number of the edges meet.
pub type LoopError = no_such_edge(Int) | loose_end(Int)

pub LoopError is Shown {
  fn text(self) -> Text {
    match self {
      :no_such_edge(edge) => "the graph has no edge {edge}"
      :loose_end(node) => "the edges don't close up at node {node}"
    }
  }
}

// Why a loop can't be a ring of a basis. It's `redundant` if the loops before it compose it.
pub type KeepReason =
  | no_such_edge(Int)
  | loose_end(Int)
  | empty
  | repeated_node(Int)
  | several_loops
  | redundant

pub KeepReason is Shown {
  fn text(self) -> Text {
    match self {
      :no_such_edge(edge) => "{LoopError.no_such_edge(edge)}"
      :loose_end(node) => "{LoopError.loose_end(node)}"
      :empty => "it has no edges, or they all cancel"
      :repeated_node(node) => "it passes through node {node} more than once"
      :several_loops => "it's several separate loops"
      :redundant => "the loops before it already compose it"
    }
  }
}

// Whether `path` has, once each, the edges that are listed an odd number of times.
pub spec fn is_left_of(path: [Int], numbers: [Int]) -> Bool {
  every edge: Int { path.count_of(edge) == numbers.count_of(edge) % 2 }
}

// Whether a reason is true of a loop that would follow these rings.
pub spec fn is_true_of(reason: KeepReason, edges: [Edge], before: [Ring], numbers: [Int]) -> Bool {
  match reason {
    :no_such_edge(edge) => numbers.has(edge) and not 0 <= edge < edges.size
    :loose_end(node) => ends_at(node, edges, numbers) % 2 == 1
    :empty => parity.cancels(numbers)
    :repeated_node(node) => any left: Path { passes_twice(edges, left.edges, numbers, node) }
    :several_loops => any part: Path { is_smaller_loop(edges, part.edges, numbers) }
    :redundant => can_compose(before, numbers)
  }
}

pub spec fn passes_twice(edges: [Edge], left: [Int], numbers: [Int], node: Int) -> Bool {
  is_left_of(left, numbers) and ends_at(node, edges, left) > 2
}

// Whether `part` is a loop that has some of the edges that don't cancel, but not all of them.
pub spec fn is_smaller_loop(edges: [Edge], part: [Int], numbers: [Int]) -> Bool {
  part.size > 0
    and is_loop(edges, part)
    and has_no_repeat(part)
    and (every edge in part { numbers.count_of(edge) % 2 == 1 })
    and any edge in numbers { numbers.count_of(edge) % 2 == 1 and not part.has(edge) }
}

// Fails unless the numbers are edges of the graph, and close up.
internal fn check(edges: [Edge], numbers: [Int]) fails LoopError {
  claim fails == not is_loop(edges, numbers)
  claim if fails :no_such_edge(number) { numbers.has(number) and not 0 <= number < edges.size }
  claim if fails :loose_end(node) { ends_at(node, edges, numbers) % 2 == 1 }

  var ends = List<Int>()
  for at, number in numbers {
    invariant every node: Int { ends.count_of(node) == ends_at(node, edges, numbers[..at]) }

    edge = edges.get(number) else fail :no_such_edge(number)
    ends.push(edge.a)
    ends.push(edge.b)
  }

  if parity.odd_items(ends).first() is some(node) { fail :loose_end(node) }
}

// The ring that has these edges, once any that are listed twice have canceled.
internal fn ring_of(graph: Graph, numbers: [Int]) -> Ring fails KeepReason {
  claim never panics
  claim terminates
  claim if succeeds {
    is_loop(graph.edges, numbers)
      and result.is_in(graph.edges)
      and is_left_of(result.edges, numbers)
  }

  claim if fails KeepReason(reason) {
    reason is not :redundant and is_true_of(reason, graph.edges, [], numbers)
  }

  check(graph.edges, numbers) catch e {
    fail match e {
      :no_such_edge(edge) => KeepReason.no_such_edge(edge)
      :loose_end(node) => KeepReason.loose_end(node)
    }
  }

  edges = parity.odd_items(numbers)
  proof still_a_loop(graph.edges, numbers, edges)
  start = graph.edges[edges.first() else fail :empty].a
  walk = walk_from(graph, start, edges, edges_by_node(graph, edges))
  proof walk_is_part(graph.edges, numbers, edges, start, walk)
  if walk.size < edges.size { fail :several_loops }
  Ring.along(graph, start, walk)
}

// Lists each edge under both its ends. It fails if a node has more than the two that a ring gives
// it.
fn edges_by_node(graph: Graph, edges: [Int]) -> Map<Int, List<Int>> fails KeepReason {
  proved require are_edges(graph.edges, edges)
  claim never panics
  claim if succeeds { is_index_of(result, graph.edges, edges) }
  claim if succeeds {
    every node: Int { ends_at(node, graph.edges, edges) <= 2 }
  }

  claim if fails { fails :repeated_node(_) }
  claim if fails :repeated_node(node) { ends_at(node, graph.edges, edges) > 2 }

  var by_node = Map<Int, List<Int>>()
  for at, edge in edges {
    invariant is_index_of(by_node, graph.edges, edges[..at])
    invariant every node: Int {
      listed_at(by_node, node).size == ends_at(node, graph.edges, edges[..at])
    }

    prove every node: Int {
      ends_at(node, graph.edges, edges)
        >= ends_at(node, graph.edges, edges[..at]) + ends_at(node, graph.edges, [edge])
    }

    add_end(edit by_node, graph.edges[edge].a, edge)
    add_end(edit by_node, graph.edges[edge].b, edge)
  }

  by_node
}

fn add_end(edit by_node: Map<Int, List<Int>>, node: Int, edge: Int) fails KeepReason {
  claim fails == (listed_at(old by_node, node).size == 2)
  claim if fails KeepReason(reason) { reason == :repeated_node(node) }
  claim if succeeds {
    every other: Int {
      listed_at(by_node, other).size == listed_at(old by_node, other).size + Int(other == node)
        and every number: Int {
          listed_at(by_node, other).has(number)
            == (listed_at(old by_node, other).has(number) or (other == node and number == edge))
        }
    }
  }

  edit listed = by_node.get_or_insert(node, [])
  if listed.size == 2 { fail :repeated_node(node) }
  listed.push(edge)
}

// Follows a loop's edges, each at most once, until there's no way on. That can only be at `start`.
fn walk_from(graph: Graph, start: Int, edges: [Int], by_node: Map<Int, List<Int>>) -> List<Int> {
  proved require is_loop(graph.edges, edges) and has_no_repeat(edges)
  proved require is_index_of(by_node, graph.edges, edges)
  proved require edges.size > 0 and touches(graph.edges, edges[0], start)
  claim never panics
  claim terminates
  claim result.size > 0 and leads(graph.edges, start, result, start)
  claim every edge: Int { result.count_of(edge) <= edges.count_of(edge) }

  var left = Set.of(edges), walk = List<Int>(), node = start
  while by_node[node].first_where(edge => left.has(edge)) is some(edge) {
    decreases left.size
    invariant leads(graph.edges, start, walk, node) and listed_at(by_node, node).size > 0
    invariant every other: Int {
      walk.count_of(other) + Int(left.has(other)) == edges.count_of(other)
    }

    _ = left.swap_remove(edge)
    walk.push(edge)
    node = graph.edges[edge].other_end(node)
  }

  proof stuck_at_start(graph.edges, edges, start, walk, node)
  walk
}
