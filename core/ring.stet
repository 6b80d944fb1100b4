// The loops that a basis is made of.

import ./graphs { Edge, Graph }
import ./walks { ends_at, has_no_repeat, is_circuit, is_loop, joins, leads, weight_of }
import ./weightless { is_part }

// A loop that visits no node twice. `edges[i]` leads from `nodes[i]` to the next node, and the last
// edge leads back to the first node. It starts at its lowest node, along the lower of its two edges
// there, so the same ring is always written in the same way.
pub type Ring {
  pub readonly edges: List<Int>,
  pub readonly nodes: List<Int>,
  pub readonly weight: Int,
}

// Whether a ring is all that its type describes, in a graph that has these edges.
pub spec fn Ring.is_in(self, edges: [Edge]) -> Bool {
  goes_round(edges, @nodes, @edges)
    and is_loop(edges, @edges)
    and has_no_repeat(@edges)
    and (every node: Int { @nodes.count_of(node) <= 1 })
    and (every node in @nodes { @nodes[0] <= node })
    and @edges[0] <= @edges[@edges.size - 1]
    and @weight == weight_of(edges, @edges)
}

// Whether each edge of the path joins the node at its position to the next, or the last to the
// first.
pub spec fn goes_round(edges: [Edge], nodes: [Int], path: [Int]) -> Bool {
  path.size > 0 and nodes.size == path.size and every at in 0..path.size {
    joins(edges, path[at], nodes[at], nodes[if at + 1 < path.size { at + 1 } else { 0 }])
  }
}

// The ring that leaves `start` along these edges, in order.
internal fn Ring.along(graph: Graph, start: Int, edges: [Int]) -> Ring {
  proved require is_circuit(graph.edges, start, edges) and has_no_repeat(edges)
  claim never panics
  claim is_permutation(result.edges, edges) and result.is_in(graph.edges)

  proof {
    walks.walk_ends(graph.edges, start, edges, start)
    walks.no_heavier_than_graph(graph.edges, edges)
  }

  nodes = nodes_along(graph, start, edges)
  lowest = nodes.find_min_by(each => each) else panic("a ring has a node")
  var ring = Ring {
    edges: edges[lowest..] + edges[..lowest],
    nodes: nodes[lowest..] + nodes[..lowest],
    weight: edges.sum(edge => graph.edges[edge].weight),
  }

  proof start_elsewhere(graph.edges, nodes, edges, lowest)
  if ring.edges[edges.size - 1] < ring.edges[0] { ring.turn_round(proof_only(graph.edges)) }
  prove is_permutation(ring.edges, edges)
    and is_permutation(ring.nodes, nodes)
    and ring.nodes[0] == nodes[lowest]
  prove ring.weight == weight_of(graph.edges, ring.edges)
  prove every node: Int {
    ends_at(node, graph.edges, ring.edges) == ends_at(node, graph.edges, edges)
  }

  prove walks.are_edges(graph.edges, ring.edges)
  ring
}

// Takes a ring of a graph's weightless part back to the whole graph, where its edges have these
// numbers.
internal fn Ring.in_whole(self, _graph: Graph, _part: Graph, numbers: [Int]) -> Ring {
  proved require @is_in(_part.edges) and is_part(_part.edges, _graph.edges, numbers)
  claim never panics
  claim result.is_in(_graph.edges) and result.weight == 0

  edges = @edges.map(edge => numbers[edge])
  proof weightless.same_path(_part.edges, _graph.edges, numbers, @edges, edges)
  Ring { edges, nodes: @nodes, weight: 0 }
}

fn nodes_along(graph: Graph, start: Int, edges: [Int]) -> List<Int> {
  proved require edges.size > 0 and leads(graph.edges, start, edges, start)
  claim never panics
  claim goes_round(graph.edges, result, edges)
  claim every node: Int {
    ends_at(node, graph.edges, edges) == 2 * result.count_of(node)
  }

  var nodes = List<Int>(), node = start
  for at, edge in edges {
    invariant nodes.size == at and (if at == 0 { node } else { nodes[0] }) == start
    invariant every step in 0..at {
      joins(graph.edges, edges[step], nodes[step], nodes.get(step + 1) else node)
    }

    invariant every other: Int {
      ends_at(other, graph.edges, edges[..at])
        == 2 * nodes.count_of(other) + Int(other == node) - Int(other == start)
    }

    proof walks.first_step(graph.edges, node, edges[at..], start)
    nodes.push(node)
    node = graph.edges[edge].other_end(node)
  }

  nodes
}

// Goes the other way from the same node.
fn Ring.turn_round(edit self, graph_edges: ProofOnly<List<Edge>>) {
  proved require goes_round(graph_edges, @nodes, @edges)
  claim goes_round(graph_edges, @nodes, @edges) and @weight == old @weight
  claim @edges == (old @edges).reversed()
    and is_permutation(@nodes, old @nodes)
    and @nodes[0] == old @nodes[0]

  @edges.reverse()
  @nodes[1..].reverse()
}

proof fn start_elsewhere(edges: [Edge], nodes: [Int], path: [Int], at: Int) {
  require goes_round(edges, nodes, path), 0 <= at < path.size
  claim goes_round(edges, nodes[at..] + nodes[..at], path[at..] + path[..at])
}
