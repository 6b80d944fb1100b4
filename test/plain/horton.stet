// Horton's method in its textbook form, for graphs of a few thousand edges. It grows a whole tree
// from every node, and shares no step with the package's search.

import rings { Graph }

// A shortest path from a root to a node.
data Path { weight: Int, last_edge: Int? }

// The loop that an edge makes with the paths from a root to its ends.
data Candidate { weight: Int, root: Int, edge: Int }

// The weights of a minimum basis, lightest first. Every minimum basis has the same ones. If some
// loops are kept, they're the weights of the rings that are added.
pub fn lightest_weights(graph: Graph, kept: [List<Int>] = []) -> List<Int> {
  trees = List.filled_by(graph.node_count, root => shortest_paths(graph, root))
  var candidates = List<Candidate>()
  for root, paths in trees {
    for number, edge in graph.edges {
      to_a = paths[edge.a] else continue
      to_b = paths[edge.b] else continue
      candidates.push(Candidate {
        weight: to_a.weight + edge.weight + to_b.weight,
        root,
        edge: number,
      })
    }
  }

  candidates.sort_by_int(candidate => candidate.weight)
  var rows = Map<Int, List<u64>>(), weights = List<Int>()
  for edges in kept {
    if not add_loop(edit rows, graph, edges) { panic("a kept loop is redundant") }
  }

  for candidate in candidates {
    if rows.size == graph.ring_count() { break }
    if add_row(edit rows, row_of(graph, trees[candidate.root], candidate.edge)) {
      weights.push(candidate.weight)
    }
  }

  weights
}

// Bellman and Ford's method.
fn shortest_paths(graph: Graph, root: Int) -> List<Path?> {
  var paths: List<Path?> = List.filled(graph.node_count, none), has_changed = true
  paths[root] = Path { weight: 0, last_edge: none }
  while has_changed {
    has_changed = false
    for number, edge in graph.edges {
      for (from, to) in [(edge.a, edge.b), (edge.b, edge.a)] {
        weight = (paths[from] else continue).weight + edge.weight
        if paths[to] is some(best) and best.weight <= weight { continue }
        paths[to] = Path { weight, last_edge: number }
        has_changed = true
      }
    }
  }

  paths
}

// A candidate's edges, with one bit for each.
fn row_of(graph: Graph, paths: [Path?], closing: Int) -> List<u64> {
  var row = empty_row(graph)
  toggle(edit row, closing)
  for end in [graph.edges[closing].a, graph.edges[closing].b] {
    var node = end
    while paths[node] is some(path) and path.last_edge is some(edge) {
      toggle(edit row, edge)
      node = graph.edges[edge].a + graph.edges[edge].b - node
    }
  }

  row
}

fn empty_row(graph: Graph) -> List<u64> { List.filled(graph.edges.size.ceil_div(64), u64(0)) }

fn toggle(edit row: List<u64>, edge: Int) { row[edge / 64] ^= u64(1) << (edge % 64) }

// Returns false if the loops that were added before compose this one.
pub fn add_loop(edit rows: Map<Int, List<u64>>, graph: Graph, edges: [Int]) -> Bool {
  var row = empty_row(graph)
  for edge in edges { toggle(edit row, edge) }
  add_row(edit rows, row)
}

// Gaussian elimination, with each row kept under its first edge. Returns false if the rows already
// compose this one.
fn add_row(edit rows: Map<Int, List<u64>>, take row: List<u64>) -> Bool {
  for word in 0..row.size {
    while row[word] != 0 {
      first = 64 * word + row[word].trailing_zeros()
      other = rows.get(first) else {
        rows[first] = row
        return true
      }

      for at in word..row.size { row[at] ^= other[at] }
    }
  }

  false
}
