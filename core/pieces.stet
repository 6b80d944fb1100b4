// The connected pieces of a graph, which are found by joining its nodes an edge at a time.

part proofs/pieces

import graph { UnionFind }
import ./graphs { Edge, Graph, are_within }
import ./parity
import ./walks { Path, ends_inside, is_loop, leads }

// Whether some walk leads from one node to the other.
pub spec fn are_connected(edges: [Edge], from: Int, to: Int) -> Bool {
  any path: Path { leads(edges, from, path.edges, to) }
}

// The number of connected pieces. Each is counted at its lowest node.
pub spec fn piece_count_of(node_count: Int, edges: [Edge]) -> Int {
  range_list(0, node_count).count(node => is_lowest_in_piece(edges, node))
}

pub spec fn is_lowest_in_piece(edges: [Edge], node: Int) -> Bool {
  every lower in 0..node { not are_connected(edges, node, lower) }
}

// Whether these edges have no loop, and connect the ends of every edge of the graph.
pub spec fn is_spanning_tree(edges: [Edge], tree: [Int]) -> Bool {
  walks.are_edges(edges, tree)
    and has_no_loop(edges, tree)
    and every edge in edges { connects(edges, tree, edge.a, edge.b) }
}

// Whether some walk leads from one node to the other, using only the tree's edges.
pub spec fn connects(edges: [Edge], tree: [Int], from: Int, to: Int) -> Bool {
  opaque
  any path: Path { is_tree_walk(edges, tree, from, path.edges, to) }
}

pub spec fn is_tree_walk(edges: [Edge], tree: [Int], from: Int, path: [Int], to: Int) -> Bool {
  leads(edges, from, path, to) and every number in path { tree.has(number) }
}

// Whether the only loops in a tree are those whose edges all cancel.
pub spec fn has_no_loop(edges: [Edge], tree: [Int]) -> Bool {
  opaque
  every path: Path {
    if is_loop(edges, path.edges) and is_inside(tree, path.edges) { parity.cancels(path.edges) }
  }
}

// Whether the tree has all the edges that are left once pairs cancel.
pub spec fn is_inside(tree: [Int], path: [Int]) -> Bool {
  every number in path { tree.has(number) or path.count_of(number) % 2 == 0 }
}

// Whether these are the edges that a spanning forest leaves out. There's one for each ring, and
// every loop has some of them.
internal spec fn are_chords(graph: Graph, chords: [Int]) -> Bool {
  chords.size == graph.edges.size - graph.node_count + graph.piece_count
    and walks.are_edges(graph.edges, chords)
    and every path: Path {
      if is_loop(graph.edges, path.edges)
          and (every chord in chords { path.edges.count_of(chord) % 2 == 0 }) {
        parity.cancels(path.edges)
      }
    }
}

// Whether each chord is in some loop that has none of the others.
internal spec fn each_closes_a_loop(graph: Graph, chords: [Int]) -> Bool {
  every at in 0..chords.size {
    any path: Path { has_only_chord(graph, chords, at, path.edges) }
  }
}

internal spec fn has_only_chord(graph: Graph, chords: [Int], at: Int, path: [Int]) -> Bool {
  is_loop(graph.edges, path)
    and every other, chord in chords { path.count_of(chord) == Int(other == at) }
}

internal type Pieces {
  internal readonly node_count: Size,
  internal readonly edges: [Edge],
  internal readonly count: Size,
  sets: UnionFind,
  // The edges that have joined two pieces.
  internal readonly tree: ProofOnly<List<Int>>,
}
  claim are_within(@edges, @node_count) and @node_count <= 1 << 30
  claim @count + @tree.size == @node_count
  claim @count == range_list(0, @node_count).count(node => @sets.smallest_in_set(node) == node)
  claim are_sets_of(@sets, @node_count, @edges, @tree)
  claim has_no_loop(@edges, @tree)

// Starts with each node in a piece by itself.
internal fn Pieces.new(node_count: Size, edges: [Edge]) -> Pieces {
  proved require are_within(edges, node_count) and node_count <= 1 << 30
  claim result.node_count == node_count and result.edges == edges and result.tree.is_empty()

  prove every node in 0..node_count { connects(edges, [], node, node) } by { stay(edges, [], node) }
  Pieces { node_count, edges, count: node_count, sets: UnionFind.new(), tree: proof_only([]) }
}

// Joins the pieces at the ends of an edge. Returns false if they were one piece already.
internal fn Pieces.join(edit self, number: Int) -> Bool {
  require 0 <= number < @edges.size
  claim @node_count == old @node_count and @edges == old @edges
  claim @tree == if result { old @tree + [number] } else { old @tree }
  claim result == not (old self).has_joined(number) and @has_joined(number)
  claim every other in 0..@edges.size {
    if (old self).has_joined(other) { @has_joined(other) }
  }

  spec before = @sets
  edge = @edges[number]
  if not @sets.union(edge.a, edge.b) { return false }
  proof join_sets(before, @sets, @node_count, @edges, @tree, number)
  @count -= 1
  @tree = proof_only(@tree + [number])
  true
}

// Whether both ends of an edge are in the same piece so far.
internal spec fn Pieces.has_joined(self, number: Int) -> Bool {
  @edges.get(number) is some(edge)
    and @sets.smallest_in_set(edge.a) == @sets.smallest_in_set(edge.b)
}

internal fn count_pieces(node_count: Size, edges: [Edge]) -> Size {
  proved require are_within(edges, node_count) and node_count <= 1 << 30
  claim result == piece_count_of(node_count, edges)

  var pieces = Pieces(node_count, edges)
  for number in 0..edges.size {
    invariant pieces.node_count == node_count and pieces.edges == edges
    invariant every done in 0..number { pieces.has_joined(done) }

    _ = pieces.join(number)
  }

  proof all_joined(pieces)
  pieces.count
}
