// Rings from which every loop of a graph can be composed, each in just one way.

import ./forest { Forest, TreeError }
import ./graphs { Graph }
import ./ring { Ring }
import ./sieve { Sieve }

// A ring's number is its position in `rings`.
pub type Basis { pub readonly rings: List<Ring> }

// A basis from a breadth-first spanning tree of each piece. Its rings may be far from the lightest.
// It takes time and memory in proportion to the graph and the rings' total length.
pub fn Basis.quick(graph: Graph) -> Basis {
  claim result.rings.size == graph.edges.size - graph.node_count + graph.piece_count

  Basis.of_forest(graph, Forest.breadth_first(graph))
}

// The basis from a spanning tree of your own, given as edge numbers, with a tree for each piece of
// the graph. There's a ring for each other edge, in the order of those edges.
pub fn Basis.of_tree(graph: Graph, tree: [Int]) -> Basis fails TreeError {
  claim if succeeds {
    result.rings.size == graph.edges.size - graph.node_count + graph.piece_count
  }

  Basis.of_forest(graph, Forest.of(graph, tree))
}

fn Basis.of_forest(graph: Graph, forest: Forest) -> Basis {
  var sieve = Sieve(graph.edges.size, forest.chords)
  for chord in forest.chords { _ = sieve.offer(forest.ring_closed_by(graph, chord)) }
  Basis.of_sieve(graph, sieve)
}

fn Basis.of_sieve(graph: Graph, take sieve: Sieve) -> Basis {
  require sieve.rings.size == graph.ring_count()

  Basis { rings: sieve.into_rings() }
}

// The sum of the rings' weights. It may not fit in an Int, since rings share edges.
pub fn Basis.weight(self) -> i128 { @rings.sum(ring => i128(ring.weight)) }
