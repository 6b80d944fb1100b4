// Rings from which every loop of a graph can be composed, each in just one way.

// No call of a basis may stop its caller's program, including any that's added later.
must not panic

import ./composing { are_independent, compose_every_loop, composes, uses_of }
import ./exchange { are_lightest, are_lightest_first, are_lightest_from }
import ./forest { Forest, TreeError }
import ./graphs { Edge, Graph }
import ./keeping { KeepError, is_first_fault, start_with }
import ./lightest
import ./loops { LoopError }
import ./parity
import ./pieces { is_spanning_tree, piece_count_of }
import ./ring { Ring }
import ./sieve { Sieve, none_missing }
import ./systems { RingSystem }
import ./turns { Turns }
import ./walks { ends_at, is_loop, weight_of }

// A ring's number is its position in `rings`.
pub type Basis { pub readonly rings: List<Ring>, edges: List<Edge>, turns: Turns }
  claim are_independent(@rings)
  claim compose_every_loop(@rings, @edges)
  claim every ring in @rings { ring.is_in(@edges) }
  claim @turns.are_of(@rings) and @turns.closed_at.size == @edges.size <= 1 << 30

// The number is the first in the caller's list that isn't a ring's.
pub type CombineError = no_such_ring(Int)

pub CombineError is Shown {
  fn text(self) -> Text {
    match self {
      :no_such_ring(number) => "the basis has no ring {number}"
    }
  }
}

// A minimum cycle basis, with its lightest ring first. If several bases tie, it returns one of
// them, and always the same one for the same list of edges.
pub fn Basis.minimum(graph: Graph) -> Basis {
  claim never panics
  claim terminates
  claim result.is_for(graph)
  claim are_lightest(result.rings, graph.edges) and are_lightest_first(result.rings)

  sieve = lightest.choose_rings(graph)
  proof exchange.greedy_is_lightest(graph, sieve.rings)
  Basis.of_sieve(graph, sieve)
}

// A basis whose first rings are your own loops, in your order. The rest follow, lightest first, and
// weigh as little as they can. A loop is given by its edges' numbers, in any order, and an edge
// that's listed twice cancels out. It has to be one ring, which the loops before it can't compose.
pub fn Basis.keeping(graph: Graph, kept: [List<Int>]) -> Basis fails KeepError {
  claim never panics
  claim terminates
  claim if succeeds {
    result.is_for(graph) and start_with(result.rings, graph.edges, kept)
  }

  claim if succeeds {
    are_lightest_from(result.rings, graph.edges, kept.size)
      and are_lightest_first(result.rings[kept.size..])
  }

  claim if fails KeepError(error) { is_first_fault(error, graph.edges, kept) }

  sieve = keeping.choose_rings(graph, kept)
  proof exchange.greedy_is_lightest_from(graph, sieve.rings, kept.size)
  Basis.of_sieve(graph, sieve)
}

// A basis from a breadth-first spanning tree of each piece. Its rings may be far from the lightest.
// It takes time and memory in proportion to the graph and the rings' total length.
pub fn Basis.quick(graph: Graph) -> Basis {
  claim never panics
  claim terminates
  claim result.is_for(graph)

  Basis.of_forest(graph, Forest.breadth_first(graph))
}

// The basis from a spanning tree of your own, given as edge numbers, with a tree for each piece of
// the graph. There's a ring for each other edge, in the order of those edges.
pub fn Basis.of_tree(graph: Graph, tree: [Int]) -> Basis fails TreeError {
  claim never panics
  claim terminates
  claim succeeds == is_spanning_tree(graph.edges, tree)
  claim if succeeds { result.is_for(graph) }

  Basis.of_forest(graph, Forest.of(graph, tree))
}

fn Basis.of_forest(graph: Graph, forest: Forest) -> Basis {
  proved require forest.spans(graph)
  claim result.is_for(graph)

  var sieve = Sieve(graph, forest.chords)
  for at, chord in forest.chords {
    invariant sieve.is_for(graph) and sieve.rings.size == at
    invariant every ring in sieve.rings {
      ring.is_in(graph.edges)
        and every later in forest.chords[at..] { ring.edges.count_of(later) == 0 }
    }

    ring = forest.ring_closed_by(graph, chord)
    proof composing.edge_is_new(sieve.rings, ring.edges, chord)
    _ = sieve.offer(ring)
  }

  Basis.of_sieve(graph, sieve)
}

fn Basis.of_sieve(graph: Graph, take sieve: Sieve) -> Basis {
  proved require sieve.is_for(graph) and sieve.missing_count() == 0
  proved require every ring in sieve.rings { ring.is_in(graph.edges) }
  claim result.is_for(graph) and identical(result.rings, old sieve.rings)

  proof none_missing(sieve)
  (rings, turns) = sieve.finish()
  Basis { rings, edges: graph.edges, turns }
}

// The sum of the rings' weights. It may not fit in an Int, since rings share edges.
pub fn Basis.weight(self) -> i128 {
  claim never panics
  claim terminates
  claim result == @rings.sum(ring => weight_of(@edges, ring.edges))

  @rings.sum(ring => i128(ring.weight))
}

// Groups the rings into systems that share edges, in the order of their first rings.
pub fn Basis.systems(self) -> List<RingSystem> {
  claim never panics
  claim terminates
  claim systems.are_systems_of(@rings, result)

  systems.group(@rings, @edges.size)
}

// Combines the rings that have these numbers. It returns the edges that appear an odd number of
// times in them, in ascending order.
pub fn Basis.combine(self, numbers: [Int]) -> List<Int> fails CombineError {
  claim never panics
  claim terminates
  claim succeeds == every number in numbers { 0 <= number < @rings.size }
  claim if fails :no_such_ring(named) {
    numbers.first_where(number => not 0 <= number < @rings.size) == some(named)
  }

  claim if succeeds {
    parity.is_ascending(result) and every edge: Int {
      result.has(edge) == (uses_of(edge, @rings, numbers) % 2 == 1)
    }
  }

  var edges = List<Int>()
  for at, number in numbers {
    invariant every edge: Int { edges.count_of(edge) == uses_of(edge, @rings, numbers[..at]) }

    chosen = @rings.get(number) else fail :no_such_ring(number)
    edges.extend(chosen.edges)
  }

  parity.odd_items(edges)
}

// Returns the numbers of the rings that combine to give a loop, in ascending order. The loop is
// given by its edges' numbers, in any order. It may cross itself or be several loops at once, and
// an edge that's listed twice cancels out.
pub fn Basis.express(self, edges: [Int]) -> List<Int> fails LoopError {
  claim fails == not is_loop(@edges, edges)
  claim if fails :no_such_edge(number) { edges.has(number) and not 0 <= number < @edges.size }
  claim if fails :loose_end(node) { ends_at(node, @edges, edges) % 2 == 1 }
  claim never panics
  claim terminates
  claim if succeeds { composes(@rings, result, edges) }
  claim if succeeds {
    parity.is_ascending(result) and every number in result { 0 <= number < @rings.size }
  }

  loops.check(@edges, edges)
  @turns.express(@rings, edges)
}

// The basis judges loops by this graph's edges, and has the right number of rings for it.
pub spec fn Basis.is_for(self, graph: Graph) -> Bool {
  @edges == graph.edges
    and @rings.size
      == graph.edges.size - graph.node_count + piece_count_of(graph.node_count, graph.edges)
}
