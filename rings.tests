import ./core/model { Sketch }

test "loops combine by keeping the edges that appear an odd number of times" {
  expect combine([]).is_empty()
  expect combine([[4, 0, 1], [2, 3, 4]]) == [0, 1, 2, 3]
  expect combine([[0, 1], [0, 2], [0, 3]]) == [0, 1, 2, 3]
  expect combine([[0, 1], [1, 0]]).is_empty()
}

fn unweighted(node_count: Int, ends: [(Int, Int)]) -> Graph {
  Graph(node_count, ends.map(((a, b)) => Edge { a, b }))
}

test "a graph without loops has no rings" {
  graph = each(unweighted(0, []), unweighted(3, []), unweighted(4, [(0, 1), (1, 2), (1, 3)]))
  expect Basis.quick(graph).rings.is_empty() and Basis.minimum(graph).rings.is_empty()
}

test "the quick basis composes every loop, with no ring to spare" (sketch: Sketch) {
  graph = model.graph_of(sketch)
  model.check_basis(graph, Basis.quick(graph).rings)
}

test "every spanning tree gives a basis, and all else is refused" (sketch: Sketch) {
  graph = model.graph_of(sketch[..min(sketch.size, 7)])
  loops = model.all_loops(graph)
  has_loop = List.filled_by(1 << graph.edges.size, mask => loops.any(l => l != 0 and l & mask == l))
  for mask in 0..has_loop.size {
    tree = model.edges_of(mask)
    others = model.edges_of(has_loop.size - 1 - mask)
    if has_loop[mask] {
      // The edge at fault is the first that makes a loop with those before it.
      closing =
        tree.first_where(edge => has_loop[mask & ((2 << edge) - 1)]) else panic("it has a loop")
      expect Basis.of_tree(graph, tree) fails TreeError.closes_loop(closing)
    } else if others.first_where(edge => not has_loop[mask | (1 << edge)]) is some(apart) {
      expect Basis.of_tree(graph, tree) fails TreeError.not_spanning(apart)
    } else {
      rings = Basis.of_tree(graph, tree).rings
      model.check_basis(graph, rings)
      expect rings.map(ring => model.mask_of(ring.edges) & ~mask) == others.map(edge => 1 << edge)
    }
  }
}

test "a basis may weigh more than an Int can hold" {
  heavy = Edge { a: 0, b: 1, weight: Int.max_value() - 2 }
  basis = Basis.of_tree(Graph(2, [heavy, Edge { a: 0, b: 1 }, Edge { a: 0, b: 1 }]), [0])
  expect basis.weight() == 2 * i128(Int.max_value() - 1)
}

test "parallel edges are kept distinct" {
  basis = Basis.of_tree(unweighted(2, [(0, 1), (0, 1), (1, 0)]), [0])
  expect basis.rings.map(ring => ring.edges) == [[0, 1], [0, 2]]
  expect basis.express([1, 0]) == [0]
  expect basis.express([2, 0]) == [1]
  expect basis.express([1, 2]) == [0, 1]
  expect basis.combine([0, 1]) == [1, 2]
}

test "a spur that's walked out and back isn't part of a loop" {
  basis = Basis.quick(unweighted(4, [(0, 1), (1, 2), (2, 0), (2, 3)]))
  expect basis.express([0, 1, 3, 3, 2]) == [0]
  expect basis.express([3, 3]).is_empty() and basis.express([]).is_empty()
}

test "what isn't a loop is refused with the reason" {
  basis = Basis.quick(unweighted(4, [(0, 1), (1, 2), (2, 0), (2, 3)]))
  expect basis.express([0, 1, 2, 3]) fails :loose_end(2)
  expect basis.express([0, 1, 2, 4, 4]) fails :no_such_edge(4)
  expect basis.express([-1]) fails :no_such_edge(-1)
}

test "a number that isn't a ring's is refused, and the basis can still be used" {
  basis = Basis.minimum(Graph(4, [
    Edge { a: 0, b: 1, weight: 3 },
    Edge { a: 1, b: 2, weight: 4 },
    Edge { a: 2, b: 3, weight: 6 },
    Edge { a: 3, b: 0, weight: 4 },
    Edge { a: 0, b: 2, weight: 5 },
  ]))

  expect basis.combine([0, 2]) fails :no_such_ring(2)
  expect basis.combine([2, 2]) fails :no_such_ring(2)
  expect basis.combine([1, -1, 5]) fails :no_such_ring(-1)
  expect basis.combine([0, 1]) == [0, 1, 2, 3]
  expect basis.combine([0, 0]).is_empty() and basis.combine([]).is_empty()
}

test "a graph that has no rings has only nothing to combine" {
  basis = Basis.minimum(unweighted(2, [(0, 1)]))
  expect basis.combine([]).is_empty()
  expect basis.combine([0]) fails :no_such_ring(0)
}

test "the rings for a loop give exactly its edges, and only loops have any" (sketch: Sketch) {
  graph = model.graph_of(sketch)
  basis = each(Basis.quick(graph), Basis.minimum(graph))
  loops = Set.of(model.all_loops(graph))
  for mask in 0..1 << graph.edges.size {
    edges = model.edges_of(mask)
    if loops.has(mask) {
      numbers = basis.express(edges.reversed())
      expect numbers == Set.of(numbers).keys().sorted()
      expect model.mask_of(numbers.flat_map(number => basis.rings[number].edges)) == mask
      expect basis.combine(numbers) == edges
    } else {
      expect basis.express(edges) fails :loose_end(_)
    }
  }
}

fn weights(basis: Basis) -> List<Int> { basis.rings.map(ring => ring.weight) }

test "no basis is lighter than the minimum one" (sketch: Sketch) {
  graph = model.graph_of(sketch)
  basis = Basis.minimum(graph)
  model.check_basis(graph, basis.rings)
  expect weights(basis) == model.lightest_weights(graph)
}

test "cubane has five rings, which compose its sixth face" {
  top = [(0, 1), (1, 2), (2, 3), (3, 0)]
  bottom = [(4, 5), (5, 6), (6, 7), (7, 4)]
  basis = Basis.minimum(unweighted(8, top[..] + bottom + [(0, 4), (1, 5), (2, 6), (3, 7)]))
  expect weights(basis) == [4, 4, 4, 4, 4]

  faces: List<List<Int>> = [
    [0, 1, 2, 3],
    [4, 5, 6, 7],
    [0, 9, 4, 8],
    [1, 10, 5, 9],
    [2, 11, 6, 10],
    [3, 8, 7, 11],
  ]
  expect faces.map(face => basis.express(face).size).sorted() == [1, 1, 1, 1, 1, 5]
}

test "a heavy edge is used only once" {
  // A square with a diagonal. Both triangles would need the diagonal.
  var edges = List.filled_by(4, a => Edge { a, b: (a + 1) % 4 })
  edges.push(Edge { a: 0, b: 2, weight: 100 })
  expect weights(Basis.minimum(Graph(4, edges))) == [4, 102]
}

test "a weightless ladder's rings are its squares" {
  rungs = List.filled_by(20, at => Edge { a: 2 * at, b: 2 * at + 1, weight: 0 })
  rails = List.filled_by(38, a => Edge { a, b: a + 2, weight: 0 })
  expect Basis.minimum(Graph(40, rungs + rails)).rings.map(ring => ring.edges.size)
    == List.filled(19, 4)
}

test "weightless rings have as few edges as they can" (sketch: Sketch) {
  // Most of the edges become weightless.
  graph = model.graph_of(sketch.map(((a, b, weight)) => (a, b, if weight < 4 { 0 } else { 4 })))
  weightless = graph.edges.filter(edge => edge.weight == 0).map(edge => (edge.a, edge.b))
  rings = Basis.minimum(graph).rings.filter(ring => ring.weight == 0)
  expect rings.map(ring => ring.edges.size).sorted()
    == model.lightest_weights(unweighted(graph.node_count, weightless))
}

test "weights may add up to the largest Int" {
  most = Int.max_value()
  expect weights(Basis.minimum(Graph(1, [Edge { a: 0, b: 0, weight: most }]))) == [most]

  half = Edge { a: 0, b: 1, weight: most / 2 }
  triangle = [half, Edge { ..half, a: 2 }, Edge { a: 0, b: 2 }]
  expect weights(Basis.minimum(Graph(3, triangle))) == [most]
}

test "fused rings are one system, and rings that share a node or a bridge are not" {
  fused = [(0, 1), (1, 2), (2, 0), (1, 3), (3, 2)]
  spiro = [(3, 4), (4, 5), (5, 3)]
  beyond_bridge = [(5, 6), (6, 7), (7, 6)]
  graph = unweighted(8, fused[..] + spiro + beyond_bridge)
  expect Basis.quick(graph).systems() == [
    RingSystem { rings: [0, 1], edges: [0, 1, 2, 3, 4], nodes: [0, 1, 2, 3] },
    RingSystem { rings: [2], edges: [5, 6, 7], nodes: [3, 4, 5] },
    RingSystem { rings: [3], edges: [9, 10], nodes: [6, 7] },
  ]
}

test "rings are in one system exactly when shared edges link them" (sketch: Sketch) {
  graph = model.graph_of(sketch)
  basis = each(Basis.quick(graph), Basis.minimum(graph))
  masks = basis.rings.map(ring => model.mask_of(ring.edges))
  var expected = List<RingSystem>()
  for first in masks {
    var linked = first
    for _ in masks {
      for mask in masks {
        if mask & linked != 0 { linked |= mask }
      }
    }

    edges = model.edges_of(linked)
    ends = edges.flat_map(edge => [graph.edges[edge].a, graph.edges[edge].b])
    numbers = List.filled_by(masks.size, at => Int(at)).filter(at => masks[at] & linked != 0)
    expected.push_unique(RingSystem { rings: numbers, edges, nodes: Set.of(ends).keys().sorted() })
  }

  expect basis.systems() == expected
}

test "every basis of a graph has systems with the same edges" (sketch: Sketch) {
  graph = model.graph_of(sketch)
  expect Basis.quick(graph).systems().map(system => system.edges).sorted()
    == Basis.minimum(graph).systems().map(system => system.edges).sorted()
}

test "each refusal's text gives its reason, with the number at fault" {
  expect "{GraphError.no_such_node(3)}" == "edge 3 ends at a node that isn't in the graph"
  expect "{GraphError.negative_weight(3)}" == "edge 3 has a negative weight"
  expect "{GraphError.too_heavy}" == "the weights add up to more than an Int can hold"
  expect "{GraphError.bad_size}" == "a graph has from 0 to 2^30 nodes, and at most 2^30 edges"

  expect "{RouteError.no_such_node(3)}" == "the graph has no node 3"
  expect "{RouteError.no_edge(3, 5)}" == "no edge joins nodes 3 and 5"
  expect "{RouteError.several_edges(3, 5)}"
    == "several edges join nodes 3 and 5, so give the loop by its edges"

  expect "{TreeError.no_such_edge(3)}" == "the graph has no edge 3"
  expect "{TreeError.closes_loop(3)}" == "edge 3 closes a loop in the tree"
  expect "{TreeError.not_spanning(3)}" == "the tree doesn't connect the ends of edge 3"

  expect "{LoopError.no_such_edge(3)}" == "the graph has no edge 3"
  expect "{LoopError.loose_end(3)}" == "the edges don't close up at node 3"

  expect "{CombineError.no_such_ring(3)}" == "the basis has no ring 3"

  expect "{KeepError { position: 2, reason: :no_such_edge(3) }}"
    == "loop 2 can't be kept: the graph has no edge 3"
  expect "{KeepReason.loose_end(3)}" == "the edges don't close up at node 3"
  expect "{KeepReason.empty}" == "it has no edges, or they all cancel"
  expect "{KeepReason.repeated_node(3)}" == "it passes through node 3 more than once"
  expect "{KeepReason.several_loops}" == "it's several separate loops"
  expect "{KeepReason.redundant}" == "the loops before it already compose it"

  expect "{RelevanceError.weightless_edge(3)}"
    == "edge 3 weighs nothing, which makes too many rings tie"
  expect "{RelevanceError.no_such_node(3)}" == "the graph has no node 3"
  expect "{RelevanceError.no_such_edge(3)}" == "the graph has no edge 3"
  expect "{RelevanceError.too_large}" == "the count is more than an Int can hold"
  expect "{RelevanceError.over_limit(3)}" == "the graph has more relevant rings than the limit of 3"
}
