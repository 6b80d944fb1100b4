import ./core/model { Sketch }

test "loops combine by keeping the edges that appear an odd number of times" {
  expect combine([]).is_empty()
  expect combine([[4, 0, 1], [2, 3, 4]]) == [0, 1, 2, 3]
  expect combine([[0, 1], [0, 2], [0, 3]]) == [0, 1, 2, 3]
  expect combine([[0, 1], [1, 0]]).is_empty()
}

fn unweighted(node_count: Int, ends: [(Int, Int)]) -> Graph {
  Graph(node_count, ends.map(((a, b)) => Edge { a, b }))
}

test "a graph without loops has no rings" {
  graph = each(unweighted(0, []), unweighted(3, []), unweighted(4, [(0, 1), (1, 2), (1, 3)]))
  expect Basis.quick(graph).rings.is_empty()
}

test "the quick basis composes every loop, with no ring to spare" (sketch: Sketch) {
  graph = model.graph_of(sketch)
  model.check_basis(graph, Basis.quick(graph).rings)
}

test "every spanning tree gives a basis, and all else is refused" (sketch: Sketch) {
  graph = model.graph_of(sketch[..min(sketch.size, 7)])
  loops = model.all_loops(graph)
  has_loop = List.filled_by(1 << graph.edges.size, mask => loops.any(l => l != 0 and l & mask == l))
  for mask in 0..has_loop.size {
    tree = model.edges_of(mask)
    others = model.edges_of(has_loop.size - 1 - mask)
    if has_loop[mask] {
      expect Basis.of_tree(graph, tree) fails :closes_loop(_)
    } else if others.any(edge => not has_loop[mask | (1 << edge)]) {
      expect Basis.of_tree(graph, tree) fails :not_spanning(_)
    } else {
      rings = Basis.of_tree(graph, tree).rings
      model.check_basis(graph, rings)
      expect rings.map(ring => model.mask_of(ring.edges) & ~mask) == others.map(edge => 1 << edge)
    }
  }
}

test "a basis may weigh more than an Int can hold" {
  heavy = Edge { a: 0, b: 1, weight: Int.max_value() - 2 }
  basis = Basis.of_tree(Graph(2, [heavy, Edge { a: 0, b: 1 }, Edge { a: 0, b: 1 }]), [0])
  expect basis.weight() == 2 * i128(Int.max_value() - 1)
}

test "parallel edges are kept distinct" {
  basis = Basis.of_tree(unweighted(2, [(0, 1), (0, 1), (1, 0)]), [0])
  expect basis.rings.map(ring => ring.edges) == [[0, 1], [0, 2]]
  expect basis.express([1, 0]) == [0]
  expect basis.express([2, 0]) == [1]
  expect basis.express([1, 2]) == [0, 1]
  expect basis.combine([0, 1]) == [1, 2]
}

test "a spur that's walked out and back isn't part of a loop" {
  basis = Basis.quick(unweighted(4, [(0, 1), (1, 2), (2, 0), (2, 3)]))
  expect basis.express([0, 1, 3, 3, 2]) == [0]
  expect basis.express([3, 3]).is_empty() and basis.express([]).is_empty()
}

test "what isn't a loop is refused with the reason" {
  basis = Basis.quick(unweighted(4, [(0, 1), (1, 2), (2, 0), (2, 3)]))
  expect basis.express([0, 1, 2, 3]) fails :loose_end(2)
  expect basis.express([0, 1, 2, 4, 4]) fails :no_such_edge(4)
  expect basis.express([-1]) fails :no_such_edge(-1)
}

test "the rings for a loop give exactly its edges, and only loops have any" (sketch: Sketch) {
  graph = model.graph_of(sketch)
  basis = Basis.quick(graph)
  loops = Set.of(model.all_loops(graph))
  for mask in 0..1 << graph.edges.size {
    edges = model.edges_of(mask)
    if loops.has(mask) {
      numbers = basis.express(edges.reversed())
      expect numbers == Set.of(numbers).keys().sorted()
      expect model.mask_of(numbers.flat_map(number => basis.rings[number].edges)) == mask
      expect basis.combine(numbers) == edges
    } else {
      expect basis.express(edges) fails :loose_end(_)
    }
  }
}
