import ./core/model { Sketch }

test "loops combine by keeping the edges that appear an odd number of times" {
  expect combine([]).is_empty()
  expect combine([[4, 0, 1], [2, 3, 4]]) == [0, 1, 2, 3]
  expect combine([[0, 1], [0, 2], [0, 3]]) == [0, 1, 2, 3]
  expect combine([[0, 1], [1, 0]]).is_empty()
}

fn unweighted(node_count: Int, ends: [(Int, Int)]) -> Graph {
  Graph(node_count, ends.map(((a, b)) => Edge { a, b }))
}

test "a graph without loops has no rings" {
  graph = each(unweighted(0, []), unweighted(3, []), unweighted(4, [(0, 1), (1, 2), (1, 3)]))
  expect Basis.quick(graph).rings.is_empty()
}

test "the quick basis composes every loop, with no ring to spare" (sketch: Sketch) {
  graph = model.graph_of(sketch)
  model.check_basis(graph, Basis.quick(graph).rings)
}

test "every spanning tree gives a basis, and all else is refused" (sketch: Sketch) {
  graph = model.graph_of(sketch[..min(sketch.size, 7)])
  loops = model.all_loops(graph)
  has_loop = List.filled_by(1 << graph.edges.size, mask => loops.any(l => l != 0 and l & mask == l))
  for mask in 0..has_loop.size {
    tree = model.edges_of(mask)
    others = model.edges_of(has_loop.size - 1 - mask)
    if has_loop[mask] {
      expect Basis.of_tree(graph, tree) fails :closes_loop(_)
    } else if others.any(edge => not has_loop[mask | (1 << edge)]) {
      expect Basis.of_tree(graph, tree) fails :not_spanning(_)
    } else {
      rings = Basis.of_tree(graph, tree).rings
      model.check_basis(graph, rings)
      expect rings.map(ring => model.mask_of(ring.edges) & ~mask) == others.map(edge => 1 << edge)
    }
  }
}

test "a basis may weigh more than an Int can hold" {
  heavy = Edge { a: 0, b: 1, weight: Int.max_value() - 2 }
  basis = Basis.of_tree(Graph(2, [heavy, Edge { a: 0, b: 1 }, Edge { a: 0, b: 1 }]), [0])
  expect basis.weight() == 2 * i128(Int.max_value() - 1)
}
