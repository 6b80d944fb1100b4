test "the ring count is edges minus nodes plus pieces" {
  expect Graph(0, []).ring_count() == 0

  // A triangle, a pair of parallel edges, a node with a loop to itself and a node on its own.
  ends = [(0, 1), (1, 2), (2, 0), (3, 4), (4, 3), (5, 5)]
  graph = Graph(7, ends.map(((a, b)) => Edge { a, b }))
  expect graph.piece_count == 4
  expect graph.ring_count() == 3
}

test "an edge has to join nodes of the graph" {
  edge = Edge { a: 0, b: 1 }
  outside = each(-1, 2, Int.min_value(), Int.max_value())
  expect Graph(2, [edge, Edge { a: outside, b: 0 }]) fails :no_such_node(1)
  expect Graph(2, [Edge { a: 0, b: outside }, edge]) fails :no_such_node(0)
}

test "weights can't be negative, and their total has to fit" {
  heaviest = Edge { a: 0, b: 1, weight: Int.max_value() }
  expect Graph(2, [Edge { a: 0, b: 1, weight: -1 }]) fails :negative_weight(0)
  expect Graph(2, [heaviest, Edge { a: 0, b: 1 }]) fails :too_heavy
  expect Graph(2, [heaviest, Edge { a: 0, b: 1, weight: 0 }]).ring_count() == 1
}

test "an impossible number of nodes is refused" {
  expect Graph(each(-1, (1 << 30) + 1, Int.max_value()), []) fails :bad_size
}

// A triangle, with parallel edges to node 3, which has an edge to itself.
fn triangle_with_tail() -> Graph {
  Graph(4, [(0, 1), (2, 1), (2, 0), (2, 3), (3, 2), (3, 3)].map(((a, b)) => Edge { a, b }))
}

test "a route's edges are found whether or not it repeats its first node" {
  graph = triangle_with_tail()
  expect graph.edges_around([1, 0, 2]) == [0, 2, 1]
  expect graph.edges_around([1, 0, 2, 1]) == [0, 2, 1]
  expect graph.edges_around([0, 1]) == [0, 0]
  expect graph.edges_around([3]) == [5] and graph.edges_around([3, 3]) == [5]
  expect graph.edges_around([]).is_empty()
}

test "a route needs exactly one edge for each step" {
  graph = triangle_with_tail()
  expect graph.edges_around([0, 4]) fails :no_such_node(4)
  expect graph.edges_around([-1]) fails :no_such_node(-1)
  expect graph.edges_around([0, 1, 3]) fails :no_edge(1, 3)
  expect graph.edges_around([0]) fails :no_edge(0, 0)
  expect graph.edges_around([2, 3]) fails :several_edges(2, 3)
}
