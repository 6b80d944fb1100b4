test "the ring count is edges minus nodes plus pieces" {
  expect Graph(0, []).ring_count() == 0

  // A triangle, a pair of parallel edges, a node with a loop to itself and a node on its own.
  ends = [(0, 1), (1, 2), (2, 0), (3, 4), (4, 3), (5, 5)]
  graph = Graph(7, ends.map(((a, b)) => Edge { a, b }))
  expect graph.piece_count == 4
  expect graph.ring_count() == 3
}

test "an edge has to join nodes of the graph" {
  edge = Edge { a: 0, b: 1 }
  outside = each(-1, 2, Int.min_value(), Int.max_value())
  expect Graph(2, [edge, Edge { a: outside, b: 0 }]) fails :no_such_node(1)
  expect Graph(2, [Edge { a: 0, b: outside }, edge]) fails :no_such_node(0)
}

test "weights can't be negative, and their total has to fit" {
  heaviest = Edge { a: 0, b: 1, weight: Int.max_value() }
  expect Graph(2, [Edge { a: 0, b: 1, weight: -1 }]) fails :negative_weight(0)
  expect Graph(2, [heaviest, Edge { a: 0, b: 1 }]) fails :too_heavy
  expect Graph(2, [heaviest, Edge { a: 0, b: 1, weight: 0 }]).ring_count() == 1
}

test "an impossible number of nodes is refused" {
  expect Graph(each(-1, (1 << 30) + 1, Int.max_value()), []) fails :bad_size
}
