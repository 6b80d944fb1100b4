import ./graphs { Edge }

// A square with one diagonal, and a second piece with parallel edges and a loop at one node.
fn sample() -> Graph {
  ends = [(0, 1), (1, 2), (2, 3), (3, 0), (1, 3), (4, 5), (5, 4), (5, 5)]
  Graph(6, ends.map(((a, b)) => Edge { a, b, weight: 10 }))
}

test "each edge outside the trees closes a ring" {
  graph = sample()
  forest = Forest.breadth_first(graph)
  rings = forest.chords.map(chord => forest.ring_closed_by(graph, chord))
  expect forest.chords == [2, 4, 6, 7]
  expect rings.map(ring => ring.edges) == [[0, 1, 2, 3], [0, 4, 3], [5, 6], [7]]
  expect rings.map(ring => ring.nodes) == [[0, 1, 2, 3], [0, 1, 3], [4, 5], [5]]
  expect rings.map(ring => ring.weight) == [40, 30, 20, 10]
}

test "a ring starts at its lowest node, wherever the tree's paths meet" {
  graph = sample()
  forest = Forest.of(graph, [3, 2, 4, 6])
  expect forest.chords == [0, 1, 5, 7]
  ring = forest.ring_closed_by(graph, 1)
  expect ring.nodes == [1, 2, 3] and ring.edges == [1, 2, 4]
}

test "an edge that's listed twice is in the tree once" {
  expect Forest.of(sample(), [0, 1, 0, 2, 5]).chords == [3, 4, 6, 7]
}

test "a tree has to span each piece, with no loop" {
  graph = sample()
  expect Forest.of(graph, [0, 8]) fails :no_such_edge(8)
  expect Forest.of(graph, [-1]) fails :no_such_edge(-1)
  expect Forest.of(graph, [0, 3, 4, 5]) fails :closes_loop(4)
  expect Forest.of(graph, [0, 1, 2, 5, 6]) fails :closes_loop(6)
  expect Forest.of(graph, [0, 1, 2, 7]) fails :closes_loop(7)
  expect Forest.of(graph, [0, 1, 2]) fails :not_spanning(5)
  expect Forest.of(graph, [0, 2, 5]) fails :not_spanning(1)
}
