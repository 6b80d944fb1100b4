import ./examples { unweighted }

test "only a closed walk that repeats no node or edge passes for a ring" {
  // Two triangles that share node 0.
  graph = unweighted(5, [(0, 1), (1, 2), (2, 0), (0, 3), (3, 4), (4, 0)])
  expect is_ring(graph, 0, [0, 1, 2]) and is_ring(graph, 4, [4, 3, 5])
  expect not is_ring(graph, 0, [])
  expect not is_ring(graph, 0, [0, 1])
  expect not is_ring(graph, 0, [0, 0])
  expect not is_ring(graph, 0, [0, 2, 1])
  expect not is_ring(graph, 0, [0, 1, 2, 3, 4, 5])
}
