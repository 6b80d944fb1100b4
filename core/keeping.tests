import ./basis { Basis }
import ./examples { cubane, unweighted }
import ./graphs { Edge }

// A square with a diagonal, whose edges have these weights.
fn square(weights: [Int] = [3, 4, 6, 4, 5]) -> Graph {
  ends = [(0, 1), (1, 2), (2, 3), (3, 0), (0, 2)]
  Graph(4, List.filled_by(5, at => Edge { a: ends[at].0, b: ends[at].1, weight: weights[at] }))
}

fn nodes(basis: Basis) -> List<List<Int>> { basis.rings.map(ring => ring.nodes) }
fn edges(basis: Basis) -> List<List<Int>> { basis.rings.map(ring => ring.edges) }
fn weights(basis: Basis) -> List<Int> { basis.rings.map(ring => ring.weight) }

test "keeping the outside of a square adds its lighter triangle" {
  basis = Basis.keeping(square(), [[2, 0, 3, 1]])
  expect nodes(basis) == [[0, 1, 2, 3], [0, 1, 2]]
  expect edges(basis) == [[0, 1, 2, 3], [0, 1, 4]]
  expect weights(basis) == [17, 12] and basis.weight() == 29
  expect basis.systems().map(system => system.rings) == [[0, 1]]
  expect basis.express([2, 3, 4]) == [0, 1] and basis.combine([0, 1]) == [2, 3, 4]
}

test "kept loops stay in their order, and may leave nothing to add" {
  basis = Basis.keeping(square(), [[2, 3, 4], [4, 1, 0]])
  expect nodes(basis) == [[0, 3, 2], [0, 1, 2]] and weights(basis) == [15, 12]
  expect Basis.keeping(square(), []).rings == basis.rings.reversed()
}

test "a refusal names the first loop that can't be kept" {
  graph = square()
  expect Basis.keeping(graph, [[0, 1, 5]]) fails KeepError { position: 0, reason: :no_such_edge(5) }
  expect Basis.keeping(graph, [[0, 1, 4], [2, 3], [-1]]) fails KeepError {
    position: 1,
    reason: :loose_end(0),
  }

  expect Basis.keeping(graph, [[0, 1, 4], []]) fails KeepError { position: 1, reason: :empty }
  expect Basis.keeping(graph, [[0, 1, 4], [4, 0, 1], [-1]]) fails KeepError {
    position: 1,
    reason: :redundant,
  }

  expect Basis.keeping(graph, [[0, 1, 4], [2, 3, 4], [0, 1, 2, 3]]) fails KeepError {
    position: 2,
    reason: :redundant,
  }
}

test "a loop that can be expressed can't be kept unless it's one ring" {
  graph = unweighted(3, [(0, 1), (1, 0), (1, 1), (2, 2)])
  expect Basis.minimum(graph).express([0, 1, 2, 3]).size == 3
  expect Basis.keeping(graph, [[0, 1, 2]]) fails KeepError {
    position: 0,
    reason: :repeated_node(1),
  }

  expect Basis.keeping(graph, [[2], [0, 1, 3]]) fails KeepError {
    position: 1,
    reason: :several_loops,
  }
}

test "an added ring may weigh nothing" {
  basis = Basis.keeping(square([0, 0, 6, 4, 0]), [[0, 1, 2, 3]])
  expect edges(basis) == [[0, 1, 2, 3], [0, 1, 4]] and weights(basis) == [10, 0]
}

test "a kept loop's parallel edges are its own" {
  graph = Graph(2, [
    Edge { a: 0, b: 1, weight: 5 },
    Edge { a: 0, b: 1, weight: 1 },
    Edge { a: 0, b: 1, weight: 2 },
    Edge { a: 1, b: 1, weight: 4 },
  ])

  basis = Basis.keeping(graph, [[2, 0]])
  expect edges(basis) == [[0, 2], [1, 2], [3]] and weights(basis) == [7, 3, 4]
  expect basis.systems().map(system => system.rings) == [[0, 1], [2]]
}

test "four faces complete a loop round half of cubane" {
  basis = Basis.keeping(cubane(), [[0, 1, 10, 6, 7, 8]])
  expect basis.rings[0].nodes == [0, 1, 2, 6, 7, 4]
  expect weights(basis) == [6, 4, 4, 4, 4] and basis.weight() == 22
}

test "weights may add up to the largest Int, and an edge that cancels adds nothing" {
  most = Int.max_value()
  graph = Graph(2, [most - 2, 1, 1].map(weight => Edge { a: 0, b: 1, weight }))
  expect weights(Basis.keeping(graph, [[0, 0, 1, 0]])) == [most - 1, 2]
}
