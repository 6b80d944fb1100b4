import random
import ./basis { Basis }
import ./every_ring { has_edge, has_node }
import ./examples { unweighted }
import ./graphs { Edge }
import ./model { Sketch }

fn weights(rings: [Ring]) -> List<Int> { rings.map(ring => ring.weight) }

fn masks(rings: [Ring]) -> List<Int> { rings.map(ring => model.mask_of(ring.edges)) }

fn RelevantRings.counts_by_node(self) -> List<Int> {
  List.filled_by(@graph.node_count, node => @count_through_node(node))
}

fn RelevantRings.counts_by_edge(self) -> List<Int> {
  List.filled_by(@graph.edges.size, edge => @count_through_edge(edge))
}

fn RelevantRings.lightest_by_node(self) -> List<Int?> {
  List.filled_by(@graph.node_count, node => @lightest_through_node(node))
}

fn RelevantRings.lightest_by_edge(self) -> List<Int?> {
  List.filled_by(@graph.edges.size, edge => @lightest_through_edge(edge))
}

test "cubane's atoms are all alike, and so are its bonds" {
  relevant = RelevantRings(examples.cubane())
  expect relevant.count() == 6
  expect weights(relevant.list(6)) == List.filled(6, 4)
  expect relevant.list(5) fails :over_limit(5)
  expect relevant.essential.is_empty()
  expect relevant.counts_by_node() == List.filled(8, 3)
  expect relevant.counts_by_edge() == List.filled(12, 2)
  expect relevant.lightest_by_node().all(weight => weight == 4)
  expect relevant.lightest_by_edge().all(weight => weight == 4)
  expect Basis.minimum(examples.cubane()).rings.size == 5
}

test "a node or an edge that isn't in the graph is refused" {
  relevant = RelevantRings(examples.cubane())
  node = each(8, -1, Int.max_value(), Int.min_value())
  edge = each(12, -1, Int.max_value(), Int.min_value())
  expect relevant.count_through_node(node) fails RelevanceError.no_such_node(node)
  expect relevant.count_through_edge(edge) fails RelevanceError.no_such_edge(edge)
  expect relevant.lightest_through_node(node) fails RelevanceError.no_such_node(node)
  expect relevant.lightest_through_edge(edge) fails RelevanceError.no_such_edge(edge)
}

test "methylnorbornane has two rings of five, and its methyl group is on neither" {
  relevant = RelevantRings(examples.methylnorbornane())
  expect relevant.count() == 2
  expect relevant.list(2).map(ring => ring.nodes) == [[0, 2, 3, 1, 6], [0, 4, 5, 1, 6]]
  expect relevant.essential == relevant.list(2)
  expect relevant.counts_by_node() == [2, 2, 1, 1, 1, 1, 2, 0]
  expect relevant.counts_by_edge() == [1, 1, 1, 1, 1, 1, 2, 2, 0]
  expect relevant.lightest_by_node() == [5, 5, 5, 5, 5, 5, 5, none]
  expect relevant.lightest_by_edge() == [5, 5, 5, 5, 5, 5, 5, 5, none]
}

test "buckminsterfullerene has 12 pentagons and 20 hexagons" {
  relevant = RelevantRings(examples.buckminsterfullerene())
  expect relevant.count() == 32
  expect weights(relevant.list(32)) == List.filled(12, 5) + List.filled(20, 6)
  expect relevant.essential == relevant.list(32)[..12]
  expect relevant.counts_by_node() == List.filled(60, 3)
  expect relevant.counts_by_edge() == List.filled(90, 2)
  expect relevant.lightest_by_node().count(weight => weight == 5) == 60
  expect relevant.lightest_by_edge().count(weight => weight == 5) == 60
  expect relevant.lightest_by_edge().count(weight => weight == 6) == 30
}

test "parallel edges stay distinct, and an edge from a node to itself is a ring" {
  relevant = RelevantRings(examples.parallel_edges())
  expect relevant.count() == 4
  expect relevant.list(4).map(ring => ring.edges) == [[1, 2], [0, 1], [0, 2], [3]]
  expect relevant.essential.map(ring => ring.edges) == [[1, 2], [3]]
  expect relevant.counts_by_node() == [3, 4] and relevant.counts_by_edge() == [2, 2, 2, 1]
  expect relevant.lightest_by_edge() == [3, 2, 2, 3]
}

test "a necklace of 40 squares has a ring for each way round it" {
  relevant = RelevantRings(examples.necklace(40))
  expect relevant.count() == 1_099_511_627_816
  expect relevant.list(1_000_000) fails :over_limit(1_000_000)
  expect weights(relevant.essential) == List.filled(40, 4)
  expect relevant.counts_by_edge() == List.filled(160, 549_755_813_889)
  for node, count in relevant.counts_by_node() {
    expect count == if node % 3 == 0 { 1_099_511_627_778 } else { 549_755_813_889 }
  }
}

test "a short necklace's ways round are all listed, after its squares" {
  rings = RelevantRings(examples.necklace(7)).list(Int.max_value())
  expect weights(rings) == List.filled(7, 4) + List.filled(128, 14)
  check_answers(examples.necklace(7))
}

test "a necklace of 63 squares has too many rings to count, and its other answers stand" {
  relevant = RelevantRings(examples.necklace(63))
  expect relevant.count() fails :too_large
  expect relevant.list(Int.max_value()) fails :over_limit(Int.max_value())
  expect weights(relevant.essential) == List.filled(63, 4)
  expect relevant.lightest_by_node().all(weight => weight == 4)
  expect relevant.counts_by_edge() == List.filled(252, 4_611_686_018_427_387_905)
  for node in 0..189 {
    if node % 3 == 0 {
      expect relevant.count_through_node(node) fails :too_large
    } else {
      expect relevant.count_through_node(node) == 4_611_686_018_427_387_905
    }
  }
}

test "a small count stays exact beside ones that are far too large" {
  // Edge 1200 is a heavy way past the first square, and edge 1201 is on no ring.
  extra = [Edge { a: 0, b: 3, weight: 5 }, Edge { a: 0, b: 900 }]
  relevant = RelevantRings(Graph(901, examples.necklace(300).edges + extra))
  expect relevant.count_through_edge(1200) == 2 and relevant.count_through_edge(1201) == 0
  expect relevant.count_through_node(900) == 0
  for edge in 0..1200 { expect relevant.count_through_edge(edge) fails :too_large }
  for node in 0..900 { expect relevant.count_through_node(node) fails :too_large }
}

// Separate necklaces that have this many relevant rings between them. One of n squares has 2^n + n.
fn graph_with_rings(count: i128) -> Graph {
  var node_count = 1, edges = List<Edge>(), left = count
  for squares in reverse 3..63 {
    while left >= (1 << squares) + squares {
      for edge in examples.necklace(squares).edges {
        edges.push(Edge { a: node_count + edge.a, b: node_count + edge.b })
      }

      node_count += 3 * squares
      left -= (1 << squares) + squares
    }
  }

  Graph(node_count, edges + List.filled(Int(left), Edge { a: 0, b: 0 }))
}

test "the largest Int is a count, and one more is too large" {
  expect RelevantRings(graph_with_rings(Int.max_value())).count() == Int.max_value()
  expect RelevantRings(graph_with_rings(i128(Int.max_value()) + 1)).count() fails :too_large
}

test "a graph without loops has no relevant rings" {
  relevant = RelevantRings(each(unweighted(0, []), unweighted(3, [(0, 1), (1, 2)])))
  expect relevant.count() == 0
  expect relevant.list(0).is_empty() and relevant.essential.is_empty()
  expect relevant.list(-1) fails :over_limit(-1)
}

test "a graph that has weightless edges is refused by the first, and still has a basis" {
  triangle =
    Graph(3, [Edge { a: 0, b: 1 }, Edge { a: 1, b: 2, weight: 0 }, Edge { a: 2, b: 0, weight: 0 }])
  expect RelevantRings(triangle) fails :weightless_edge(1)
  expect Basis.minimum(triangle).rings.map(ring => ring.edges) == [[0, 1, 2]]

  // It's refused even if that edge is on no ring.
  expect RelevantRings(Graph(2, [Edge { a: 0, b: 1, weight: 0 }])) fails :weightless_edge(0)
}

// Compares every answer with what trying every ring gives.
fn check_answers(graph: Graph) {
  relevant = RelevantRings(graph)
  expected = every_ring.relevant_rings(graph)
  expect relevant.count() == expected.size
  expect relevant.list(expected.size - 1) fails :over_limit(_)
  listed = relevant.list(expected.size)
  expect masks(listed) == expected
  expect masks(relevant.essential) == every_ring.essential_rings(graph)
  for ring in listed + relevant.essential { model.check_ring(graph, ring) }

  rings = every_ring.all_rings(graph).sorted_by(mask => model.weight_of(graph, mask))
  for node in 0..graph.node_count {
    expect relevant.count_through_node(node) == expected.count(mask => has_node(graph, mask, node))
    first = rings.first_where(mask => has_node(graph, mask, node))
    expect relevant.lightest_through_node(node) == first.map(mask => model.weight_of(graph, mask))
  }

  for edge in 0..graph.edges.size {
    expect relevant.count_through_edge(edge) == expected.count(mask => has_edge(mask, edge))
    first = rings.first_where(mask => has_edge(mask, edge))
    expect relevant.lightest_through_edge(edge) == first.map(mask => model.weight_of(graph, mask))
  }
}

test "a small graph's answers are those that trying every ring gives" (sketch: Sketch) {
  check_answers(every_ring.graph_of(sketch))
}

test "a sparse graph's answers are those that trying every ring gives" (seed: u64) {
  check_answers(every_ring.sparse_graph(seed))
}

test "a dense graph's answers are those that trying every ring gives" (seed: u64) {
  check_answers(every_ring.dense_graph(seed))
}

test "scaling the weights as far as they can go changes no count" (seed: u64) {
  graph = every_ring.sparse_graph(seed)
  scale = Int.max_value() / graph.total_weight
  edges = graph.edges.map(edge => Edge { ..edge, weight: edge.weight * scale })
  (scaled, plain) = (RelevantRings(Graph(graph.node_count, edges)), RelevantRings(graph))
  expect scaled.count() == plain.count() and scaled.counts_by_edge() == plain.counts_by_edge()
}

test "relevant rings are in some lightest basis, and essential ones are in all" (sketch: Sketch) {
  // On four nodes, even a few edges have several bases.
  edges = every_ring.graph_of(sketch[..min(sketch.size, 7)]).edges
  graph = Graph(4, edges.map(edge => Edge { ..edge, a: edge.a % 4, b: edge.b % 4 }))
  bases = every_ring.lightest_bases(graph)
  rings = every_ring.all_rings(graph).sorted()
  relevant = RelevantRings(graph)
  expect masks(relevant.list(rings.size)).sorted()
    == rings.filter(mask => bases.any(basis => basis.has(mask)))
  expect masks(relevant.essential).sorted()
    == rings.filter(mask => bases.all(basis => basis.has(mask)))
}

// The numbers below a count, in any order.
fn shuffled(count: Size, edit rng: random.Rng) -> List<Int> {
  var numbers: List<Int> = List.filled_by(count, number => number)
  rng.shuffle(edit numbers)
  numbers
}

test "renumbering a graph and swapping its edges' ends changes no answer" (seed: u64) {
  graph = each(every_ring.sparse_graph(seed), examples.cubane(), examples.necklace(3))
  var rng = random.new(seed)
  new_node = shuffled(graph.node_count, edit rng)
  old_edge = shuffled(graph.edges.size, edit rng)
  before = RelevantRings(graph)
  after = RelevantRings(Graph(graph.node_count, old_edge.map(number => {
    edge = graph.edges[number]
    (a, b) = if rng.below(2) == 0 { (edge.a, edge.b) } else { (edge.b, edge.a) }
    Edge { a: new_node[a], b: new_node[b], weight: edge.weight }
  })))

  expect after.count() == before.count()
  for node, renumbered in new_node {
    expect after.count_through_node(renumbered) == before.count_through_node(node)
    expect after.lightest_through_node(renumbered) == before.lightest_through_node(node)
  }

  for renumbered, edge in old_edge {
    expect after.count_through_edge(renumbered) == before.count_through_edge(edge)
    expect after.lightest_through_edge(renumbered) == before.lightest_through_edge(edge)
  }

  expect old_masks(after.list(after.count()), old_edge)
    == masks(before.list(before.count())).sorted()
  expect old_masks(after.essential, old_edge) == masks(before.essential).sorted()
}

fn old_masks(rings: [Ring], old_edge: [Int]) -> List<Int> {
  rings.map(ring => model.mask_of(ring.edges.map(edge => old_edge[edge]))).sorted()
}
