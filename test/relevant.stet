// Asks every question about relevant rings of large graphs, whose answers are known or have to
// agree with each other.

import random
import rings { Basis, Edge, Graph, RelevantRings, Ring }
import ../bench/shapes { Shape }

fn ensure(is_true: Bool, rule: Str) {
  if not is_true { panic("it should be that {rule}") }
}

// Each count is what the list gives, and each lightest ring is the first in the list to pass there.
fn check_against_list(graph: Graph, relevant: RelevantRings, listed: [Ring]) {
  var at_node = List.filled(graph.node_count, List<Int>())
  var at_edge = List.filled(graph.edges.size, List<Int>())
  for ring in listed {
    for node in ring.nodes { at_node[node].push(ring.weight) }
    for edge in ring.edges { at_edge[edge].push(ring.weight) }
  }

  ensure(relevant.count() == listed.size, "the total is the list's")
  for node, weights in at_node {
    ensure(relevant.count_through_node(node) == weights.size, "a node's count is the list's")
    ensure(relevant.lightest_through_node(node) == weights.first(), "a node's weight is the list's")
  }

  for edge, weights in at_edge {
    ensure(relevant.count_through_edge(edge) == weights.size, "an edge's count is the list's")
    ensure(
      relevant.lightest_through_edge(edge) == weights.first(),
      "an edge's weight is the list's",
    )
  }
}

fn check_known(shape: Shape, n: Int, relevant_count: Int, essential_count: Int) {
  graph = shapes.build(shape, n)
  relevant = RelevantRings(graph)
  check_against_list(graph, relevant, relevant.list(relevant_count))
  ensure(relevant.count() == relevant_count, "{shape.name} has {relevant_count} relevant rings")
  ensure(relevant.essential.size == essential_count, "{shape.name} has {essential_count} essential")
}

fn check_grid() {
  start = Clock.monotonic()
  graph = shapes.build(:grid, 200)
  relevant = RelevantRings(graph)
  listed = relevant.list(39_601)
  check_against_list(graph, relevant, listed)
  ensure(Clock.monotonic() - start < 10s, "the grid takes under ten seconds")
  ensure(
    listed.size == 39_601 and listed.all(ring => ring.weight == 4),
    "the rings are the squares",
  )
  ensure(relevant.essential == listed, "each square is essential")
  ensure(relevant.count_through_node(201) == 4, "an inner node is on four")
  ensure(relevant.count_through_node(0) == 1, "a corner is on one")
}

fn check_necklace() {
  start = Clock.monotonic()
  relevant = RelevantRings(shapes.build(:necklace, 40))
  ensure(relevant.count() == 1_099_511_627_816, "each way round the necklace is relevant")
  for node in 0..120 { _ = relevant.count_through_node(node) }
  for edge in 0..160 { _ = relevant.count_through_edge(edge) }
  listed = relevant.list(1_000_000) catch :over_limit(_) { [] }
  ensure(listed.is_empty() and relevant.essential.size == 40, "only the squares are listed")
  ensure(Clock.monotonic() - start < 1s, "the necklace takes under a second")
}

fn check_parallel_edges(count: Int) {
  relevant = RelevantRings(Graph(2, List.filled(count, Edge { a: 0, b: 1 })))
  ensure(relevant.count() == count * (count - 1) / 2, "any two parallel edges are a ring")
  ensure(relevant.count_through_edge(0) == count - 1, "each is paired with every other")
  ensure(relevant.essential.is_empty(), "no pair is essential")
}

// The rings as sets of edges, under the numbers that `old_edge` gives them.
fn edge_sets(rings: [Ring], old_edge: [Int]) -> Set<List<Int>> {
  Set.of(rings.map(ring => ring.edges.map(edge => old_edge[edge]).sorted()))
}

// Gives a shape weights from 1 to `heaviest`, and numbers it in several ways. Each leads the search
// to a different basis and different roots.
fn check_orders(shape: Shape, n: Int, heaviest: Int) {
  var rng = random.new(1)
  plain = shapes.build(shape, n)
  edges = plain.edges.map(edge => Edge { ..edge, weight: 1 + rng.below(heaviest) })
  var new_node = List.filled_by(plain.node_count, node => Int(node))
  var old_edge = List.filled_by(edges.size, edge => Int(edge))
  first = RelevantRings(Graph(plain.node_count, edges))
  all = edge_sets(first.list(first.count()), old_edge)
  essential = edge_sets(first.essential, old_edge)
  ensure(all.size == first.count(), "no ring is listed twice")

  for _ in 0..3 {
    rng.shuffle(edit new_node)
    rng.shuffle(edit old_edge)
    graph = Graph(plain.node_count, old_edge.map(number => {
      Edge { ..edges[number], a: new_node[edges[number].b], b: new_node[edges[number].a] }
    }))

    relevant = RelevantRings(graph)
    listed = relevant.list(all.size)
    check_against_list(graph, relevant, listed)
    ensure(edge_sets(listed, old_edge) == all, "{shape.name} keeps its relevant rings")
    ensure(edge_sets(relevant.essential, old_edge) == essential, "{shape.name} keeps its essential")

    basis = edge_sets(Basis.minimum(graph).rings, old_edge)
    ensure(all.has_all(basis) and basis.has_all(essential), "a basis lies between the two lists")
  }
}

fn main() {
  check_grid()
  check_necklace()
  check_parallel_edges(100_000)

  check_known(:ladder, 50_000, 49_999, 49_999)
  check_known(:circle, 200_000, 1, 1)
  check_known(:wheel, 30_000, 30_000, 30_000)
  check_known(:complete, 80, 80 * 79 * 78 / 6, 0)
  check_known(:necklace, 15, 15 + (1 << 15), 15)
  check_known(:tube, 1000, 1000 + 4 * 999, 0)

  // The faces, and the rings that go straight round the torus in each direction.
  check_known(:torus, 40, 40 * 40 + 2 * 40, 0)

  for (shape, n) in [
    (Shape.grid, 25),
    (:torus, 15),
    (:tube, 100),
    (:wheel, 300),
    (:complete, 30),
    (:random, 500),
  ] {
    for heaviest in [1, 2, 10, 1_000_000_000] { check_orders(shape, n, heaviest) }
  }
}
