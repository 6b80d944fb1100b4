// Dense graphs whose rings are short and already known. Each request has ten seconds.

import rings { Basis, Edge, Graph, KeepError, RelevantRings }
import ../bench/shapes
import ./plain/triangles

fn ensure(is_true: Bool, rule: Str) {
  if not is_true { panic("it should be that {rule}") }
}

fn ensure_in_time(name: Str, start: MonotonicTime) {
  time = Clock.monotonic() - start
  Log.line("{name} took {time}")
  ensure(time < 10s, "a request takes under ten seconds")
}

// `sizes` has each size of ring, and how many there are of it.
fn check_minimum(name: Str, graph: Graph, weight: Int, sizes: [(Int, Int)]) {
  start = Clock.monotonic()
  basis = Basis.minimum(graph)
  ensure_in_time("the lightest basis of {name}", start)

  var found = Map<Int, Int>()
  for ring in basis.rings { found.increment(ring.edges.size) }
  ensure(found == Map.of_pairs(sizes), "the rings have the right sizes")
  ensure(basis.weight() == weight, "the basis has the right weight")
}

fn check_keeping(name: Str, graph: Graph, loops: [List<Int>], weight: Int) {
  start = Clock.monotonic()
  basis = Basis.keeping(graph, loops)
  ensure_in_time("keeping {name}", start)

  first = basis.rings[..loops.size].map(ring => ring.edges.sorted())
  ensure(first == loops.map(edges => edges.sorted()), "the kept loops come first")
  ensure(basis.rings.size == graph.ring_count(), "no ring is missing")
  ensure(basis.weight() == weight, "the basis has the right weight")

  numbers = List.filled_by(20, at => at * (basis.rings.size / 20))
  ensure(basis.express(basis.combine(numbers)) == numbers, "a loop is expressed by those numbers")
}

fn check_triangles() {
  graph = shapes.build(:complete, 200)
  loops = triangles.drawn(graph, 17_700)
  ensure(loops[0] == [18_792, 18_807, 3726], "the triangles are drawn in the usual way")
  check_keeping("17,700 triangles", graph, loops, 59_103)

  _ = Basis.keeping(graph, loops[..17_000] + [loops[5]] + loops[17_000..]) catch e {
    ensure(e == KeepError { position: 17_000, reason: :redundant }, "the repeat is at fault")
    return
  }

  panic("a triangle can't be kept twice")
}

fn check_last_first() {
  graph = shapes.build(:dense_random, 72_000)
  loops = Basis.minimum(graph).rings.map(ring => ring.edges).reversed()
  ensure(loops.size == 69_001, "there's a loop for each ring")
  check_keeping("a lightest basis, last first,", graph, loops, 256_813)
}

fn check_stations_and_targets() {
  graph = shapes.build(:two_groups, 200)
  start = Clock.monotonic()
  relevant = RelevantRings(graph)
  ensure_in_time("counting the rings of 200 stations and targets", start)

  ensure(relevant.count() == 396_010_000, "each two stations and two targets make a ring")
  ensure(relevant.essential.is_empty(), "no ring is essential")
  for node in 0..400 {
    ensure(relevant.count_through_node(node) == 3_960_100, "a node is on its share")
    ensure(relevant.lightest_through_node(node) == 4, "a node's lightest ring has four edges")
  }

  for edge in 0..40_000 {
    ensure(relevant.count_through_edge(edge) == 39_601, "an edge is on its share")
    ensure(relevant.lightest_through_edge(edge) == 4, "an edge's lightest ring has four edges")
  }

  fewer = RelevantRings(Graph(400, graph.edges[..39_999]))
  ensure(fewer.count() == 395_970_399, "the last edge takes its rings with it")
}

fn check_random_relevant() {
  graph = shapes.drawn(2000, 36_000)
  start = Clock.monotonic()
  relevant = RelevantRings(graph)
  ensure_in_time("counting the rings of a random graph", start)
  ensure(relevant.count() == 210_343 and relevant.essential.size == 7522, "the counts are right")
}

fn main() {
  check_minimum("traverses", shapes.build(:traverses, 150), 99_234, [(9, 11_026)])
  long_traverses = shapes.with_legs(shapes.build(:complete, 60), 50)
  check_minimum("long traverses", long_traverses, 256_650, [(150, 1711)])
  check_minimum("three groups", shapes.build(:three_groups, 200), 358_203, [(3, 119_401)])

  random = shapes.build(:dense_random, 36_000)
  ensure(random.edges[..2] == [Edge { a: 271, b: 1794 }, Edge { a: 2886, b: 637 }], "it's drawn")
  sizes = [(1, 16), (2, 130), (3, 2270), (4, 29_753), (5, 832)]
  check_minimum("a random graph", random, 130_258, sizes)

  check_triangles()
  check_last_first()
  check_stations_and_targets()
  check_random_relevant()
}
