// Checks that a call isn't far slower on one input than on a similar one. The machine's speed
// cancels out, and the margin is wide, since these look for work that grows with the square of the
// input.

import random
import rings { Basis, Edge, Graph, RelevantRings }
import ../bench/kept { Kept }
import ../bench/shapes { Shape }

fn time_of(work: fn()) -> Duration {
  start = Clock.monotonic()
  work()
  Clock.monotonic() - start
}

// Returns false, and says why, if the work took too long beside the usual time.
fn is_in_time(name: Str, time: Duration, usual: Duration, factor: Int = 50) -> Bool {
  is_fast = time <= 1s + usual * factor
  if not is_fast { Log.line("{name} took {time}, where {usual} is usual") }
  is_fast
}

// Node 0 is a base station, and each triangle is a traverse that starts and ends there.
fn check_route_through_hub() -> Bool {
  count = 50_000
  route = List.filled_by(3 * count, at => if at % 3 == 0 { 0 } else { Int(at) })
  edges = List.filled_by(route.size, at => Edge { a: route[at], b: route[(at + 1) % route.size] })
  graph = Graph(route.size, edges)
  usual = time_of(() => {
    _ = Graph(route.size, edges) catch e { panic("{e}") }
  })

  time = time_of(() => {
    found = graph.edges_around(route) catch e { panic("{e}") }
    if found != List.filled_by(route.size, at => Int(at)) { panic("the route has the wrong edges") }
  })

  is_in_time("a route through a hub", time, usual)
}

// Whatever the graph's shape, following its rings in both directions is no harder than finding
// them.
fn check_routes(shape: Shape, n: Int) -> Bool {
  graph = shapes.build(shape, n)
  start = Clock.monotonic()
  basis = Basis.minimum(graph)
  usual = Clock.monotonic() - start
  time = time_of(() => {
    for ring in basis.rings {
      there = graph.edges_around(ring.nodes) catch e { panic("{e}") }
      back = graph.edges_around(ring.nodes.reversed()) catch e { panic("{e}") }
      if there != ring.edges or back.sorted() != there.sorted() { panic("a route is wrong") }
    }
  })

  is_in_time("following the rings of {shape.name}", time, usual)
}

fn time_to_search(graph: Graph) -> Duration {
  time_of(() => { _ = Basis.minimum(graph) })
}

fn check_heavy_grid() -> Bool {
  usual = time_to_search(shapes.build(:grid, 150))
  is_in_time(
    "a grid with heavy edges",
    time_to_search(shapes.build(:sparse_heavy_grid, 150)),
    usual,
  )
}

// Gives about one edge in twenty a weight from `lightest` to `heaviest`, and the rest `common`.
fn with_outliers(graph: Graph, common: Int, lightest: Int, heaviest: Int) -> Graph {
  var rng = random.new(1)
  Graph(graph.node_count, graph.edges.map(edge => Edge {
    ..edge,
    weight: if rng.below(20) == 0 { lightest + rng.below(heaviest - lightest + 1) } else { common },
  }))
}

// Heavy edges that are scattered among light ones cost little, however heavy they are, and even if
// the light ones weigh nothing.
fn check_weights(shape: Shape, n: Int) -> Bool {
  plain = shapes.build(shape, n)
  usual = time_to_search(plain)
  var passes = List<Bool>()
  for (common, lightest, heaviest) in [
    (1, 1000, 1000),
    (7, 1_000_000, 2_000_000),
    (1, 1, 1_000_000_000_000),
    (0, 0, 0),
    (0, 1, 1000),
  ] {
    time = time_to_search(with_outliers(plain, common, lightest, heaviest))
    name = "{shape.name} with weights of {common}, and a few from {lightest} to {heaviest}"
    passes.push(is_in_time(name, time, usual))
  }

  not passes.has(false)
}

// Asking about every node and edge costs about as much as finding one lightest basis.
fn check_relevant(shape: Shape, n: Int) -> Bool {
  graph = shapes.build(shape, n)
  time = time_of(() => ask_everything(graph) catch e { panic("{e}") })
  is_in_time("asking about the relevant rings of {shape.name}", time, time_to_search(graph))
}

fn ask_everything(graph: Graph) {
  relevant = RelevantRings(graph)
  for node in 0..graph.node_count {
    _ = relevant.count_through_node(node) catch :too_large { continue }
  }

  for edge in 0..graph.edges.size { _ = relevant.lightest_through_edge(edge) }
}

// Keeping loops costs about as much as finding the lightest basis, however long they are.
fn check_keeping(name: Str, graph: Graph, choice: Kept) -> Bool {
  loops = kept.build(choice, graph)
  time = time_of(() => {
    _ = Basis.keeping(graph, loops) catch e { panic("{e}") }
  })

  is_in_time("keeping {choice.name} in {name}", time, time_to_search(graph), factor: 10)
}

// A wheel whose longest ring is its lightest, and so is the first to be added.
fn weightless_rim(hub: Int) -> Graph {
  wheel = shapes.build(:wheel, hub)
  Graph(wheel.node_count, wheel.edges.map(edge => Edge { ..edge, weight: Int(edge.b == hub) }))
}

fn main() -> u8 {
  var passes: List<Bool> = [check_route_through_hub(), check_heavy_grid()]
  for (shape, n) in [
    (Shape.grid, 200),
    (:ladder, 30_000),
    (:circle, 100_000),
    (:wheel, 60_000),
    (:complete, 150),
  ] {
    passes.push(check_routes(shape, n))
  }

  for (shape, n) in [(Shape.grid, 120), (:torus, 80), (:ladder, 10_000), (:wheel, 10_000)] {
    passes.push(check_weights(shape, n))
  }

  for (shape, n) in [
    (Shape.sparse_heavy_grid, 150),
    (:circle, 100_000),
    (:necklace, 20_000),
    (:tube, 30_000),
    (:wheel, 60_000),
  ] {
    passes.push(check_relevant(shape, n))
  }

  for (shape, n, choice) in [
    (Shape.grid, 200, Kept.outline),
    (:grid, 200, :reversed),
    (:grid, 200, :earlier),
    (:grid, 200, :tangled),
    (:ladder, 50_000, :outline),
    (:ladder, 50_000, :half_and_outline),
    (:wheel, 100_000, :outline),
    (:necklace, 100_000, :tangled),
    (:tube, 50_000, :weaving),
    (:random, 6000, :reversed),
    (:complete, 150, :half),
  ] {
    passes.push(check_keeping(shape.name, shapes.build(shape, n), choice))
  }

  passes.push(check_keeping("a wheel with a weightless rim", weightless_rim(300_000), :half))

  if passes.has(false) { 1 } else { 0 }
}
