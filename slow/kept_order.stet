// Keeps short loops of dense graphs in several orders. Each request has ten seconds, whether it's
// answered or refused. It takes over a minute, so run it by hand, after `stet build`.

import random
import rings { Basis, Edge, Graph, KeepError }
import ../bench/shapes
import ../test/plain/orders { Order, ensure_in_time, put_in }
import ../test/plain/triangles

// The loops have to be independent rings.
fn check_keeping(name: Str, graph: Graph, loops: [List<Int>]) {
  var answers = Set<i128>()
  for order in Order.all {
    var kept = loops.map(edges => edges.sorted())
    put_in(order, edit kept)
    start = Clock.monotonic()
    basis = Basis.keeping(graph, kept)
    ensure_in_time("keeping {name}", order, start)
    answers.add(basis.weight())

    if basis.rings[..kept.size].map(ring => ring.edges.sorted()) != kept {
      panic("the kept loops don't come first")
    }

    numbers = List.filled_by(20, at => at * (basis.rings.size / 20))
    if basis.express(basis.combine(numbers)) != numbers { panic("a loop is expressed wrongly") }
  }

  if answers.size > 1 { panic("the added rings' weight depends on the order") }
}

// Spoils the loops at one position, and again at the end. The refusal has to name the first.
fn check_refusals(name: Str, graph: Graph, loops: [List<Int>], edit rng: random.Rng) {
  for order in Order.all {
    var kept = copy loops
    put_in(order, edit kept)
    position = kept.size - rng.below(kept.size / 4)
    repeat = kept[rng.below(position)]
    kept.insert(position, repeat)
    kept.push([-1])
    start = Clock.monotonic()
    _ = Basis.keeping(graph, kept) catch e {
      ensure_in_time("refusing {name}", order, start)
      if e != (KeepError { position, reason: :redundant }) { panic("the refusal is wrong") }
      continue
    }

    panic("a redundant loop was kept")
  }
}

// The lightest basis if the weights were a little different, which breaks its ties at random.
fn under_other_weights(graph: Graph, edit rng: random.Rng) -> List<List<Int>> {
  edges = graph.edges.map(edge => Edge { ..edge, weight: 1000 + rng.below(100) })
  Basis.minimum(Graph(graph.node_count, edges)).rings.map(ring => ring.edges)
}

fn main() {
  var rng = random.new(1)
  for (node_count, count) in [(200, 19_701), (250, 28_000)] {
    graph = shapes.build(:complete, node_count)
    loops = triangles.drawn(graph, count)
    check_keeping("{count} triangles", graph, loops)
    check_refusals("{count} triangles", graph, loops, edit rng)
  }

  for edge_count in [36_000, 50_000, 72_000] {
    graph = shapes.drawn(3000, edge_count, 1 + rng.below(1000))
    name = "the basis of {edge_count} random edges under other weights"
    loops = under_other_weights(graph, edit rng)
    check_keeping(name, graph, loops)
    check_refusals(name, graph, loops, edit rng)
  }
}
