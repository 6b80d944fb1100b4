// Numbers dense graphs of many kinds in several ways. Every edge weighs 1 and the rings are short,
// so each request has ten seconds whatever the order, and gets the same answer.

import random
import rings { Edge, Graph, RelevantRings }
import ../bench/shapes
import ./plain/orders { Order, check_minimum, ensure_in_time, renumbered }

fn check_relevant(name: Str, graph: Graph, expected: Int) {
  for order in Order.all {
    numbered = renumbered(graph, order)
    start = Clock.monotonic()
    count = RelevantRings(numbered).count()
    ensure_in_time("counting the rings of {name}", order, start)
    if count != expected { panic("the count is wrong") }
  }
}

// Gives each node an edge to a new node of its own.
fn with_side_shots(graph: Graph) -> Graph {
  shots = List.filled_by(graph.node_count, a => Edge { a, b: graph.node_count + a })
  Graph(2 * graph.node_count, graph.edges + shots)
}

// Leaves out some of the edges, at random.
fn thinned(graph: Graph, percent_left: Int, edit rng: random.Rng) -> Graph {
  Graph(graph.node_count, graph.edges.filter(_ => rng.below(100) < percent_left))
}

// Networks of up to 50,000 edges, in which a great many rings tie.
fn check_networks(edit rng: random.Rng) {
  for group_count in 3..=5 {
    graph = shapes.groups(group_count, (50_000 / group_count).isqrt())
    check_minimum("{group_count} groups", graph)
  }

  for leg_count in [2, 4 + rng.below(6), 10 + rng.below(40)] {
    size = (25_000 / leg_count).isqrt()
    for junctions in [
      shapes.build(:complete, size),
      thinned(shapes.groups(3, size * 2 / 3), 50 + rng.below(50), edit rng),
    ] {
      graph = shapes.with_legs(junctions, leg_count)
      name = "{junctions.node_count} junctions with {leg_count} legs to a traverse"
      check_minimum(name, graph)
      check_minimum("{name} and side shots", with_side_shots(graph))
    }
  }
}

// Graphs with tens of millions of relevant rings, and no node that has a large share of the edges.
fn check_many_rings(edit rng: random.Rng) {
  whole = shapes.bipartite(100, 130)
  beside = whole.edges.map(edge => Edge { a: edge.a + 230, b: edge.b + 230 })
  part = thinned(shapes.bipartite(160, 160), 60 + rng.below(20), edit rng)
  traverses = shapes.bipartite(90, 90)
  check_relevant("two networks", Graph(460, whole.edges + beside), 2 * square_count(whole))
  check_relevant("stations that see some targets", part, square_count(part))
  check_relevant("traverses to targets", shapes.with_legs(traverses, 3), square_count(traverses))
}

// The rings of four edges, where each edge leads from a station to a target.
fn square_count(graph: Graph) -> Int {
  seen = graph.edges.group_by(edge => edge.a).map((_, edges) => Set.of(edges.map(edge => edge.b)))
  var count = 0
  for at, targets in seen {
    for others in seen[..at] {
      in_common = targets.intersection(others).size
      count += in_common * (in_common - 1) / 2
    }
  }

  count
}

fn main() {
  var rng = random.new(1)
  check_networks(edit rng)
  check_many_rings(edit rng)
}
