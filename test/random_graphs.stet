// Numbers random graphs in several ways, from sparse to dense. The hard ones have only just enough
// loops of some size to give all their rings, or nearly enough. Each request has ten seconds.

import random
import ../bench/shapes
import ./plain/orders { check_minimum }

fn main() {
  var rng = random.new(1)
  for (node_count, edge_count) in [
    (1000, 30_000),
    (2500, 23_000),
    (2500, 26_000),
    (2500, 29_000),
    (2500, 35_000),
    (5000, 28_000),
  ] {
    graph = shapes.drawn(node_count, edge_count, 1 + rng.below(1000))
    check_minimum("{edge_count} random edges among {node_count} nodes", graph)
  }
}
