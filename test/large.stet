// Runs large graphs whose smallest rings are known or can be found another way, and expresses loops
// in them.

import random
import rings { Basis, Edge, Graph }
import ../bench/shapes { Shape }
import ./plain/horton

// `expected` has each size of ring, and how many there are of it.
fn check(shape: Shape, n: Int, expected: [(Int, Int)]) {
  basis = Basis.minimum(shapes.build(shape, n))
  var sizes = Map<Int, Int>()
  for ring in basis.rings { sizes.increment(ring.edges.size) }
  if sizes != Map.of_pairs(expected) { panic("{shape.name} has the wrong rings: {sizes}") }
  if basis.systems().size != 1 { panic("{shape.name} isn't one system") }
  check_loops(shape, basis)
}

fn check_loops(shape: Shape, basis: Basis) {
  for step in [1, 2, 7] {
    numbers = List.filled_by(basis.rings.size.ceil_div(step), at => at * step)
    if basis.express(basis.combine(numbers)) != numbers { panic("{shape.name} loses a loop") }
  }
}

// Gives a shape weights from `lightest` to `heaviest`, and compares every ring's weight with the
// textbook method's.
fn check_weights(shape: Shape, n: Int, lightest: Int, heaviest: Int) {
  var rng = random.new(1)
  plain = shapes.build(shape, n)
  graph = Graph(plain.node_count, plain.edges.map(edge => Edge {
    ..edge,
    weight: lightest + rng.below(heaviest - lightest + 1),
  }))

  if Basis.minimum(graph).rings.map(ring => ring.weight) != horton.lightest_weights(graph) {
    panic("{shape.name} isn't the lightest with weights from {lightest} to {heaviest}")
  }
}

fn main() {
  check(:grid, 500, [(4, 499 * 499)])
  check(:ladder, 100_000, [(4, 99_999)])
  check(:circle, 1_000_000, [(1_000_000, 1)])
  check(:wheel, 30_000, [(3, 30_000)])
  check(:complete, 200, [(3, 199 * 198 / 2)])

  // All the faces but one, and a ring that goes round the torus in each direction.
  check(:torus, 60, [(4, 60 * 60 - 1), (60, 2)])

  for (shape, n) in [(Shape.weighted_grid, 100), (:weighted_complete, 100), (:random, 3000)] {
    graph = shapes.build(shape, n)
    minimum = Basis.minimum(graph)
    quick = Basis.quick(graph)
    if minimum.weight() > quick.weight() { panic("{shape.name} has a lighter basis") }
    check_loops(shape, minimum)
    check_loops(shape, quick)
  }

  // The complete graph overflows the shortlist, the wheel has a hub, and the torus has long rings.
  for (shape, n) in [
    (Shape.grid, 25),
    (:torus, 20),
    (:wheel, 300),
    (:complete, 60),
    (:random, 500),
  ] {
    for (lightest, heaviest) in [(0, 2), (1, 10), (1, 1_000_000_000)] {
      check_weights(shape, n, lightest, heaviest)
    }
  }
}
