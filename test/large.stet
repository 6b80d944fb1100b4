// Runs large graphs whose smallest rings are known, and expresses loops in them.

import rings { Basis }
import ../bench/shapes { Shape }

// `expected` has each size of ring, and how many there are of it.
fn check(shape: Shape, n: Int, expected: [(Int, Int)]) {
  basis = Basis.minimum(shapes.build(shape, n))
  var sizes = Map<Int, Int>()
  for ring in basis.rings { sizes.increment(ring.edges.size) }
  if sizes != Map.of_pairs(expected) { panic("{shape.name} has the wrong rings: {sizes}") }
  if basis.systems().size != 1 { panic("{shape.name} isn't one system") }
  check_loops(shape, basis)
}

fn check_loops(shape: Shape, basis: Basis) {
  for step in [1, 2, 7] {
    numbers = List.filled_by(basis.rings.size.ceil_div(step), at => at * step)
    if basis.express(basis.combine(numbers)) != numbers { panic("{shape.name} loses a loop") }
  }
}

fn main() {
  check(:grid, 500, [(4, 499 * 499)])
  check(:ladder, 100_000, [(4, 99_999)])
  check(:circle, 1_000_000, [(1_000_000, 1)])
  check(:wheel, 30_000, [(3, 30_000)])
  check(:complete, 200, [(3, 199 * 198 / 2)])

  // All the faces but one, and a ring that goes round the torus in each direction.
  check(:torus, 60, [(4, 60 * 60 - 1), (60, 2)])

  for (shape, n) in [(Shape.weighted_grid, 100), (:weighted_complete, 100), (:random, 3000)] {
    graph = shapes.build(shape, n)
    minimum = Basis.minimum(graph)
    quick = Basis.quick(graph)
    if minimum.weight() > quick.weight() { panic("{shape.name} has a lighter basis") }
    check_loops(shape, minimum)
    check_loops(shape, quick)
  }
}
