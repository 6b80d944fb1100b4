// Keeps loops in large graphs, whose added rings are known or can be found another way.

import random
import rings { Basis, Edge, Graph, KeepError }
import ../bench/kept { Kept }
import ../bench/shapes { Shape }
import ./plain/horton

fn ensure(is_true: Bool, rule: Str) {
  if not is_true { panic("it should be that {rule}") }
}

// Asks for the basis, and checks what has to hold of any answer.
fn keep(graph: Graph, loops: [List<Int>]) -> Basis {
  start = Clock.monotonic()
  basis = Basis.keeping(graph, loops)
  ensure(Clock.monotonic() - start < 10s, "a request takes under ten seconds")
  ensure(basis.rings.size == graph.ring_count(), "no ring is missing")
  for at, edges in loops {
    ensure(basis.rings[at].edges.sorted() == edges.sorted(), "the kept loops come first")
  }

  for step in [1, 2, 7] {
    numbers = List.filled_by(basis.rings.size.ceil_div(step), at => at * step)
    ensure(basis.express(basis.combine(numbers)) == numbers, "each loop can be expressed")
  }

  basis
}

fn check_grid() {
  grid = shapes.build(:grid, 200)
  outline = kept.build(:outline, grid)
  basis = keep(grid, outline)
  ensure(basis.rings.map(ring => ring.weight) == [796] + List.filled(39_600, 4), "squares follow")
  ensure(basis.weight() == 159_196 and basis.systems().size == 1, "they make one system")

  squares = kept.build(:reversed, grid)
  ensure(keep(grid, squares).rings == Basis.minimum(grid).rings.reversed(), "nothing is added")
  ensure(keep(grid, []).rings == Basis.minimum(grid).rings, "no loops give the lightest basis")

  _ = Basis.keeping(grid, outline + squares) catch e {
    ensure(e == KeepError { position: 39_601, reason: :redundant }, "the last square is redundant")
    return
  }

  panic("the outline can't be kept with all the squares")
}

// Gives a shape weights from `lightest` to `heaviest`, and compares every added ring's weight with
// the textbook method's. The loops are chosen without those weights.
fn check_weights(shape: Shape, n: Int, choice: Kept, lightest: Int, heaviest: Int) {
  var rng = random.new(1)
  plain = shapes.build(shape, n)
  loops = kept.build(choice, plain)
  graph = Graph(plain.node_count, plain.edges.map(edge => Edge {
    ..edge,
    weight: lightest + rng.below(heaviest - lightest + 1),
  }))

  added = keep(graph, loops).rings[loops.size..].map(ring => ring.weight)
  ensure(
    added == horton.lightest_weights(graph, loops),
    "the lightest rings follow {choice.name} in {shape.name}, with weights up to {heaviest}",
  )
}

fn main() {
  check_grid()

  circle = shapes.build(:circle, 1_000_000)
  ensure(keep(circle, kept.build(:outline, circle)).weight() == 1_000_000, "a long ring is kept")

  // The long, narrow shapes are for loops that have their witnesses chained.
  for (shape, n, choice) in [
    (Shape.grid, 20, Kept.earlier),
    (:torus, 15, :half_of_quick),
    (:complete, 40, :half),
    (:random, 400, :tangled),
    (:ladder, 400, :half_and_outline),
    (:necklace, 300, :tangled),
    (:tube, 300, :much_weaving),
  ] {
    for (lightest, heaviest) in [(0, 2), (1, 1), (1, 1_000_000_000)] {
      check_weights(shape, n, choice, lightest, heaviest)
    }
  }
}
