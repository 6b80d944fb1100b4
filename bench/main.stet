// Times the package on large graphs of several shapes. Build it, and pass it a shape and a size, as
// in `grid 1000`.

import random
import rings { Basis, Edge, Graph }

type Shape =
  | grid
  | weighted_grid
  | sparse_heavy_grid
  | grid_with_holes
  | torus
  | ladder
  | circle
  | wheel
  | complete
  | weighted_complete
  | random

// A square grid without the edges for which `weigh` returns none.
fn grid(side: Int, weigh: fn(Int, Int) -> Int?) -> Graph {
  var edges = List<Edge>()
  for a in 0..side * side {
    (x, y) = (a % side, a / side)
    if x + 1 < side and weigh(x, y) is some(weight) { edges.push(Edge { a, b: a + 1, weight }) }
    if y + 1 < side and weigh(x, y) is some(weight) { edges.push(Edge { a, b: a + side, weight }) }
  }

  Graph(side * side, edges)
}

// Gives each node an edge to each of the nodes that `neighbors` lists.
fn joined(node_count: Int, neighbors: fn(Int) -> List<Int>) -> Graph {
  var edges = List<Edge>()
  for a in 0..node_count {
    for b in neighbors(a) { edges.push(Edge { a, b }) }
  }

  Graph(node_count, edges)
}

fn complete(node_count: Int) -> Graph { joined(node_count, a => List.filled_by(a, b => b)) }

fn build(shape: Shape, n: Int) -> Graph {
  var rng = random.new(1)
  match shape {
    :grid => grid(n, (_, _) => 1)
    :weighted_grid => grid(n, (_, _) => 1 + rng.below(1000))
    :sparse_heavy_grid => grid(n, (_, _) => if rng.below(10) == 0 { 1_000_000 } else { 1 })
    :grid_with_holes =>
      grid(n, (x, y) => if x % 100 < 50 or y % 100 < 50 or x == n - 1 { 1 } else { none })
    :torus => joined(n * n, a => [a / n * n + (a + 1) % n, (a + n) % (n * n)])
    :ladder => joined(2 * n, a => [a + 2, a + 1][..2 - a % 2].filter(b => b < 2 * n))
    :circle => joined(n, a => [(a + 1) % n])
    :wheel => joined(n + 1, a => if a < n { [(a + 1) % n, n] } else { [] })
    :complete => complete(n)
    :weighted_complete =>
      Graph(n, complete(n).edges.map(edge => Edge { ..edge, weight: 1 + rng.below(1000) }))
    :random => joined(n, _ => [rng.below(n), rng.below(n)])
  }
}

fn main() -> u8 {
  [name, size] = Env.args() else return usage()
  shape = Shape.from_name(name.utf8_lossy()) else return usage()
  graph = build(shape, size.to_int() else return usage())

  start = Clock.monotonic()
  basis = Basis.minimum(graph)
  Console.print(
    "{shape.name}: {graph.edges.size} edges, {basis.rings.size} rings, weight {basis.weight()}"
  )
  found = Clock.monotonic()

  // The rings' sum is a loop that needs every one of them.
  all: List<Int> = List.filled_by(basis.rings.size, number => number)
  if basis.express(basis.combine(all)) != all { return 1 }
  systems = basis.systems()
  Log.line(
    "found in {found - start}, and used in {Clock.monotonic() - found}, with {systems.size} systems"
  )
  0
}

fn usage() -> u8 {
  Log.line("expected a size after one of these shapes: {Shape.all}")
  2
}
