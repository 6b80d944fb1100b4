// Large graphs that are hard for the search in different ways.

import random
import rings { Edge, Graph }

pub type Shape =
  | grid
  | weighted_grid
  | sparse_heavy_grid
  | grid_with_holes
  | torus
  | ladder
  | circle
  | necklace
  | tube
  | wheel
  | complete
  | weighted_complete
  | random
  | traverses
  | three_groups
  | dense_random
  | two_groups

// A square grid without the edges for which `weigh` returns none.
fn grid(side: Int, weigh: fn(Int, Int) -> Int?) -> Graph {
  var edges = List<Edge>()
  for a in 0..side * side {
    (x, y) = (a % side, a / side)
    if x + 1 < side and weigh(x, y) is some(weight) { edges.push(Edge { a, b: a + 1, weight }) }
    if y + 1 < side and weigh(x, y) is some(weight) { edges.push(Edge { a, b: a + side, weight }) }
  }

  Graph(side * side, edges)
}

// Gives each node an edge to each of the nodes that `neighbors` lists.
fn joined(node_count: Int, neighbors: fn(Int) -> List<Int>) -> Graph {
  var edges = List<Edge>()
  for a in 0..node_count {
    for b in neighbors(a) { edges.push(Edge { a, b }) }
  }

  Graph(node_count, edges)
}

fn complete(node_count: Int) -> Graph { joined(node_count, a => List.filled_by(a, b => b)) }

// Replaces each edge with a traverse of this many legs, through new nodes.
pub fn with_legs(graph: Graph, leg_count: Int) -> Graph {
  var edges = List<Edge>(), node_count: Int = graph.node_count
  for edge in graph.edges {
    stops = [edge.a][..] + List.filled_by(leg_count - 1, at => node_count + at) + [edge.b]
    for at in 0..leg_count { edges.push(Edge { a: stops[at], b: stops[at + 1] }) }
    node_count += leg_count - 1
  }

  Graph(node_count, edges)
}

// Groups in a circle, with each node joined to all of the next group's.
pub fn groups(count: Int, size: Int) -> Graph {
  joined(count * size, a => List.filled_by(size, at => (a / size + 1) % count * size + at))
}

// Joins each station to each target. The stations are numbered first.
pub fn bipartite(station_count: Int, target_count: Int) -> Graph {
  targets = List.filled_by(target_count, at => station_count + at)
  joined(station_count + target_count, a => if a < station_count { targets } else { [] })
}

// Lehmer's generator, which is easy to repeat in any language.
pub type Draws { pub x: Int = 1 }

pub fn Draws.below(edit self, end: Int) -> Int {
  @x = @x * 48_271 % 2_147_483_647
  @x % end
}

// Draws each edge's two ends in turn.
pub fn drawn(node_count: Int, edge_count: Int, first_x: Int = 1) -> Graph {
  var draws = Draws { x: first_x }
  Graph(node_count, List.filled_by(edge_count, _ => {
    Edge { a: draws.below(node_count), b: draws.below(node_count) }
  }))
}

// For a grid or a torus, n is the length of a side. A necklace or a tube has n squares along it.
// Traverses join each two of n junctions, a group has n nodes, and a dense random graph has n edges
// among 3,000 nodes.
pub fn build(shape: Shape, n: Int) -> Graph {
  var rng = random.new(1)
  match shape {
    :grid => grid(n, (_, _) => 1)
    :weighted_grid => grid(n, (_, _) => 1 + rng.below(1000))
    :sparse_heavy_grid => grid(n, (_, _) => if rng.below(10) == 0 { 1_000_000 } else { 1 })
    :grid_with_holes =>
      grid(n, (x, y) => if x % 100 < 50 or y % 100 < 50 or x == n - 1 { 1 } else { none })
    :torus => joined(n * n, a => [a / n * n + (a + 1) % n, (a + n) % (n * n)])
    :ladder => joined(2 * n, a => [a + 2, a + 1][..2 - a % 2].filter(b => b < 2 * n))
    :circle => joined(n, a => [(a + 1) % n])
    :necklace =>
      joined(3 * n, a => if a % 3 == 0 { [a + 1, a + 2] } else { [(a + 3 - a % 3) % (3 * n)] })
    :tube => joined(4 * n, a => [a / 4 * 4 + (a + 1) % 4, a + 4].filter(b => b < 4 * n))
    :wheel => joined(n + 1, a => if a < n { [(a + 1) % n, n] } else { [] })
    :complete => complete(n)
    :weighted_complete =>
      Graph(n, complete(n).edges.map(edge => Edge { ..edge, weight: 1 + rng.below(1000) }))
    :random => joined(n, _ => [rng.below(n), rng.below(n)])
    :traverses => with_legs(complete(n), 3)
    :three_groups => groups(3, n)
    :dense_random => drawn(3000, n)
    :two_groups => bipartite(n, n)
  }
}
