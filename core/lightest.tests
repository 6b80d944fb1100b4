import random
import ./graphs { Edge }
import ./model { Sketch }

test "a shortlist with little room still gives a minimum basis" (sketch: Sketch) {
  graph = model.graph_of(sketch)
  room = each(1, 2)
  rings = choose_with_room(graph, _ => room).rings
  model.check_basis(graph, rings)
  expect rings.map(ring => ring.weight) == model.lightest_weights(graph)
}

// Graphs with up to 60 edges have too many loops to try, so these are compared with Horton's method
// in its textbook form.
test "larger graphs get the weights that the plain method gives" (seed: u64) {
  var rng = random.new(seed)
  node_count = 2 + rng.below(40)
  lightest = rng.below(2)
  spread = [1, 3, 1000][rng.below(3)]
  graph = Graph(node_count, List.filled_by(rng.below(61), _ => Edge {
    a: rng.below(node_count),
    b: rng.below(node_count),
    weight: lightest + rng.below(spread),
  }))

  expected = plain_weights(graph)
  for rings in [choose_rings(graph).rings, choose_with_room(graph, _ => 3).rings] {
    for ring in rings { model.check_ring(graph, ring) }
    expect rings.map(ring => ring.weight) == expected

    var rows = List<Int>()
    expect rings.all(ring => add_row(edit rows, model.mask_of(ring.edges)))
  }
}

// Tries the loop that each edge makes with the shortest paths from each node, lightest first.
fn plain_weights(graph: Graph) -> List<Int> {
  var candidates = List<(Int, Int)>()
  for root in 0..graph.node_count {
    paths = shortest_paths(graph, root)
    for number, edge in graph.edges {
      (_, to_a) = paths[edge.a] else continue
      (_, to_b) = paths[edge.b] else continue
      mask = to_a ^ to_b ^ (1 << number)
      if mask != 0 { candidates.push((model.weight_of(graph, mask), mask)) }
    }
  }

  var rows = List<Int>(), weights = List<Int>()
  for (weight, mask) in candidates.sorted() {
    if add_row(edit rows, mask) { weights.push(weight) }
  }

  weights
}

// The weight and the edges of a shortest path to each node, by Bellman and Ford's method.
fn shortest_paths(graph: Graph, root: Int) -> List<(Int, Int)?> {
  var paths: List<(Int, Int)?> = List.filled(graph.node_count, none), has_changed = true
  paths[root] = (0, 0)
  while has_changed {
    has_changed = false
    for number, edge in graph.edges {
      for (from, to) in [(edge.a, edge.b), (edge.b, edge.a)] {
        (weight, mask) = paths[from] else continue
        if paths[to] is some((best, _)) and best <= weight + edge.weight { continue }
        paths[to] = (weight + edge.weight, mask | (1 << number))
        has_changed = true
      }
    }
  }

  paths
}

// Gaussian elimination. Returns false if the rows already compose this one.
fn add_row(edit rows: List<Int>, mask: Int) -> Bool {
  var rest = mask
  for row in rows { rest = min(rest, rest ^ row) }
  if rest != 0 { rows.push(rest) }
  rest != 0
}
