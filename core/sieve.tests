import random
import ./forest { Forest }
import ./graphs { Edge, Graph }
import ./model { Sketch, Span }

test "the third way round three parallel edges is composed of the other two" {
  graph = Graph(2, List.filled(3, Edge { a: 0, b: 1 }))
  var sieve = Sieve(graph, [1, 2])
  expect sieve.offer(Ring.along(graph, 0, [1, 2]))
  expect not sieve.offer(Ring.along(graph, 1, [2, 1]))
  expect sieve.missing_count() == 1
  expect sieve.offer(Ring.along(graph, 0, [0, 1]))
  expect not sieve.offer(Ring.along(graph, 0, [0, 2]))
  expect sieve.missing_count() == 0
}

// The ring that has exactly these edges, if they form one closed walk. It may cross itself, which
// the search's rings never do, since the sieve is meant to handle any loop.
fn ring_of(graph: Graph, mask: Int) -> Ring? {
  var left = model.edges_of(mask), walk = List<Int>()
  start = graph.edges[try left.first()].a
  var node = start
  while not left.is_empty() {
    at = try left.find_where(edge => graph.edges[edge].a == node or graph.edges[edge].b == node)
    node = graph.edges[left[at]].other_end(node)
    walk.push(left.remove(at))
  }

  Ring.along(graph, start, walk)
}

test "a ring is kept exactly when the earlier ones can't compose it" (sketch: Sketch, seed: u64) {
  graph = model.graph_of(sketch)
  var loops = model.all_loops(graph), rng = random.new(seed)
  rng.shuffle(edit loops)
  var sieve = Sieve(graph, Forest.breadth_first(graph).chords), span = Span {}
  for mask in loops {
    ring = ring_of(graph, mask) else continue
    expect sieve.offer(ring) == span.add(mask)
  }

  expect sieve.missing_count() == 0
}

test "chaining leaves a long ring crossing one witness, and changes no later answer" {
  // A wheel, whose rim is the edges before `count`.
  count = 2 * chain_ratio
  rim = List.filled_by(count, at => Int(at))
  graph = Graph(
    count + 1,
    rim.map(a => Edge { a, b: (a + 1) % count }) + rim.map(a => Edge { a, b: count }),
  )
  var sieve = Sieve(graph, rim)
  sieve.chain_crossed(rim)
  expect sieve.open.crossed_by(rim).size == 1
  expect sieve.offer(Ring.along(graph, 0, rim))
  expect sieve.open.list_by_edge().all(open => open.size <= 2)
  for a in rim {
    triangle = Ring.along(graph, a, [a, count + (a + 1) % count, count + a])
    expect sieve.offer(triangle) == (a < count - 1)
  }

  expect sieve.missing_count() == 0
}
