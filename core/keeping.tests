import random
import ./basis { Basis }
import ./examples { cubane, unweighted }
import ./graphs { Edge }
import ./model { Sketch, Span }

// A square with a diagonal, whose edges have these weights.
fn square(weights: [Int] = [3, 4, 6, 4, 5]) -> Graph {
  ends = [(0, 1), (1, 2), (2, 3), (3, 0), (0, 2)]
  Graph(4, List.filled_by(5, at => Edge { a: ends[at].0, b: ends[at].1, weight: weights[at] }))
}

fn nodes(basis: Basis) -> List<List<Int>> { basis.rings.map(ring => ring.nodes) }
fn edges(basis: Basis) -> List<List<Int>> { basis.rings.map(ring => ring.edges) }
fn weights(basis: Basis) -> List<Int> { basis.rings.map(ring => ring.weight) }

test "keeping the outside of a square adds its lighter triangle" {
  basis = Basis.keeping(square(), [[2, 0, 3, 1]])
  expect nodes(basis) == [[0, 1, 2, 3], [0, 1, 2]]
  expect edges(basis) == [[0, 1, 2, 3], [0, 1, 4]]
  expect weights(basis) == [17, 12] and basis.weight() == 29
  expect basis.systems().map(system => system.rings) == [[0, 1]]
  expect basis.express([2, 3, 4]) == [0, 1] and basis.combine([0, 1]) == [2, 3, 4]
}

test "kept loops stay in their order, and may leave nothing to add" {
  basis = Basis.keeping(square(), [[2, 3, 4], [4, 1, 0]])
  expect nodes(basis) == [[0, 3, 2], [0, 1, 2]] and weights(basis) == [15, 12]
  expect Basis.keeping(square(), []).rings == basis.rings.reversed()
}

test "a refusal names the first loop that can't be kept" {
  graph = square()
  expect Basis.keeping(graph, [[0, 1, 5]]) fails KeepError { position: 0, reason: :no_such_edge(5) }
  expect Basis.keeping(graph, [[0, 1, 4], [2, 3], [-1]]) fails KeepError {
    position: 1,
    reason: :loose_end(0),
  }

  expect Basis.keeping(graph, [[0, 1, 4], []]) fails KeepError { position: 1, reason: :empty }
  expect Basis.keeping(graph, [[0, 1, 4], [4, 0, 1], [-1]]) fails KeepError {
    position: 1,
    reason: :redundant,
  }

  expect Basis.keeping(graph, [[0, 1, 4], [2, 3, 4], [0, 1, 2, 3]]) fails KeepError {
    position: 2,
    reason: :redundant,
  }
}

test "a loop that can be expressed can't be kept unless it's one ring" {
  graph = unweighted(3, [(0, 1), (1, 0), (1, 1), (2, 2)])
  expect Basis.minimum(graph).express([0, 1, 2, 3]).size == 3
  expect Basis.keeping(graph, [[0, 1, 2]]) fails KeepError {
    position: 0,
    reason: :repeated_node(1),
  }

  expect Basis.keeping(graph, [[2], [0, 1, 3]]) fails KeepError {
    position: 1,
    reason: :several_loops,
  }
}

test "an added ring may weigh nothing" {
  basis = Basis.keeping(square([0, 0, 6, 4, 0]), [[0, 1, 2, 3]])
  expect edges(basis) == [[0, 1, 2, 3], [0, 1, 4]] and weights(basis) == [10, 0]
}

test "a kept loop's parallel edges are its own" {
  graph = Graph(2, [
    Edge { a: 0, b: 1, weight: 5 },
    Edge { a: 0, b: 1, weight: 1 },
    Edge { a: 0, b: 1, weight: 2 },
    Edge { a: 1, b: 1, weight: 4 },
  ])

  basis = Basis.keeping(graph, [[2, 0]])
  expect edges(basis) == [[0, 2], [1, 2], [3]] and weights(basis) == [7, 3, 4]
  expect basis.systems().map(system => system.rings) == [[0, 1], [2]]
}

test "four faces complete a loop round half of cubane" {
  basis = Basis.keeping(cubane(), [[0, 1, 10, 6, 7, 8]])
  expect basis.rings[0].nodes == [0, 1, 2, 6, 7, 4]
  expect weights(basis) == [6, 4, 4, 4, 4] and basis.weight() == 22
}

test "weights may add up to the largest Int, and an edge that cancels adds nothing" {
  most = Int.max_value()
  graph = Graph(2, [most - 2, 1, 1].map(weight => Edge { a: 0, b: 1, weight }))
  expect weights(Basis.keeping(graph, [[0, 0, 1, 0]])) == [most - 1, 2]
}

// Any number of the graph's rings, none of which the earlier ones compose.
fn some_rings(graph: Graph, edit rng: random.Rng) -> List<Int> {
  loops = model.all_loops(graph)
  var rings = loops.filter(mask => model.is_ring(loops, mask)), span = Span {}
  rng.shuffle(edit rings)
  rings.retain(mask => span.add(mask))
  rings.truncate(rng.below(rings.size + 1))
  rings
}

fn as_edges(masks: [Int]) -> List<List<Int>> { masks.map(mask => model.edges_of(mask)) }

test "kept loops come first, and no others complete them more lightly" (sketch: Sketch, seed: u64) {
  graph = model.graph_of(sketch)
  var rng = random.new(seed)
  kept = some_rings(graph, edit rng)
  basis = Basis.keeping(graph, as_edges(kept))
  model.check_basis(graph, basis.rings)
  expect basis.rings[..kept.size].map(ring => model.mask_of(ring.edges)) == kept
  expect weights(basis)[kept.size..] == model.lightest_weights(graph, kept)
  expect Basis.keeping(graph, as_edges(kept).map(each => each.reversed())).rings == basis.rings

  for edges in as_edges(model.all_loops(graph)) {
    expect basis.combine(basis.express(edges)) == edges
  }

  expect basis.systems().map(system => system.edges).sorted()
    == Basis.minimum(graph).systems().map(system => system.edges).sorted()
}

test "keeping no loops, or the first of the lightest basis, gives that basis" (sketch: Sketch) {
  graph = model.graph_of(sketch)
  minimum = Basis.minimum(graph)
  for count in 0..=minimum.rings.size {
    expect Basis.keeping(graph, edges(minimum)[..count]).rings == minimum.rings
  }
}

test "added rings that weigh nothing have as few edges as they can" (sketch: Sketch, seed: u64) {
  graph = model.graph_of(sketch.map(((a, b, _)) => (a, b, 0)))
  var rng = random.new(seed)
  kept = some_rings(graph, edit rng)
  counted = unweighted(graph.node_count, graph.edges.map(edge => (edge.a, edge.b)))
  expect Basis.keeping(graph, as_edges(kept)).rings[kept.size..].map(ring => ring.edges.size)
    == model.lightest_weights(counted, kept)
}

test "any list of loops is refused at the first that isn't a new ring" (sketch: Sketch, seed: u64) {
  graph = model.graph_of(sketch)
  loops = model.all_loops(graph)
  var rng = random.new(seed), span = Span {}
  extras = List.filled_by(rng.below(4), _ => loops[rng.below(loops.size)])
  kept = some_rings(graph, edit rng) + extras
  if kept.find_where(mask => not (model.is_ring(loops, mask) and span.add(mask))) is some(first) {
    _ = Basis.keeping(graph, as_edges(kept)) catch e {
      expect e.position == first and (e.reason is :redundant) == model.is_ring(loops, kept[first])
      return
    }

    panic("loop {first} can't be kept")
  }

  expect Basis.keeping(graph, as_edges(kept)).rings.size == graph.ring_count()
}

fn outcome(graph: Graph, kept: [List<Int>], most_large: Int) -> (List<Ring>, KeepError?) {
  sieve = choose_rings(graph, kept, most_large) catch e { return ([], e) }
  (sieve.rings, none)
}

test "taking the loops out of order changes no ring and no refusal" (sketch: Sketch, seed: u64) {
  graph = model.graph_of(sketch)
  loops = model.all_loops(graph)
  var rng = random.new(seed), masks = some_rings(graph, edit rng)
  for _ in 0..rng.below(3) {
    masks.insert(rng.below(masks.size + 1), loops[rng.below(loops.size)])
  }

  expect outcome(graph, as_edges(masks), -1) == outcome(graph, as_edges(masks), Int.max_value())
}
