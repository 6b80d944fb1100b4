// Why a ring that the sieve keeps can't be composed of the earlier ones. None of this is compiled.

part of sieve

spec fn has_edge(open_at: [List<Int>], witness: Int, edge: Int) -> Bool {
  0 <= edge < open_at.size and open_at[edge].has(witness)
}

spec fn set_has_edge(witnesses: [Set<Int>], witness: Int, edge: Int) -> Bool {
  0 <= witness < witnesses.size and witnesses[witness].has(edge)
}

// The two ways of storing the open witnesses agree.
spec fn is_index_of(open_at: [List<Int>], witnesses: [Set<Int>]) -> Bool {
  (every open in open_at { parity.is_ascending(open) }) and every edge: Int {
    every witness: Int {
      has_edge(open_at, witness, edge) == set_has_edge(witnesses, witness, edge)
    }
  }
}

spec fn shared_count(open_at: [List<Int>], edges: [Int], witness: Int) -> Int {
  edges.count(edge => has_edge(open_at, witness, edge))
}

spec fn crosses(open_at: [List<Int>], edges: [Int], witness: Int) -> Bool {
  shared_count(open_at, edges, witness) % 2 == 1
}

// The source witness has been added to each of the targets, and the rest are as they were.
spec fn is_added(before: [List<Int>], after: [List<Int>], source: Int, targets: [Int]) -> Bool {
  every edge: Int {
    every witness: Int {
      has_edge(after, witness, edge)
        == (has_edge(before, witness, edge)
          != (has_edge(before, source, edge) and targets.has(witness)))
    }
  }
}

// A loop crosses the sum of two witnesses if it crosses just one of them.
proof fn crossings_add(
  before: [List<Int>],
  after: [List<Int>],
  source: Int,
  targets: [Int],
  edges: [Int],
  witness: Int,
) {
  require is_added(before, after, source, targets)
  claim crosses(after, edges, witness)
    == (crosses(before, edges, witness)
      != (crosses(before, edges, source) and targets.has(witness)))

  if edges.size > 0 {
    crossings_add(before, after, source, targets, edges[..edges.size - 1], witness)
  }
}

// The edges of the rings that have these numbers, one ring after another.
spec fn joined(rings: [Ring], numbers: [Int]) -> [Int] {
  claim every edge: Int { result.count_of(edge) == uses_of(edge, rings, numbers) }

  last = numbers.last() else return []
  earlier = joined(rings, numbers[..numbers.size - 1])
  if 0 <= last < rings.size { earlier + rings[last].edges } else { earlier }
}

// If no ring crosses a witness, then no combination of them does.
proof fn joined_misses(open_at: [List<Int>], rings: [Ring], numbers: [Int], witness: Int) {
  require every ring in rings { not crosses(open_at, ring.edges, witness) }
  claim not crosses(open_at, joined(rings, numbers), witness)

  if numbers.size > 0 {
    joined_misses(open_at, rings, numbers[..numbers.size - 1], witness)
  }
}

// Splits a count into what the graph's last edge adds, and what the others do.
proof fn count_last_edge(open_at: [List<Int>], edges: [Int], witness: Int) {
  require open_at.size > 0

  spec last = open_at.size - 1
  claim shared_count(open_at, edges, witness)
    == shared_count(open_at[..last], edges, witness)
      + if open_at[last].has(witness) { edges.count_of(last) } else { 0 }

  if edges.size > 0 { count_last_edge(open_at, edges[..edges.size - 1], witness) }
}

// Whether edges cross a witness depends only on which of them appear an odd number of times.
proof fn pairs_cancel(open_at: [List<Int>], a: [Int], b: [Int], witness: Int) {
  require open_at.size <= Int.max_value()
  require every edge: Int { a.count_of(edge) % 2 == b.count_of(edge) % 2 }
  claim crosses(open_at, a, witness) == crosses(open_at, b, witness)

  if open_at.size > 0 {
    pairs_cancel(open_at[..open_at.size - 1], a, b, witness)

    // The last edge adds the same to both counts, apart from pairs.
    count_last_edge(open_at, a, witness)

    // The second list takes the same step.
    count_last_edge(open_at, b, witness)
  }
}

// Rings that all miss a witness can't compose a loop that crosses it.
proof fn crossing_is_new(open_at: [List<Int>], rings: [Ring], edges: [Int], witness: Int) {
  require open_at.size <= Int.max_value()
  require every ring in rings { not crosses(open_at, ring.edges, witness) }
  require crosses(open_at, edges, witness)
  claim not can_compose(rings, edges)

  prove every numbers: List<Int> { not composes(rings, numbers, edges) } by {
    if composes(rings, numbers, edges) {
      joined_misses(open_at, rings, numbers, witness)
      pairs_cancel(open_at, joined(rings, numbers), edges, witness)
    }
  }
}
