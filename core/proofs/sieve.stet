// Why the sieve keeps exactly the rings that the earlier ones can't compose. None of this is
// compiled.

part of sieve

internal spec fn has_edge(open_at: [List<Int>], witness: Int, edge: Int) -> Bool {
  0 <= edge < open_at.size and open_at[edge].has(witness)
}

// Whether there's a list of witnesses for each edge of the graph, in ascending order.
internal spec fn is_index_for(graph: Graph, open_at: [List<Int>]) -> Bool {
  open_at.size == graph.edges.size and every open in open_at { parity.is_ascending(open) }
}

internal spec fn shared_count(open_at: [List<Int>], edges: [Int], witness: Int) -> Int {
  edges.count(edge => has_edge(open_at, witness, edge))
}

internal spec fn crosses(open_at: [List<Int>], edges: [Int], witness: Int) -> Bool {
  shared_count(open_at, edges, witness) % 2 == 1
}

// Whether `crossed` has exactly the witnesses that these edges cross.
internal spec fn lists_crossed(open_at: [List<Int>], edges: [Int], crossed: [Int]) -> Bool {
  parity.is_ascending(crossed)
    and every witness: Int { crossed.has(witness) == crosses(open_at, edges, witness) }
}

internal spec fn crosses_none(open_at: [List<Int>], edges: [Int]) -> Bool {
  every witness: Int { not crosses(open_at, edges, witness) }
}

// Whether the rings compose every loop that the open witnesses don't catch.
internal spec fn compose_the_rest(rings: [Ring], edges: [Edge], open_at: [List<Int>]) -> Bool {
  opaque
  every path: Path {
    if is_loop(edges, path.edges) and crosses_none(open_at, path.edges) {
      can_compose(rings, path.edges)
    }
  }
}

internal proof fn compose_uncaught(
  rings: [Ring],
  edges: [Edge],
  open_at: [List<Int>],
  path: [Int],
) {
  require compose_the_rest(rings, edges, open_at), is_loop(edges, path), crosses_none(open_at, path)
  claim can_compose(rings, path)
}

// The source witness has been added to each of the targets, and the rest are as they were.
internal spec fn is_added(
  before: [List<Int>],
  after: [List<Int>],
  source: Int,
  targets: [Int],
) -> Bool {
  every edge: Int {
    every witness: Int {
      has_edge(after, witness, edge)
        == (has_edge(before, witness, edge)
          != (has_edge(before, source, edge) and targets.has(witness)))
    }
  }
}

// A loop crosses the sum of two witnesses if it crosses just one of them.
proof fn crossings_add(
  before: [List<Int>],
  after: [List<Int>],
  source: Int,
  targets: [Int],
  edges: [Int],
  witness: Int,
) {
  require every edge in edges {
    has_edge(after, witness, edge)
      == (has_edge(before, witness, edge)
        != (has_edge(before, source, edge) and targets.has(witness)))
  }

  claim crosses(after, edges, witness)
    == (crosses(before, edges, witness)
      != (crosses(before, edges, source) and targets.has(witness)))

  if edges.size > 0 {
    crossings_add(before, after, source, targets, edges[..edges.size - 1], witness)
  }
}

// Rings that all miss a witness can't compose a loop that crosses it.
internal proof fn crossing_is_new(open_at: [List<Int>], rings: [Ring], edges: [Int], witness: Int) {
  require every ring in rings { not crosses(open_at, ring.edges, witness) }
  require crosses(open_at, edges, witness)
  claim not can_compose(rings, edges)

  if rings.last() is some(last) {
    crossing_is_new(open_at, rings[..rings.size - 1], edges, witness)
    crossing_is_new(open_at, rings[..rings.size - 1], edges + last.edges, witness)
  } else if parity.cancels(edges) {
    pairs_miss(open_at, edges, witness)
  }
}

// Edges that all cancel cross no witness.
proof fn pairs_miss(open_at: [List<Int>], edges: [Int], witness: Int) {
  require every edge in edges {
    not has_edge(open_at, witness, edge) or edges.count_of(edge) % 2 == 0
  }

  claim not crosses(open_at, edges, witness)

  parity.sum_of_pairs(edges, edge => Int(has_edge(open_at, witness, edge)))
}

// Each witness has just one chord, and every loop has some chord.
proof fn chords_catch_all(graph: Graph, chords: [Int], open_at: [List<Int>]) {
  require are_chords(graph, chords), is_one_chord_each(open_at, chords)
  claim compose_the_rest([], graph.edges, open_at)

  prove every path: Path {
    every at in 0..chords.size {
      if is_loop(graph.edges, path.edges) {
        shared_count(open_at, path.edges, at) == path.edges.count_of(chords[at])
      }
    }
  }
}

internal spec fn is_one_chord_each(open_at: [List<Int>], chords: [Int]) -> Bool {
  every edge: Int {
    every witness: Int {
      has_edge(open_at, witness, edge) == (0 <= witness < chords.size and chords[witness] == edge)
    }
  }
}

// A loop that's no longer caught either crossed no witness, or crossed just those that the ring
// did.
proof fn still_catch_all(
  rings: [Ring],
  ring: Ring,
  graph: Graph,
  before: [List<Int>],
  after: [List<Int>],
  closing: Size,
  crossed: [Int],
) {
  require compose_the_rest(rings, graph.edges, before), is_loop(graph.edges, ring.edges)
  require is_added(before, after, closing, crossed)
  require every witness: Int { crossed.has(witness) == crosses(before, ring.edges, witness) }
  claim compose_the_rest(rings + [ring], graph.edges, after)

  prove every path: Path {
    if is_loop(graph.edges, path.edges) and crosses_none(after, path.edges) {
      can_compose(rings + [ring], path.edges)
    }
  } by {
    prove every witness: Int {
      crosses(before, path.edges, witness)
        == (crosses(before, path.edges, closing) and crossed.has(witness))
    } by {
      crossings_add(before, after, closing, crossed, path.edges, witness)
    }

    if crosses(before, path.edges, closing) {
      compose_uncaught(rings, graph.edges, before, path.edges + ring.edges)
    }
  }
}

// Whether these witnesses are all different, and have been emptied.
spec fn are_closed(open_at: [List<Int>], witness_count: Int, closed: [Int]) -> Bool {
  closed.all_distinct(witness => witness) and every witness in closed {
    0 <= witness < witness_count and every edge: Int { not has_edge(open_at, witness, edge) }
  }
}

proof fn still_closed(
  before: [List<Int>],
  after: [List<Int>],
  witness_count: Int,
  closed: [Int],
  closing: Int,
  crossed: [Int],
) {
  require are_closed(before, witness_count, closed), is_added(before, after, closing, crossed)
  require crossed.has(closing), 0 <= closing < witness_count
  require every witness in crossed { is_open(before, witness) }
  claim are_closed(after, witness_count, closed + [closing])
}

proof fn crossed_has_an_edge(open_at: [List<Int>], edges: [Int], witness: Int) {
  require crosses(open_at, edges, witness)
  claim any edge in edges { has_edge(open_at, witness, edge) }
}

// Once each witness is closed, none is left to catch a loop.
internal proof fn none_missing(sieve: Sieve) {
  claim sieve.missing_count() >= 0
  claim if sieve.missing_count() == 0 { compose_every_loop(sieve.rings, sieve.graph.edges) }

  pigeonhole_in_range(sieve.closed, witness => witness, 0, sieve.open.count())
  if sieve.missing_count() == 0 {
    prove every path: Path {
      if is_loop(sieve.graph.edges, path.edges) { can_compose(sieve.rings, path.edges) }
    } by {
      prove every witness: Int { not crosses(sieve.open.at_edge(), path.edges, witness) }
    }
  }
}

// Each ring crosses the witness that it closed, and none that was closed later.
internal spec fn is_triangular(closed_at: [List<Int>], rings: [Ring]) -> Bool {
  lists_below(closed_at, rings.size) and every number, ring in rings {
    crosses(closed_at, ring.edges, number)
      and every later in number + 1..rings.size { not crosses(closed_at, ring.edges, later) }
  }
}

internal spec fn lists_below(closed_at: [List<Int>], end: Int) -> Bool {
  every closed in closed_at {
    parity.is_ascending(closed) and every number in closed { 0 <= number < end }
  }
}

proof fn still_triangular(
  rings: [Ring],
  ring: Ring,
  before: [List<Int>],
  after: [List<Int>],
  open_at: [List<Int>],
  closing: Size,
) {
  require is_triangular(before, rings),
    lists_below(after, rings.size + 1),
    rings.size <= Int.max_value()
  require every kept in rings { not crosses(open_at, kept.edges, closing) }
  require crosses(open_at, ring.edges, closing)
  require every edge: Int {
    every other in 0..rings.size + 1 {
      has_edge(after, other, edge)
        == if other == rings.size {
          has_edge(open_at, closing, edge)
        } else {
          has_edge(before, other, edge)
        }
    }
  }

  claim is_triangular(after, rings + [ring])

  prove every kept in rings + [ring] {
    crosses(after, kept.edges, rings.size) == crosses(open_at, kept.edges, closing)
  }
}

// The last ring that a combination uses is the only one in it that crosses that ring's witness.
internal proof fn nothing_is_left(closed_at: [List<Int>], rings: [Ring], end: Int, edges: [Int]) {
  require is_triangular(closed_at, rings), 0 <= end <= rings.size, can_compose(rings[..end], edges)
  require every number in 0..end { not crosses(closed_at, edges, number) }
  claim parity.cancels(edges)
  decreases end

  if end > 0 {
    crossing_is_new(closed_at, rings[..end - 1], edges + rings[end - 1].edges, end - 1)
    nothing_is_left(closed_at, rings, end - 1, edges)
  }
}

spec fn have_loops(graph: Graph, open_at: [List<Int>], witness_count: Size, closed: [Int]) -> Bool {
  opaque
  every witness in 0..witness_count { closed.has(witness) or has_loop(graph, open_at, witness) }
}

spec fn has_loop(graph: Graph, open_at: [List<Int>], witness: Int) -> Bool {
  any path: Path { crosses_only(graph, open_at, path.edges, witness) }
}

spec fn crosses_only(graph: Graph, open_at: [List<Int>], path: [Int], witness: Int) -> Bool {
  is_loop(graph.edges, path)
    and every other: Int { crosses(open_at, path, other) == (other == witness) }
}

proof fn chords_have_loops(graph: Graph, chords: [Int], open_at: [List<Int>]) {
  require each_closes_a_loop(graph, chords),
    is_one_chord_each(open_at, chords),
    chords.size <= graph.edges.size
  claim have_loops(graph, open_at, chords.size, [])

  prove every at in 0..chords.size {
    every path: Path {
      if has_only_chord(graph, chords, at, path.edges) {
        crosses_only(graph, open_at, path.edges, at)
      }
    }
  } by {
    prove every other: Int { crosses(open_at, path.edges, other) == (other == at) }
  }
}

// Another witness's loop misses the closing one, so adding that changes none of its crossings.
proof fn still_have_loops(
  graph: Graph,
  before: [List<Int>],
  after: [List<Int>],
  witness_count: Size,
  closed: [Int],
  closing: Size,
  crossed: [Int],
) {
  require have_loops(graph, before, witness_count, closed),
    is_added(before, after, closing, crossed)
  claim have_loops(graph, after, witness_count, closed + [closing])

  prove every witness in 0..witness_count {
    every path: Path {
      if witness != closing and crosses_only(graph, before, path.edges, witness) {
        crosses_only(graph, after, path.edges, witness)
      }
    }
  } by {
    prove every other: Int { crosses(after, path.edges, other) == (other == witness) } by {
      crossings_add(before, after, closing, crossed, path.edges, other)
    }
  }
}

// While a witness is open, its loop is new.
internal proof fn some_missing(sieve: Sieve) {
  require sieve.can_be_filled(), sieve.missing_count() > 0
  claim not compose_every_loop(sieve.rings, sieve.graph.edges)

  if every witness in 0..sieve.open.count() { sieve.closed.has(witness) } {
    pigeonhole(range_list(0, sieve.open.count()), witness => witness, sieve.closed)
  }

  prove every witness in 0..sieve.open.count() {
    every path: Path {
      if crosses_only(sieve.graph, sieve.open.at_edge(), path.edges, witness) {
        not can_compose(sieve.rings, path.edges)
      }
    }
  } by {
    crossing_is_new(sieve.open.at_edge(), sieve.rings, path.edges, witness)
  }
}

spec fn is_open(open_at: [List<Int>], witness: Int) -> Bool {
  any edge in 0..open_at.size { has_edge(open_at, witness, edge) }
}

// Adding one witness to another doesn't change which loops cross neither.
proof fn same_catch(
  rings: [Ring],
  graph: Graph,
  before: [List<Int>],
  after: [List<Int>],
  source: Int,
  target: Int,
) {
  require source != target, is_added(before, after, source, [target])
  require Int.min_value() <= source <= Int.max_value()
  require compose_the_rest(rings, graph.edges, before)
  require every ring in rings { crosses_none(before, ring.edges) }
  claim compose_the_rest(rings, graph.edges, after)
  claim every ring in rings { crosses_none(after, ring.edges) }

  prove every ring in rings {
    every witness: Int { not crosses(after, ring.edges, witness) }
  } by {
    crossings_add(before, after, source, [target], ring.edges, witness)
  }

  prove every path: Path {
    if is_loop(graph.edges, path.edges) and crosses_none(after, path.edges) {
      can_compose(rings, path.edges)
    }
  } by {
    crossings_add(before, after, source, [target], path.edges, source)
    prove every witness: Int { not crosses(before, path.edges, witness) } by {
      crossings_add(before, after, source, [target], path.edges, witness)
    }
  }
}

// The source's loop now crosses the target too, which adding the target's loop undoes.
proof fn same_loops(
  graph: Graph,
  before: [List<Int>],
  after: [List<Int>],
  witness_count: Size,
  closed: [Int],
  source: Int,
  target: Int,
) {
  require have_loops(graph, before, witness_count, closed),
    is_added(before, after, source, [target])
  require source != target, 0 <= source < witness_count, 0 <= target < witness_count
  require not closed.has(target)
  claim have_loops(graph, after, witness_count, closed)

  prove every witness in 0..witness_count {
    every path: Path {
      if witness != source and crosses_only(graph, before, path.edges, witness) {
        crosses_only(graph, after, path.edges, witness)
      }
    }
  } by {
    prove every other: Int { crosses(after, path.edges, other) == (other == witness) } by {
      crossings_add(before, after, source, [target], path.edges, other)
    }
  }

  prove every first: Path {
    every second: Path {
      if crosses_only(graph, before, first.edges, source)
          and crosses_only(graph, before, second.edges, target) {
        has_loop(graph, after, source)
      }
    }
  } by {
    spec both = Path { edges: first.edges + second.edges }
    prove every other: Int { crosses(after, both.edges, other) == (other == source) } by {
      crossings_add(before, after, source, [target], both.edges, other)
    }

    prove crosses_only(graph, after, both.edges, source)
  }
}
