// Keeps a candidate ring only if the rings already chosen can't compose it.
//
// This is de Pina's method. A *witness* is a set of edges, and a loop *crosses* it if they share an
// odd number. No chosen ring crosses an open witness, so no combination of them does, and a
// candidate that crosses one is new. There's an open witness for each ring that's still missing,
// and between them they catch every new loop.

part proofs/sieve

import ./composing { are_independent, can_compose, compose_every_loop }
import ./graphs { Edge, Graph }
import ./open_witnesses { OpenWitnesses }
import ./parity
import ./pieces { are_chords, each_closes_a_loop, has_only_chord }
import ./ring { Ring }
import ./turns { Turns, any_order_does, cheap_order, is_reordered, one_more_turn }
import ./walks { Path, is_loop }

internal type Sieve {
  internal readonly rings: List<Ring>,
  // A witness is emptied when a ring closes it.
  internal readonly open: OpenWitnesses,
  turns: Turns,
  internal readonly graph: ProofOnly<Graph>,
  // The witness that each ring closed.
  closed: ProofOnly<List<Int>>,
}
  claim are_independent(@rings)
  // No chosen ring crosses an open witness.
  claim every ring in @rings { crosses_none(@open.at_edge(), ring.edges) }
  claim every ring in @rings { is_loop(@graph.edges, ring.edges) }
  claim compose_the_rest(@rings, @graph.edges, @open.at_edge())
  claim @turns.are_of(@rings)
  claim @open.at_edge().size == @graph.edges.size and @turns.closed_at.size == @graph.edges.size
  claim @closed.size == @rings.size and are_closed(@open.at_edge(), @open.count(), @closed)

// Starts with a witness for each chord of a spanning forest, since every loop has some chord.
internal fn Sieve.new(graph: Graph, chords: [Int]) -> Sieve {
  proved require are_chords(graph, chords)
  claim result.is_for(graph) and result.rings.is_empty()
  claim if each_closes_a_loop(graph, chords) { result.can_be_filled() }

  edge_count = graph.edges.size
  open = OpenWitnesses(edge_count, chords)
  proof chords_catch_all(graph, chords, open.at_edge())
  proof if each_closes_a_loop(graph, chords) { chords_have_loops(graph, chords, open.at_edge()) }
  Sieve {
    rings: [],
    open,
    turns: Turns { closed_at: List.filled(edge_count, List<Int>()) },
    graph: proof_only(graph),
    closed: proof_only([]),
  }
}

// The number of a ring that some with lower numbers compose. It needn't be the first such ring.
internal data Redundant { number: Int }

// A sieve that has exactly these rings. It offers them in an order that keeps the witnesses small.
internal fn Sieve.of_rings(graph: Graph, chords: [Int], rings: [Ring]) -> Sieve fails Redundant {
  proved require are_chords(graph, chords) and each_closes_a_loop(graph, chords)
  proved require every ring in rings { is_loop(graph.edges, ring.edges) }
  claim never panics
  claim if succeeds {
    result.is_for(graph) and result.can_be_filled() and identical(result.rings, rings)
  }

  claim if fails Redundant(redundant) { 0 <= redundant.number < rings.size }

  var sieve = Sieve(graph, chords)
  order = cheap_order(rings.map(ring => sieve.open.crossed_by(ring.edges)), chords.size)
  for turn, number in order {
    invariant sieve.is_for(graph) and sieve.can_be_filled() and sieve.rings.size == turn
    invariant identical(sieve.turns.rings, sieve.rings)
      and every done in 0..turn { identical(sieve.rings[done], rings[order[done]]) }

    sieve.chain_crossed(rings[number].edges)
    if not sieve.offer(rings[number]) {
      others = sieve.turns.express(sieve.rings, rings[number].edges).map(other => order[other])
      fail Redundant { number: max(number, others.max() else number) }
    }
  }

  sieve.renumber(rings, order)
  sieve
}

// Puts the rings in another order. The one that had each turn gets that turn's number.
fn Sieve.renumber(edit self, take rings: List<Ring>, take numbers: List<Int>) {
  proved require identical(@turns.rings, @rings) and is_reordered(@rings, rings, numbers)
  claim identical(@rings, old rings) and identical(@graph, old @graph)
  claim @open.count() == (old self).open.count() and @can_be_filled() == (old self).can_be_filled()

  proof any_order_does(@rings, rings, numbers)
  @rings = rings
  @turns.numbers = numbers
}

// Whether the sieve has this graph's edges, and began with a witness for each of its rings.
internal spec fn Sieve.is_for(self, graph: Graph) -> Bool {
  identical(@graph, graph) and @open.count() == graph.ring_count()
}

// Whether each open witness has a loop that crosses it and no other.
internal spec fn Sieve.can_be_filled(self) -> Bool {
  have_loops(@graph, @open.at_edge(), @open.count(), @closed)
}

// Whether this has the same rings as an earlier sieve, and can go on to find the same others.
internal spec fn Sieve.is_as_good_as(self, earlier: Sieve) -> Bool {
  identical(@rings, earlier.rings)
    and identical(@turns.rings, earlier.turns.rings)
    and identical(@graph, earlier.graph)
    and @open.count() == earlier.open.count()
    and (not earlier.can_be_filled() or @can_be_filled())
}

// How many more rings it takes to compose every loop.
internal fn Sieve.missing_count(self) -> Int { @open.count() - @rings.size }

// Keeps the ring and returns true, unless the rings already chosen can compose it.
internal fn Sieve.offer(edit self, take ring: Ring) -> Bool {
  proved require is_loop(@graph.edges, ring.edges)
  claim never panics
  claim result == not can_compose(old @rings, (old ring).edges)
  claim if (old self).can_be_filled() { @can_be_filled() }
  claim identical(@graph, old @graph) and @open.count() == (old self).open.count()
  claim identical(
    @turns.rings,
    if result { old @turns.rings + [old ring] } else { old @turns.rings },
  )
  claim identical(@rings, if result { old @rings + [old ring] } else { old @rings })

  crossed = @open.crossed_by(ring.edges)
  proof if crossed.is_empty() {
    compose_uncaught(@rings, @graph.edges, @open.at_edge(), ring.edges)
  }

  // Any of them would do, and the smallest is the least work.
  at = crossed.find_min_by(witness => @open.rough_size(witness)) else return false
  closing = crossed[at]
  proof crossing_is_new(@open.at_edge(), @rings, ring.edges, closing)
  prove every witness in crossed { is_open(@open.at_edge(), witness) } by {
    crossed_has_an_edge(@open.at_edge(), ring.edges, witness)
  }

  // This empties the closing witness, and stops the ring crossing the rest.
  spec (before, closed_before) = (@open.at_edge(), @turns.closed_at)
  edges = @open.add_to_each(closing, crossed)
  mark_closed(edit @turns.closed_at, edges, @rings.size)
  proof still_triangular(@turns.rings, ring, closed_before, @turns.closed_at, before, closing)
  proof still_catch_all(@rings, ring, @graph, before, @open.at_edge(), closing, crossed)
  proof if (old self).can_be_filled() {
    still_have_loops(@graph, before, @open.at_edge(), @open.count(), @closed, closing, crossed)
  }

  proof one_more_turn(@turns.rings, @rings, @turns.numbers, ring)
  @turns.numbers.push(@rings.size)
  @turns.rings = proof_only(@turns.rings + [ring])
  proof still_closed(before, @open.at_edge(), @open.count(), @closed, closing, crossed)
  @rings.push(ring)
  @closed = proof_only(@closed + [closing])
  prove every kept in @rings {
    every witness: Int { not crosses(@open.at_edge(), kept.edges, witness) }
  } by {
    crossings_add(before, @open.at_edge(), closing, crossed, kept.edges, witness)
  }

  true
}

// Prepares to offer a long ring, without changing which rings are kept. An offer adds one witness
// to all the others that the ring crosses. If those are many and small, that leaves a few edges in
// all of them, and each later ring pays for the whole lot. Adding each to the one before it keeps
// them apart, and leaves the ring crossing only the last. But it can double their sizes, so it
// doesn't suit large ones.
internal fn Sieve.chain_crossed(edit self, edges: [Int]) {
  proved require walks.are_edges(@graph.edges, edges)
  claim never panics
  claim @is_as_good_as(old self)

  crossed = @open.crossed_by(edges)
  total_size = crossed.sum(witness => i128(@open.rough_size(witness)))
  if crossed.is_empty() or total_size / crossed.size > crossed.size / chain_ratio { return }
  prove every witness in crossed { is_open(@open.at_edge(), witness) } by {
    crossed_has_an_edge(@open.at_edge(), edges, witness)
  }

  for at in 1..crossed.size {
    invariant @is_as_good_as(old self)
    invariant every later in at - 1..crossed.size { is_open(@open.at_edge(), crossed[later]) }

    @add_witness(crossed[at], crossed[at - 1])
  }
}

// How many times the crossed witnesses have to outnumber their mean size. It only affects speed.
const chain_ratio = 64

fn Sieve.add_witness(edit self, source: Int, target: Int) {
  proved require source != target
    and is_open(@open.at_edge(), source)
    and is_open(@open.at_edge(), target)
  claim never panics
  claim @is_as_good_as(old self)
    and is_added((old self).open.at_edge(), @open.at_edge(), source, [target])

  spec before = @open.at_edge()
  @open.add_to_each(source, [target])
  proof same_catch(@rings, @graph, before, @open.at_edge(), source, target)
  proof if (old self).can_be_filled() {
    same_loops(@graph, before, @open.at_edge(), @open.count(), @closed, source, target)
  }
}

// Lists a turn under each edge of the witness that was closed in it.
fn mark_closed(edit closed_at: List<List<Int>>, edges: [Int], number: Size) {
  proved require lists_below(closed_at, number) and edges.all_distinct(edge => edge)
  claim lists_below(closed_at, number + 1) and closed_at.size == old closed_at.size
  claim every edge: Int {
    every other: Int {
      has_edge(closed_at, other, edge)
        == (has_edge(old closed_at, other, edge) or (other == number and edges.has(edge)))
    }
  }

  for at, edge in edges {
    invariant closed_at.size == old closed_at.size
    invariant every other in 0..closed_at.size {
      closed_at[other]
        == if edges[..at].has(other) {
          (old closed_at)[other] + [number]
        } else {
          (old closed_at)[other]
        }
    }

    closed_at[edge].push(number)
  }
}

// Gives up `rings` and `turns`, which are all that a basis needs.
internal fn Sieve.finish(take self) -> (List<Ring>, Turns) {
  claim identical(result.0, old @rings)
  claim result.1.are_of(result.0) and result.1.closed_at.size == old @graph.edges.size

  (take @rings, take @turns)
}
