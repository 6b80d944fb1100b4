// Keeps a candidate ring only if the rings already chosen can't compose it.
//
// This is de Pina's method. A *witness* is a set of edges, and a loop *crosses* it if they share an
// odd number. No chosen ring crosses an open witness, so no combination of them does, and a
// candidate that crosses one is new. There's an open witness for each ring that's still missing,
// and between them they catch every new loop.

part proofs/sieve

import ./composing { are_independent, can_compose, compose_every_loop }
import ./graphs { Edge, Graph }
import ./parity
import ./pieces { are_chords, each_closes_a_loop, has_only_chord }
import ./ring { Ring }
import ./walks { Path, is_loop }

internal type Sieve {
  internal readonly rings: List<Ring>,
  // The edges of each witness. It's emptied when a ring closes it.
  witnesses: List<Set<Int>>,
  // For each edge, the open witnesses that have it, in ascending order.
  internal readonly open_at: List<List<Int>>,
  // For each edge, the rings whose witness had it when they closed it, in ascending order. A ring
  // crosses the witness that it closed, and no earlier ring does.
  closed_at: List<List<Int>>,
  internal readonly graph: ProofOnly<Graph>,
  // The witness that each ring closed.
  closed: ProofOnly<List<Int>>,
}
  claim are_independent(@rings)
  claim is_index_of(@open_at, @witnesses)
  // No chosen ring crosses an open witness.
  claim every ring in @rings { crosses_none(@open_at, ring.edges) }
  claim every ring in @rings { is_loop(@graph.edges, ring.edges) }
  claim compose_the_rest(@rings, @graph.edges, @open_at)
  claim is_triangular(@closed_at, @rings)
  claim @open_at.size == @graph.edges.size and @closed_at.size == @graph.edges.size
  claim @closed.size == @rings.size and are_closed(@open_at, @witnesses.size, @closed)

// Starts with a witness for each chord of a spanning forest, since every loop has some chord.
internal fn Sieve.new(graph: Graph, chords: [Int]) -> Sieve {
  proved require are_chords(graph, chords)
  claim result.is_for(graph) and result.rings.is_empty()
  claim if each_closes_a_loop(graph, chords) { result.can_be_filled() }

  edge_count = graph.edges.size
  var open_at = List.filled(edge_count, List<Int>())
  var witnesses = List<Set<Int>>()
  for at, chord in chords {
    invariant open_at.size == edge_count
      and witnesses.size == at
      and is_index_of(open_at, witnesses)
    invariant is_one_chord_each(open_at, chords[..at])

    witnesses.push(Set())
    add_to_each(edit witnesses, edit open_at, Set.of([chord]), [witnesses.size - 1])
  }

  proof chords_catch_all(graph, chords, open_at)
  proof if each_closes_a_loop(graph, chords) { chords_have_loops(graph, chords, open_at) }
  Sieve {
    rings: [],
    witnesses,
    open_at,
    closed_at: List.filled(edge_count, List<Int>()),
    graph: proof_only(graph),
    closed: proof_only([]),
  }
}

// Whether the sieve has this graph's edges, and began with a witness for each of its rings.
internal spec fn Sieve.is_for(self, graph: Graph) -> Bool {
  identical(@graph, graph) and @witnesses.size == graph.ring_count()
}

// Whether each open witness has a loop that crosses it and no other.
internal spec fn Sieve.can_be_filled(self) -> Bool {
  have_loops(@graph, @open_at, @witnesses.size, @closed)
}

// Whether this has the same rings as an earlier sieve, and can go on to find the same others.
internal spec fn Sieve.is_as_good_as(self, earlier: Sieve) -> Bool {
  identical(@rings, earlier.rings)
    and identical(@graph, earlier.graph)
    and @witnesses.size == earlier.witnesses.size
    and (not earlier.can_be_filled() or @can_be_filled())
}

// How many more rings it takes to compose every loop.
internal fn Sieve.missing_count(self) -> Int { @witnesses.size - @rings.size }

// The open witnesses that these edges cross.
fn Sieve.crossed_by(self, edges: [Int]) -> List<Int> {
  claim parity.is_ascending(result)
  claim every witness: Int { result.has(witness) == crosses(@open_at, edges, witness) }

  var met = List<Int>()
  for at, edge in edges {
    invariant every witness: Int {
      met.count_of(witness) == shared_count(@open_at, edges[..at], witness)
    }

    met.extend(@open_at[edge])
  }

  parity.odd_items(met)
}

// Keeps the ring and returns true, unless the rings already chosen can compose it.
internal fn Sieve.offer(edit self, take ring: Ring) -> Bool {
  proved require is_loop(@graph.edges, ring.edges)
  claim never panics
  claim result == not can_compose(old @rings, (old ring).edges)
  claim if (old self).can_be_filled() { @can_be_filled() }
  claim identical(@graph, old @graph) and @witnesses.size == old @witnesses.size
  claim identical(@rings, if result { old @rings + [old ring] } else { old @rings })

  crossed = @crossed_by(ring.edges)
  proof if crossed.is_empty() { compose_uncaught(@rings, @graph.edges, @open_at, ring.edges) }

  // Any of them would do, and the smallest is the least work.
  at = crossed.find_min_by(witness => @witnesses[witness].size) else return false
  closing = crossed[at]
  proof crossing_is_new(@open_at, @rings, ring.edges, closing)
  proof crossed_has_an_edge(@open_at, ring.edges, closing)
  edges = copy @witnesses[closing]
  spec closed_before = @closed_at
  mark_closed(edit @closed_at, edges, @rings.size)
  proof still_triangular(@rings, ring, closed_before, @closed_at, @open_at, closing)

  // This empties the closing witness, and stops the ring crossing the rest.
  spec before = @open_at
  add_to_each(edit @witnesses, edit @open_at, edges, crossed)
  proof still_catch_all(@rings, ring, @graph, before, @open_at, closing, crossed)
  proof if (old self).can_be_filled() {
    still_have_loops(@graph, before, @open_at, @witnesses.size, @closed, closing, crossed)
  }

  @rings.push(ring)
  @closed = proof_only(@closed + [closing])
  prove every kept in @rings {
    every witness: Int { not crosses(@open_at, kept.edges, witness) }
  } by {
    crossings_add(before, @open_at, closing, crossed, kept.edges, witness)
  }

  true
}

// Prepares to offer a long ring, without changing which rings are kept. An offer adds one witness
// to all the others that the ring crosses. If those are many and small, that leaves a few edges in
// all of them, and each later ring pays for the whole lot. Adding each to the one before it keeps
// them apart, and leaves the ring crossing only the last. But it can double their sizes, so it
// doesn't suit large ones.
internal fn Sieve.chain_crossed(edit self, edges: [Int]) {
  proved require walks.are_edges(@graph.edges, edges)
  claim never panics
  claim @is_as_good_as(old self)

  crossed = @crossed_by(edges)
  total_size = crossed.sum(witness => i128(@witnesses[witness].size))
  if crossed.is_empty() or total_size / crossed.size > crossed.size / chain_ratio { return }
  prove every witness in crossed { is_open(@open_at, witness) } by {
    crossed_has_an_edge(@open_at, edges, witness)
  }

  for at in 1..crossed.size {
    invariant @is_as_good_as(old self)
    invariant every later in at - 1..crossed.size { is_open(@open_at, crossed[later]) }

    @add_witness(crossed[at], crossed[at - 1])
  }
}

// How many times the crossed witnesses have to outnumber their mean size. It only affects speed.
const chain_ratio = 64

fn Sieve.add_witness(edit self, source: Int, target: Int) {
  proved require source != target and is_open(@open_at, source) and is_open(@open_at, target)
  claim never panics
  claim @is_as_good_as(old self) and is_added(old @open_at, @open_at, source, [target])

  edges = copy @witnesses[source]
  spec before = @open_at
  add_to_each(edit @witnesses, edit @open_at, edges, [target])
  proof same_catch(@rings, @graph, before, @open_at, source, target)
  proof if (old self).can_be_filled() {
    same_loops(@graph, before, @open_at, @witnesses.size, @closed, source, target)
  }
}

// Lists a ring under each edge of the witness that it closed.
fn mark_closed(edit closed_at: List<List<Int>>, edges: Set<Int>, number: Size) {
  proved require lists_below(closed_at, number)
  claim lists_below(closed_at, number + 1) and closed_at.size == old closed_at.size
  claim every edge: Int {
    every other: Int {
      has_edge(closed_at, other, edge)
        == (has_edge(old closed_at, other, edge) or (other == number and edges.has(edge)))
    }
  }

  for edge in edges {
    invariant closed_at.size == old closed_at.size
    invariant every other in edges { _rest.has(other) or 0 <= other < closed_at.size }
    invariant every other in 0..closed_at.size {
      closed_at[other]
        == if edges.has(other) and not _rest.has(other) {
          (old closed_at)[other] + [number]
        } else {
          (old closed_at)[other]
        }
    }

    closed_at[edge].push(number)
  }
}

// Adds a set of edges to each of the target witnesses, which loses those that it already had.
fn add_to_each(
  edit witnesses: List<Set<Int>>,
  edit open_at: List<List<Int>>,
  edges: Set<Int>,
  targets: [Int],
) {
  proved require is_index_of(open_at, witnesses) and parity.is_ascending(targets)
  claim is_index_of(open_at, witnesses) and open_at.size == old open_at.size
  claim every edge: Int {
    every witness: Int {
      has_edge(open_at, witness, edge)
        == (has_edge(old open_at, witness, edge) != (edges.has(edge) and targets.has(witness)))
    }
  }

  // Finishing one witness before the next keeps its table in the cache.
  for at, target in targets {
    invariant every edge: Int {
      every witness: Int {
        set_has_edge(witnesses, witness, edge)
          == (set_has_edge(old witnesses, witness, edge)
            != (edges.has(edge) and targets[..at].has(witness)))
      }
    }

    toggle_all(edit witnesses[target], edges)
  }

  for edge in edges {
    invariant every open in open_at { parity.is_ascending(open) }
    invariant every other: Int {
      every witness: Int {
        has_edge(open_at, witness, other)
          == (has_edge(old open_at, witness, other)
            != (edges.has(other) and not _rest.has(other) and targets.has(witness)))
      }
    }

    open_at[edge] = parity.add(open_at[edge], targets)
  }
}

fn toggle_all(edit witness: Set<Int>, edges: Set<Int>) {
  claim every edge: Int {
    witness.has(edge) == ((old witness).has(edge) != edges.has(edge))
  }

  for edge in edges {
    if not witness.add(edge) { _ = witness.swap_remove(edge) }
  }
}

// Gives up `rings` and `closed_at`, which are all that a basis needs.
internal fn Sieve.finish(take self) -> (List<Ring>, List<List<Int>>) {
  claim identical(result.0, old @rings)
  claim is_triangular(result.1, result.0) and result.1.size == old @graph.edges.size

  (take @rings, take @closed_at)
}
