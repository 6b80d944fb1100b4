// Chooses the lightest independent rings, by Horton's method: offer candidates lightest first, and
// keep each that the earlier ones can't compose.
//
// Every root's whole tree would give nodes x edges candidates. But most rings are light, so the
// search goes in rounds, each with twice the weight limit of the last. The first rounds grow many
// small trees, and the later ones grow large trees from the few roots that can still give a new
// ring.

part proofs/lightest

import splitmix
import ./composing { can_compose }
import ./exchange { are_greedy, compose_up_to }
import ./forest { Forest }
import ./graphs { Graph }
import ./path_trees { are_candidates, are_enough_roots, is_complete }
import ./pieces { Pieces, are_chords, each_closes_a_loop }
import ./ring { Ring }
import ./shortlist { Candidate, Room, Shortlist }
import ./sieve {
  Sieve, compose_the_rest, compose_uncaught, crossing_is_new, is_index_for, lists_crossed,
  none_missing, some_missing,
}
import ./walks { Path, is_circuit, is_loop }
import ./weightless

// Dense graphs have far more light candidates than rings, so a round keeps only a few for each ring
// that's missing. These numbers affect the time and memory, and never the weight of the basis.
internal fn choose_rings(graph: Graph) -> Sieve {
  claim result.is_for(graph) and result.missing_count() == 0
  claim every ring in result.rings { ring.is_in(graph.edges) }
  claim are_greedy(result.rings, graph.edges)

  choose_with_room(graph, missing => 2 * missing + 500)
}

// A graph has no more rings than edges.
type RingCount = Int where 0 <= it <= 1 << 30

fn choose_with_room(graph: Graph, room_for: fn(RingCount) -> Room) -> Sieve {
  claim result.is_for(graph) and result.missing_count() == 0
  claim every ring in result.rings { ring.is_in(graph.edges) }
  claim are_greedy(result.rings, graph.edges)

  var sieve = Sieve(graph, heavy_chords(graph))
  offer_weightless(graph, edit sieve, room_for)
  fill(graph, edit sieve, room_for)
  sieve
}

// A weight limit can't keep a tree small among edges that weigh nothing, and their rings all tie.
// So those rings come from a search of their own, which counts edges instead.
fn offer_weightless(graph: Graph, edit sieve: Sieve, room_for: fn(RingCount) -> Room) {
  proved require is_greedy(graph, sieve) and sieve.can_be_filled()
  claim is_greedy(graph, sieve) and sieve.can_be_filled()

  numbers = weightless.edges_of(graph)
  if numbers.is_empty() { return }
  part = weightless.part_of(graph, numbers)
  var shortest = Sieve(part, heavy_chords(part))
  fill(part, edit shortest, room_for)
  for ring in shortest.rings { _ = sieve.offer(ring.in_whole(graph, part, numbers)) }
}

// Runs rounds until no ring is missing.
fn fill(graph: Graph, edit sieve: Sieve, room_for: fn(RingCount) -> Room) {
  proved require is_greedy(graph, sieve) and sieve.can_be_filled()
  claim is_greedy(graph, sieve) and sieve.missing_count() == 0

  var limit = 0, was_trimmed = false
  while sieve.missing_count() > 0 {
    decreases (sieve.missing_count(), graph.total_weight - limit)

    // Each ring so far was the lightest new one, and each that's missing can still be found.
    invariant is_greedy(graph, sieve) and sieve.can_be_filled() and 0 <= limit <= graph.total_weight

    var shortlist = Shortlist(limit, room_for(sieve.missing_count()))
    open_at = sieve.open.list_by_edge()
    var order = roots(graph, open_at, limit)
    if was_trimmed { scramble(graph, edit order, sieve.rings.size) }
    path_trees.find_candidates(graph, open_at, order, edit shortlist)
    was_trimmed = shortlist.limit < limit
    offer_all(graph, edit sieve, shortlist)
    if sieve.missing_count() > 0 and not was_trimmed {
      proof if limit == graph.total_weight {
        exchange.compose_all(graph, sieve.rings)
        some_missing(sieve)
      }

      limit = next_limit(graph, limit)
    }
  }

  proof none_missing(sieve)
}

// Offers a round's candidates, lightest first.
fn offer_all(graph: Graph, edit sieve: Sieve, take shortlist: Shortlist) {
  proved require is_greedy(graph, sieve)
  proved require are_candidates(graph, sieve.open.at_edge(), shortlist)
    and is_complete(graph, sieve.open.at_edge(), shortlist)
  claim is_greedy(graph, sieve) and compose_up_to(sieve.rings, graph.edges, old shortlist.limit)
  claim sieve.missing_count()
    <= (old sieve).missing_count() - Int(not (old shortlist).by_crossed.is_empty())
  claim if (old sieve).can_be_filled() { sieve.can_be_filled() }

  spec listed = shortlist
  candidates = shortlist.lightest_first()
  prove every candidate in candidates {
    is_circuit(graph.edges, candidate.start, candidate.edges)
      and walks.has_no_repeat(candidate.edges)
      and candidate.weight == walks.weight_of(graph.edges, candidate.edges)
      and 0 <= candidate.weight <= listed.limit + 1
  }

  for at, candidate in candidates {
    // The candidates were listed by the witnesses that were open when the round began.
    invariant is_greedy(graph, sieve)
      and compose_the_rest(sieve.rings, graph.edges, (old sieve).open.at_edge())

    // The first candidate is always kept, so a round that was trimmed still makes progress.
    invariant if at == 0 {
      identical(sieve, old sieve)
    } else {
      sieve.missing_count() < (old sieve).missing_count()
    }

    invariant every done in candidates[..at] { can_compose(sieve.rings, done.edges) }

    proof compose_lighter(graph, old sieve, listed, sieve, candidate.weight - 1)
    ring = Ring.along(graph, candidate.start, candidate.edges)
    prove ring.weight == candidate.weight
    proof if at == 0 { first_is_new(graph, sieve, listed, candidate, ring) }
    spec (before, offered) = (sieve.rings, ring)
    _ = sieve.offer(ring)
    proof compose_offered(before, sieve.rings, offered, candidate.edges)
  }

  proof compose_lighter(graph, old sieve, listed, sieve, listed.limit)
}

// The edges outside a minimum spanning forest. Any forest would do, but witnesses are made of its
// chords, and shortest paths seldom cross these heavy ones. Most ties go to a breadth-first
// forest, which keeps the witnesses small.
fn heavy_chords(graph: Graph) -> List<Int> {
  claim are_chords(graph, result) and each_closes_a_loop(graph, result)

  chords_of(graph, lightest_first(graph))
}

// The edges that a spanning forest leaves out, if it takes each that it can in this order.
internal fn chords_of(graph: Graph, order: [Int]) -> List<Int> {
  proved require has_each_edge(graph, order)
  claim are_chords(graph, result) and each_closes_a_loop(graph, result)

  var joined = Pieces(graph.node_count, graph.edges), chords = List<Int>()
  for at, edge in order {
    invariant chords.all_distinct(chord => chord)
      and every chord in chords { order[..at].has(chord) and not joined.tree.has(chord) }
    invariant every number in joined.tree { order[..at].has(number) }
    invariant joined.tree.size + chords.size == at and walks.are_edges(graph.edges, chords)
    invariant every done in order[..at] {
      joined.has_joined(done) and (joined.tree.has(done) or chords.has(done))
    }

    if not joined.join(edge) { chords.push(edge) }
  }

  proof {
    pieces.all_joined(joined)
    pieces.leave_out(graph, joined.tree, chords)
    pieces.close_loops(graph, joined, chords)
  }

  chords
}

// All the edges' numbers by weight. Ties go to the edges that aren't at a junction, and then to
// those of a breadth-first forest.
internal fn lightest_first(graph: Graph) -> List<Int> {
  claim has_each_edge(graph, result)

  var is_shallow = List.filled(graph.edges.size, true)
  for chord in Forest.breadth_first(graph).chords { is_shallow[chord] = false }
  var order = List<Int>(), deep = List<Int>()
  for edge in 0..graph.edges.size {
    invariant order.size + deep.size == edge and every number in order + deep { 0 <= number < edge }
    invariant (order + deep).all_distinct(number => number)

    if is_shallow[edge] { order.push(edge) } else { deep.push(edge) }
  }

  order.append(deep)
  order.sort_by_int(edge => Int(is_at_junction(graph, edge)))
  order.sort_by_int(edge => graph.edges[edge].weight)
  order
}

// Whether one end of an edge has far more edges than the other. Roots are ends of chords, so with
// the chords there, a junction is the one root for all the traverses that leave it.
fn is_at_junction(graph: Graph, edge: Int) -> Bool {
  proved require 0 <= edge < graph.edges.size

  (a, b) = (graph.degree(graph.edges[edge].a), graph.degree(graph.edges[edge].b))
  max(a, b) > 4 * min(a, b)
}

// A new ring crosses an open witness, so it's enough to have one end of each edge that's in one
// and is within the limit. Hubs are roots too, and go first, or else every tree near one would scan
// all its edges.
fn roots(graph: Graph, open_at: [List<Int>], limit: Int) -> List<Int> {
  proved require is_index_for(graph, open_at)
  claim never panics
  claim result.all_distinct(root => root) and are_enough_roots(graph, open_at, result, limit)
  claim every root in result { 0 <= root < graph.node_count }

  var roots = Set<Int>()
  for node in 0..graph.node_count {
    if graph.is_hub(node) { roots.add(node) }
  }

  for number, edge in graph.edges {
    invariant every root in roots { 0 <= root < graph.node_count }
    invariant every done, each in graph.edges[..number] {
      open_at.get(done) is some(open)
        and (open.is_empty() or each.weight > limit or roots.has(each.a) or roots.has(each.b))
    }

    if open_at[number].is_empty() or edge.weight > limit { continue }
    if roots.has(edge.a) or roots.has(edge.b) { continue }
    roots.add(graph.busier_end(number))
  }

  nodes = roots.keys()
  prove every node in nodes { 0 <= node < graph.node_count }
  nodes.sorted_by(node => -graph.degree(node))
}

// When many rings tie, the first few roots fill the shortlist. If those are alike, as they are in a
// graph that's numbered naturally, most of their candidates compose each other, and round after
// round adds little. So the roots are drawn at random instead, in proportion to their edges, which
// still brings a hub up early.
fn scramble(graph: Graph, edit roots: List<Int>, seed: Size) {
  proved require every root in roots { 0 <= root < graph.node_count }
  claim never panics
  claim is_permutation(roots, old roots)

  salt = splitmix.mix(u64(seed))
  roots.sort_by_int(root => Int(splitmix.mix(salt ^ u64(root)) >> 1) / (graph.degree(root) + 1))
}

fn next_limit(graph: Graph, limit: Int) -> Int {
  proved require 0 <= limit < graph.total_weight
  claim limit < result <= graph.total_weight

  limit + min(max(limit, 1), graph.total_weight - limit)
}
