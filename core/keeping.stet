// Completes a caller's loops to a basis, as lightly as it can be done.
//
// It takes no search of its own. A loop is composed of rings of a lightest basis that weigh no more
// than it does, so if it's new, then so is one of them. Offering just those rings, lightest first,
// is therefore as good as offering every loop of the graph.

import ./composing { are_independent, can_compose, compose_every_loop }
import ./exchange { are_greedy_from }
import ./graphs { Edge, Graph }
import ./lightest
import ./loops { KeepReason, is_left_of, is_true_of, ring_of }
import ./parity
import ./pieces { are_chords, each_closes_a_loop }
import ./ring { Ring }
import ./sieve { Sieve, none_missing, some_missing }
import ./walks { Path, is_loop }

// `position` is that of the first loop in the caller's list that can't be kept, counting from 0.
pub data KeepError { position: Int, reason: KeepReason }

pub KeepError is Shown {
  fn text(self) -> Text { "loop {@position} can't be kept: {@reason}" }
}

// Whether the first rings are exactly the kept loops, in their order.
pub spec fn start_with(rings: [Ring], edges: [Edge], kept: [List<Int>]) -> Bool {
  kept.size <= rings.size and every at, numbers in kept {
    is_loop(edges, numbers) and rings[at].is_in(edges) and is_left_of(rings[at].edges, numbers)
  }
}

// Whether the loops before the error's are independent rings, and its reason is true of the next.
pub spec fn is_first_fault(error: KeepError, edges: [Edge], kept: [List<Int>]) -> Bool {
  any before: List<Ring> { is_fault_after(before, error, edges, kept) }
}

pub spec fn is_fault_after(
  before: [Ring],
  error: KeepError,
  edges: [Edge],
  kept: [List<Int>],
) -> Bool {
  before.size == error.position < kept.size
    and start_with(before, edges, kept[..before.size])
    and are_independent(before)
    and is_true_of(error.reason, edges, before, kept[before.size])
}

// The loops are usually quick to take in the caller's order. If that makes more than `most_large`
// witnesses large, it starts again in another, which never changes the answer.
internal fn choose_rings(graph: Graph, kept: [List<Int>], most_large: Int = 200) -> Sieve
    fails KeepError {
  claim if succeeds {
    has_real_rings(graph, result)
      and result.missing_count() == 0
      and start_with(result.rings, graph.edges, kept)
      and are_greedy_from(result.rings, graph.edges, kept.size)
  }

  claim if fails KeepError(error) { is_first_fault(error, graph.edges, kept) }

  chords = least_used_chords(graph, kept)
  var sieve = Sieve(graph, chords)
  keep_more(graph, edit sieve, kept, most_large)
  if sieve.rings.size < kept.size {
    sieve = head_start(graph, chords, kept)
    keep_more(graph, edit sieve, kept, Int.max_value())
  }

  proof none_missing(sieve)
  if sieve.missing_count() > 0 { complete(graph, edit sieve) }
  sieve
}

spec fn has_real_rings(graph: Graph, sieve: Sieve) -> Bool {
  sieve.is_for(graph) and every ring in sieve.rings { ring.is_in(graph.edges) }
}

// Whether the sieve has the first few kept loops, and can go on to take the rest.
spec fn has_start_of(graph: Graph, sieve: Sieve, kept: [List<Int>]) -> Bool {
  has_real_rings(graph, sieve)
    and sieve.can_be_filled()
    and sieve.rings.size <= kept.size
    and start_with(sieve.rings, graph.edges, kept[..sieve.rings.size])
}

// Takes the rest of the loops in order, unless too many witnesses become large first.
fn keep_more(graph: Graph, edit sieve: Sieve, kept: [List<Int>], most_large: Int) fails KeepError {
  proved require has_start_of(graph, sieve, kept)
  claim if succeeds {
    has_start_of(graph, sieve, kept)
      and (sieve.rings.size == kept.size or sieve.open.large_count() > most_large)
  }

  claim if fails KeepError(error) { is_first_fault(error, graph.edges, kept) }

  for position in sieve.rings.size..kept.size {
    invariant sieve.rings.size == position and has_start_of(graph, sieve, kept)

    if sieve.open.large_count() > most_large { return }
    keep(graph, edit sieve, kept[position]) catch reason { fail KeepError { position, reason } }
  }
}

// A sieve that has all the loops, or if they can't be kept, most of those before the first fault.
// Taking them out of order finds some redundant loop, so it tries again with those before that one.
// If there are several, it backs away faster each time.
fn head_start(graph: Graph, chords: [Int], kept: [List<Int>]) -> Sieve {
  proved require are_chords(graph, chords) and each_closes_a_loop(graph, chords)
  claim has_start_of(graph, result, kept)

  var rings = List<Ring>()
  for position, edges in kept {
    invariant rings.size == position and start_with(rings, graph.edges, kept[..position])

    rings.push(ring_of(graph, edges) catch _ { break })
  }

  var count = min(rings.size, chords.size), margin = 0
  loop {
    decreases count

    return Sieve.of_rings(graph, chords, rings[..count]) catch redundant {
      count = max(redundant.number - margin, 0)
      margin = min(2 * margin + rings.size / 64 + 1, rings.size)
      continue
    }
  }
}

// Makes a loop the sieve's next ring.
fn keep(graph: Graph, edit sieve: Sieve, edges: [Int]) fails KeepReason {
  proved require has_real_rings(graph, sieve) and sieve.can_be_filled()
  spec before = old sieve.rings
  claim if succeeds {
    has_real_rings(graph, sieve)
      and sieve.can_be_filled()
      and sieve.rings.size == before.size + 1
      and identical(sieve.rings[..before.size], before)
      and is_loop(graph.edges, edges)
      and is_left_of(sieve.rings[before.size].edges, edges)
  }

  claim if fails KeepReason(reason) { is_true_of(reason, graph.edges, before, edges) }

  ring = ring_of(graph, edges)
  proof if can_compose(before, ring.edges) { composing.compose_sum(before, ring.edges, [], edges) }

  sieve.chain_crossed(ring.edges)
  if not sieve.offer(ring) { fail :redundant }
}

// Adds the rings that are missing, from a lightest basis.
fn complete(graph: Graph, edit sieve: Sieve) {
  proved require has_real_rings(graph, sieve) and sieve.can_be_filled()
  spec kept = old sieve.rings
  claim has_real_rings(graph, sieve) and sieve.missing_count() == 0
  claim are_greedy_from(sieve.rings, graph.edges, kept.size)
    and identical(sieve.rings[..kept.size], kept)

  chosen = lightest.choose_rings(graph)
  proof none_missing(chosen)
  (rings, _) = chosen.finish()
  spec offers = rings
  for at, ring in take rings {
    invariant has_real_rings(graph, sieve) and sieve.can_be_filled()

    // Each ring that was added was the lightest new one.
    invariant are_greedy_from(sieve.rings, graph.edges, kept.size)
      and identical(sieve.rings[..kept.size], kept)

    // The sieve composes the earlier offers, and they compose every loop that's lighter than this.
    invariant every done in offers[..at] { can_compose(sieve.rings, done.edges) }

    proof exchange.compose_as_far(sieve.rings, offers[..at], graph.edges, ring.weight - 1)
    spec before = sieve.rings
    sieve.chain_crossed(ring.edges)
    _ = sieve.offer(ring)
    proof lightest.compose_offered(before, sieve.rings, offers[at], offers[at].edges)
  }

  prove every path: Path {
    if is_loop(graph.edges, path.edges) { can_compose(sieve.rings, path.edges) }
  } by {
    exchange.compose_through(sieve.rings, offers, path.edges)
  }

  proof none_missing(sieve)
  proof if sieve.missing_count() > 0 { some_missing(sieve) }
}

// The edges outside a spanning forest that follows the kept loops where it can. Any forest would
// do, but with this one they cross few witnesses, which keeps the witnesses small.
fn least_used_chords(graph: Graph, kept: [List<Int>]) -> List<Int> {
  claim are_chords(graph, result) and each_closes_a_loop(graph, result)

  var use_counts = List.filled(graph.edges.size, 0)
  for position, numbers in kept {
    edges = parity.odd_items(numbers)
    for at, edge in edges {
      invariant every other, count in use_counts {
        0 <= count <= position + Int(edges[..at].has(other))
      }

      // The loops haven't been checked yet.
      if edit use_counts.get(edge) is some(count) { count += 1 }
    }
  }

  var order = lightest.lightest_first(graph)
  order.sort_by_int(edge => -use_counts[edge])
  lightest.chords_of(graph, order)
}
