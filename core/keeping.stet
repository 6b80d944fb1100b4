// Completes a caller's loops to a basis, as lightly as it can be done.
//
// It takes no search of its own. A loop is composed of rings of a lightest basis that weigh no more
// than it does, so if it's new, then so is one of them. Offering just those rings, lightest first,
// is therefore as good as offering every loop of the graph.

import ./graphs { Graph }
import ./lightest
import ./loops { KeepReason, ring_of }
import ./sieve { Sieve }

// `position` is that of the first loop in the caller's list that can't be kept, counting from 0.
pub data KeepError { position: Int, reason: KeepReason }

pub KeepError is Shown {
  fn text(self) -> Text { "loop {@position} can't be kept: {@reason}" }
}

internal fn choose_rings(graph: Graph, kept: [List<Int>]) -> Sieve fails KeepError {
  var sieve = Sieve(graph, least_used_chords(graph, kept))
  for position, edges in kept {
    ring = ring_of(graph, edges) catch reason { fail KeepError { position, reason } }
    sieve.chain_crossed(ring.edges)
    if not sieve.offer(ring) { fail KeepError { position, reason: :redundant } }
  }

  if sieve.missing_count() > 0 { complete(graph, edit sieve) }
  sieve
}

fn complete(graph: Graph, edit sieve: Sieve) {
  (rings, _) = lightest.choose_rings(graph).finish()
  for ring in take rings {
    sieve.chain_crossed(ring.edges)
    _ = sieve.offer(ring)
  }
}

// The edges outside a spanning forest that follows the kept loops where it can. Any forest would
// do, but with this one they cross few witnesses, which keeps the witnesses small.
fn least_used_chords(graph: Graph, kept: [List<Int>]) -> List<Int> {
  var use_counts = List.filled(graph.edges.size, 0)
  for edges in kept {
    for edge in edges {
      // The loops haven't been checked yet.
      if edit use_counts.get(edge) is some(count) { count += 1 }
    }
  }

  var order = lightest.lightest_first(graph)
  order.sort_by_int(edge => -use_counts[edge])
  lightest.chords_of(graph, order)
}
