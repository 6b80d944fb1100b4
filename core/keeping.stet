// Completes a caller's loops to a basis, as lightly as it can be done.
//
// It takes no search of its own. A loop is composed of rings of a lightest basis that weigh no more
// than it does, so if it's new, then so is one of them. Offering just those rings, lightest first,
// is therefore as good as offering every loop of the graph.

import ./graphs { Graph }
import ./lightest
import ./loops { KeepReason, ring_of }
import ./sieve { Sieve }

// `position` is that of the first loop in the caller's list that can't be kept, counting from 0.
pub data KeepError { position: Int, reason: KeepReason }

pub KeepError is Shown {
  fn text(self) -> Text { "loop {@position} can't be kept: {@reason}" }
}

internal fn choose_rings(graph: Graph, kept: [List<Int>]) -> Sieve fails KeepError {
  var sieve = Sieve(graph, lightest.heavy_chords(graph))
  for position, edges in kept {
    ring = ring_of(graph, edges) catch reason { fail KeepError { position, reason } }
    if not sieve.offer(ring) { fail KeepError { position, reason: :redundant } }
  }

  if sieve.missing_count() > 0 { complete(graph, edit sieve) }
  sieve
}

fn complete(graph: Graph, edit sieve: Sieve) {
  (rings, _) = lightest.choose_rings(graph).finish()
  for ring in take rings { _ = sieve.offer(ring) }
}
