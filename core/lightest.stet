// Chooses the lightest independent rings, by Horton's method: offer candidates lightest first, and
// keep each that the earlier ones can't compose.
//
// Every root's whole tree would give nodes x edges candidates. But most rings are light, so the
// search goes in rounds, each with twice the weight limit of the last. The first rounds grow many
// small trees, and the later ones grow large trees from the few roots that can still give a new
// ring.

import ./forest { Forest }
import ./graphs { Graph }
import ./path_trees
import ./ring { Ring }
import ./shortlist { Shortlist }
import ./sieve { Sieve }

// Dense graphs have far more light candidates than rings, so a round keeps only a few for each ring
// that's missing. These numbers affect the time and memory, and never the weight of the basis.
internal fn choose_rings(graph: Graph) -> Sieve {
  choose_with_room(graph, missing => 2 * missing + 500)
}

fn choose_with_room(graph: Graph, room_for: fn(Int) -> Int) -> Sieve {
  var sieve = Sieve(graph.edges.size, Forest.breadth_first(graph).chords), limit = 0
  while sieve.missing_count() > 0 {
    var shortlist = Shortlist(limit, room_for(sieve.missing_count()))
    path_trees.find_candidates(graph, sieve, roots(graph, sieve), edit shortlist)
    was_trimmed = shortlist.limit < limit
    for candidate in shortlist.lightest_first() {
      _ = sieve.offer(Ring.along(graph, candidate.start, candidate.edges))
    }

    if sieve.missing_count() > 0 and not was_trimmed { limit = next_limit(graph, limit) }
  }

  sieve
}

// A new ring crosses an open witness, so it's enough to have one end of each edge that's in one.
fn roots(graph: Graph, sieve: Sieve) -> List<Int> {
  var roots = Set<Int>()
  for number, edge in graph.edges {
    if not sieve.open_at[number].is_empty() and not roots.has(edge.b) { roots.add(edge.a) }
  }

  roots.keys()
}

fn next_limit(graph: Graph, limit: Int) -> Int {
  if limit == graph.total_weight { panic("no ring is heavier than its whole graph") }
  limit + min(max(limit, 1), graph.total_weight - limit)
}
