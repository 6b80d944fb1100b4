// Keeps a candidate ring only if the rings already chosen can't compose it.
//
// This is de Pina's method. A *witness* is a set of edges, and a loop *crosses* it if they share an
// odd number. No chosen ring crosses an open witness, so no combination of them does, and a
// candidate that crosses one is new. There's an open witness for each ring that's still missing,
// and between them they catch every new loop.

import ./parity
import ./ring { Ring }

internal type Sieve {
  internal readonly rings: List<Ring>,
  // The edges of each witness. It's emptied when a ring closes it.
  witnesses: List<Set<Int>>,
  // For each edge, the open witnesses that have it, in ascending order.
  internal readonly open_at: List<List<Int>>,
  // For each edge, the rings whose witness had it when they closed it, in ascending order. A ring
  // crosses the witness that it closed, and no earlier ring does.
  closed_at: List<List<Int>>,
}

// Starts with a witness for each chord of a spanning forest, since every loop has some chord.
internal fn Sieve.new(edge_count: Size, chords: [Int]) -> Sieve {
  var open_at = List.filled(edge_count, List<Int>())
  for witness, chord in chords { open_at[chord] = [witness] }

  Sieve {
    rings: [],
    witnesses: chords.map(chord => Set.of([chord])),
    open_at,
    closed_at: List.filled(edge_count, List<Int>()),
  }
}

// How many more rings it takes to compose every loop.
internal fn Sieve.missing_count(self) -> Int { @witnesses.size - @rings.size }

// The open witnesses that these edges cross.
fn Sieve.crossed_by(self, edges: [Int]) -> List<Int> {
  var met = List<Int>()
  for edge in edges { met.extend(@open_at[edge]) }
  parity.odd_items(met)
}

// Keeps the ring and returns true, unless the rings already chosen can compose it.
internal fn Sieve.offer(edit self, take ring: Ring) -> Bool {
  crossed = @crossed_by(ring.edges)

  // Any of them would do, and the smallest is the least work.
  at = crossed.find_min_by(witness => @witnesses[witness].size) else return false
  closing = copy @witnesses[crossed[at]]

  // Adding that witness to each one that's crossed empties it, and stops the ring crossing the
  // rest.
  for edge in closing {
    @closed_at[edge].push(@rings.size)
    @open_at[edge] = parity.add(@open_at[edge], crossed)
    for witness in crossed {
      if not @witnesses[witness].add(edge) { _ = @witnesses[witness].swap_remove(edge) }
    }
  }

  @rings.push(ring)
  true
}

// Gives up `rings` and `closed_at`, which are all that a basis needs.
internal fn Sieve.finish(take self) -> (List<Ring>, List<List<Int>>) {
  (take @rings, take @closed_at)
}
