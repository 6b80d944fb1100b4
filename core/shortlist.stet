// The candidates that one round of the search has found.

// A closed walk from `start`.
internal data Candidate { weight: Int, start: Int, edges: List<Int> }

internal type Shortlist {
  // Candidates that are heavier than this are left for a later round.
  internal readonly limit: Int,
  // Two candidates that cross the same witnesses differ only by rings that are already chosen, so
  // just the lighter one is worth keeping.
  by_crossed: Map<List<Int>, Candidate>,
}

internal fn Shortlist.new(limit: Int) -> Shortlist { Shortlist { limit, by_crossed: Map() } }

// Whether a candidate that crosses these witnesses is new, and the lightest of its kind so far.
internal fn Shortlist.wants(self, crossed: [Int], weight: Int) -> Bool {
  if crossed.is_empty() or weight > @limit { return false }
  rival = @by_crossed.get(crossed) else return true
  weight < rival.weight
}

internal fn Shortlist.add(edit self, take crossed: List<Int>, take candidate: Candidate) {
  @by_crossed[crossed] = candidate
}

internal fn Shortlist.lightest_first(take self) -> List<Candidate> {
  var candidates = List<Candidate>()
  for _, candidate in take @by_crossed { candidates.push(candidate) }
  candidates.sort_by_int(candidate => candidate.weight)
  candidates
}
