// The candidates that one round of the search has found.

// A closed walk from `start`.
internal data Candidate { weight: Int, start: Int, edges: List<Int> }

internal type Shortlist {
  // Candidates that are heavier than this are left for a later round.
  internal readonly limit: Int,
  // Two candidates that cross the same witnesses differ only by rings that are already chosen, so
  // just the lighter one is worth keeping.
  by_crossed: Map<List<Int>, Candidate>,
  // How many candidates are kept when the list gets too long.
  room: Room,
}

// With room for one, a round still finds the lightest ring that's missing.
internal type Room = Int where it >= 1

internal fn Shortlist.new(limit: Int, room: Room) -> Shortlist {
  Shortlist { limit, by_crossed: Map(), room }
}

// Whether a candidate that crosses these witnesses is new, and the lightest of its kind so far.
internal fn Shortlist.wants(self, crossed: [Int], weight: Int) -> Bool {
  if crossed.is_empty() or weight > @limit { return false }
  rival = @by_crossed.get(crossed) else return true
  weight < rival.weight
}

internal fn Shortlist.add(edit self, take crossed: List<Int>, take candidate: Candidate) {
  @by_crossed[crossed] = candidate
  if @by_crossed.size > 2 * @room { @trim() }
}

// Keeps the lightest candidates, and from then on only takes ones that are lighter than the
// heaviest of those. So none that's kept is heavier than one that's left out, which the next round
// finds again.
fn Shortlist.trim(edit self) {
  cutoff = @by_crossed.map((_, candidate) => candidate.weight).sorted()[@room - 1]
  var room_for_ties = @room - @by_crossed.count((_, candidate) => candidate.weight < cutoff)
  @by_crossed.retain((_, candidate) => {
    if candidate.weight != cutoff { return candidate.weight < cutoff }
    room_for_ties -= 1
    room_for_ties >= 0
  })

  @limit = cutoff - 1
}

internal fn Shortlist.lightest_first(take self) -> List<Candidate> {
  var candidates = List<Candidate>()
  for _, candidate in take @by_crossed { candidates.push(candidate) }
  candidates.sort_by_int(candidate => candidate.weight)
  candidates
}
