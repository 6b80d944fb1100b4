// The candidates that one round of the search has found.

// A closed walk from `start`.
internal data Candidate { weight: Int, start: Int, edges: List<Int> }

internal type Shortlist {
  // Candidates that are heavier than this are left for a later round.
  internal readonly limit: Int,
  // Two candidates that cross the same witnesses differ only by rings that are already chosen, so
  // just the lighter one is worth keeping.
  internal readonly by_crossed: Map<List<Int>, Candidate>,
  // How many candidates are kept when the list gets too long.
  room: Room,
}
  claim every _, candidate in @by_crossed { 0 <= candidate.weight <= @limit + 1 }

// With room for one, a round still finds the lightest ring that's missing.
internal type Room = Int where 1 <= it <= 1 << 32

internal fn Shortlist.new(limit: Int, room: Room) -> Shortlist {
  claim result.limit == limit and result.by_crossed.is_empty()

  Shortlist { limit, by_crossed: Map(), room }
}

// Whether a candidate that crosses these witnesses is new, and the lightest of its kind so far.
internal fn Shortlist.wants(self, crossed: [Int], weight: Int) -> Bool {
  if crossed.is_empty() or weight > @limit { return false }
  rival = @by_crossed.get(crossed) else return true
  weight < rival.weight
}

// Whether this has all that an earlier list had, or something lighter, as far as its limit goes.
// A list's limit only falls once it has a candidate, and it never becomes empty again.
internal spec fn Shortlist.keeps(self, earlier: Shortlist) -> Bool {
  (not @by_crossed.is_empty() or (@limit == earlier.limit and earlier.by_crossed.is_empty()))
    and @limit <= earlier.limit
    and every crossed, candidate in earlier.by_crossed { @has_up_to(crossed, candidate.weight) }
}

internal spec fn Shortlist.has_up_to(self, crossed: [Int], weight: Int) -> Bool {
  weight > @limit or (@by_crossed.get(crossed) is some(kept) and kept.weight <= weight)
}

internal fn Shortlist.add(edit self, take crossed: List<Int>, take candidate: Candidate) {
  proved require @wants(crossed, candidate.weight) and candidate.weight >= 0
  claim never panics
  claim @keeps(old self) and @has_up_to(old crossed, old candidate.weight)
  claim every key, kept in @by_crossed {
    (key == old crossed and kept == old candidate) or (old @by_crossed).get(key) == kept
  }

  claim not @by_crossed.is_empty()

  @by_crossed[crossed] = candidate
  if @by_crossed.size > 2 * @room { @trim() }
}

// Keeps the lightest candidates, and from then on only takes ones that are lighter than the
// heaviest of those. So none that's kept is heavier than one that's left out, which the next round
// finds again.
fn Shortlist.trim(edit self) {
  claim @keeps(old self) and not @by_crossed.is_empty()
  claim every key, kept in @by_crossed { (old @by_crossed).get(key) == kept }

  cutoff = @by_crossed.map((_, candidate) => candidate.weight).sorted()[@room - 1]
  prove any _, candidate in @by_crossed { candidate.weight == cutoff }
  room_for_ties = @room - @by_crossed.count((_, candidate) => candidate.weight < cutoff)
  ties = @first_of_weight(cutoff, room_for_ties)
  prove any crossed, candidate in @by_crossed { candidate.weight < cutoff or ties.has(crossed) }
  spec before = @by_crossed
  @by_crossed.retain(
    (crossed, candidate) => candidate.weight < cutoff
      or (candidate.weight == cutoff and ties.has(crossed))
  )
  prove every crossed, candidate in before {
    if candidate.weight < cutoff or ties.has(crossed) { @by_crossed.get(crossed) == candidate }
  }

  @limit = cutoff - 1
}

// The keys of the first few candidates that have this weight.
fn Shortlist.first_of_weight(self, weight: Int, most: Int) -> Set<List<Int>> {
  claim every crossed in result {
    @by_crossed.get(crossed) is some(candidate) and candidate.weight == weight
  }

  claim if most > 0 and (any _, candidate in @by_crossed { candidate.weight == weight }) {
    not result.is_empty()
  }

  var keys = Set<List<Int>>()
  for crossed, candidate in @by_crossed {
    if candidate.weight == weight and keys.size < most { keys.add(crossed) }
  }

  keys
}

internal fn Shortlist.lightest_first(take self) -> List<Candidate> {
  claim is_permutation(result, (old @by_crossed).values())
  claim every j in 0..result.size {
    every i in 0..j { result[i].weight <= result[j].weight }
  }

  var candidates = List<Candidate>()
  for _, candidate in take @by_crossed { candidates.push(candidate) }
  candidates.sort_by_int(candidate => candidate.weight)
  candidates
}
