// What the stored witnesses stand for. None of this is compiled.

part of open_witnesses

spec fn OpenWitnesses.has(self, witness: Int, edge: Int) -> Bool {
  if not 0 <= witness < @slots.size or not 0 <= edge < @large_at.size { return false }
  slot = @slots[witness] else return has_edge(@small_at, witness, edge)
  @large_at[edge].has(slot)
}

// For each edge, the witnesses that have it, in ascending order.
internal spec fn OpenWitnesses.at_edge(self) -> [List<Int>] {
  opaque

  claim result.size == @small_at.size and every open in result { is_ascending(open) }
  claim every edge: Int {
    every witness: Int { has_edge(result, witness, edge) == @has(witness, edge) }
  }

  range_list(0, @small_at.size).map(edge => {
    range_list(0, @slots.size).filter(witness => @has(witness, edge))
  })
}

spec fn OpenWitnesses.has_same_edges(self, other: OpenWitnesses) -> Bool {
  @small.size == other.small.size and @small_at.size == other.small_at.size and every edge: Int {
    every witness: Int { @has(witness, edge) == other.has(witness, edge) }
  }
}

spec fn set_has_edge(witnesses: [Set<Int>], witness: Int, edge: Int) -> Bool {
  0 <= witness < witnesses.size and witnesses[witness].has(edge)
}

// The two ways of storing the small witnesses agree.
spec fn is_index_of(open_at: [List<Int>], witnesses: [Set<Int>]) -> Bool {
  (every open in open_at { is_ascending(open) }) and every edge: Int {
    every witness: Int {
      has_edge(open_at, witness, edge) == set_has_edge(witnesses, witness, edge)
    }
  }
}

// The two ways of storing the slots agree.
spec fn are_slots_of(slots: [Size?], large: [Int]) -> Bool {
  (every slot, witness in large { 0 <= witness < slots.size and slots[witness] == some(slot) })
    and every witness, place in slots {
      if place is some(slot) { slot < large.size and large[slot] == witness }
    }
}

spec fn have_slots_below(large_at: [BitSet], end: Int) -> Bool {
  every slots in large_at {
    every slot: Int {
      if slots.has(slot) { 0 <= slot < end }
    }
  }
}
