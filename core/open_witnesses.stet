// Stores the open witnesses (see sieve.stet), so that they can be read by witness or by edge.
//
// Most witnesses stay *small*, and are kept as lists. But where short rings are tangled, thousands
// come to have a good part of the graph, and each ring adds one to hundreds of others. Those are
// *large*. Each has a slot in a set of bits at every edge, so that one step changes 64 of them.

part proofs/open_witnesses

import bitset { BitSet }
import ./parity { is_ascending }
import ./sieve { crosses, has_edge, is_added, is_one_chord_each, shared_count }

// A witness that's been closed keeps its number, and has no edges.
internal type OpenWitnesses {
  // The edges of each witness, or none once it's large.
  small: List<Set<Int>>,
  // For each edge, the small witnesses that have it, in ascending order.
  small_at: List<List<Int>>,
  // The slot of each witness that's large, and the witness that's in each slot.
  slots: List<Size?>,
  large: List<Int> = [],
  // For each edge, the slots of the large witnesses that have it.
  large_at: List<BitSet>,
}
  claim is_index_of(@small_at, @small)
  claim @slots.size == @small.size and @large_at.size == @small_at.size
  claim are_slots_of(@slots, @large) and have_slots_below(@large_at, @large.size)
  claim every witness in @large {
    every edge: Int { not has_edge(@small_at, witness, edge) }
  }

// Starts with a witness for each chord, which has just that edge.
internal fn OpenWitnesses.new(edge_count: Size, chords: [Int]) -> OpenWitnesses {
  proved require every chord in chords { 0 <= chord < edge_count }
  claim result.count() == chords.size and result.at_edge().size == edge_count
  claim is_one_chord_each(result.at_edge(), chords)

  var small = List<Set<Int>>(), small_at = List.filled(edge_count, List<Int>())
  for at, chord in chords {
    invariant is_one_chord_each(small_at, chords[..at])

    small.push(Set())
    add_to_small(edit small, edit small_at, [chord], [at])
  }

  OpenWitnesses {
    small,
    small_at,
    slots: List.filled(chords.size, none),
    large_at: List.filled(edge_count, BitSet.new()),
  }
}

// This includes those that have been closed.
internal fn OpenWitnesses.count(self) -> Size { @small.size }

// How many have ever been large.
internal fn OpenWitnesses.large_count(self) -> Size { @large.size }

// How many edges a witness has. For a large one it's a guess, which is lower the newer it is.
internal fn OpenWitnesses.rough_size(self, witness: Int) -> Int {
  proved require 0 <= witness < @count()
  claim never panics

  slot = @slots[witness] else return @small[witness].size
  @most_in_small() + @large.size - slot
}

// At this size, a bit for every edge takes about as much memory as the lists do.
fn OpenWitnesses.most_in_small(self) -> Int { 8 + @small_at.size / 256 }

// For each edge, the witnesses that have it, in ascending order.
internal fn OpenWitnesses.list_by_edge(self) -> List<List<Int>> {
  claim never panics
  claim result == @at_edge()

  var lists = @small_at
  for edge, slots in @large_at {
    invariant lists.size == @small_at.size and every other, listed in lists {
      listed == if other < edge { @at_edge()[other] } else { @small_at[other] }
    }

    if not slots.is_empty() { lists[edge] = parity.odd_items(@crossed_by([edge])) }
    prove every witness: Int { lists[edge].has(witness) == @has(witness, edge) }
    proof parity.same_set(lists[edge], @at_edge()[edge])
  }

  lists
}

// The witnesses that these edges cross, once each.
internal fn OpenWitnesses.crossed_by(self, edges: [Int]) -> List<Int> {
  proved require every edge in edges { 0 <= edge < @at_edge().size }
  claim never panics
  claim result.all_distinct(witness => witness)
  claim every witness in result { 0 <= witness < @count() }
  claim every witness: Int { result.has(witness) == crosses(@at_edge(), edges, witness) }

  var met = List<Int>(), slots = BitSet.new()
  for at, edge in edges {
    invariant every witness: Int {
      met.count_of(witness)
        == if @large.has(witness) { 0 } else { shared_count(@at_edge(), edges[..at], witness) }
    }

    invariant every slot: Int {
      slots.has(slot)
        == (0 <= slot < @large.size and crosses(@at_edge(), edges[..at], @large[slot]))
    }

    invariant every witness in met { 0 <= witness < @count() }

    met.extend(@small_at[edge])
    slots.toggle_all(@large_at[edge])
  }

  large = slots.list().map(slot => @large[slot])
  prove every slot, witness in @large { large.has(witness) == slots.has(slot) }
  prove large.all_distinct(witness => witness)
  small = parity.odd_items(met)
  prove every witness in small { not @large.has(witness) and 0 <= witness < @count() }
  small + large
}

fn OpenWitnesses.edges_of(self, witness: Int) -> List<Int> {
  proved require 0 <= witness < @count()
  claim never panics
  claim result.all_distinct(edge => edge)
  claim every edge: Int { result.has(edge) == has_edge(@at_edge(), witness, edge) }

  slot = @slots[witness] else return @small[witness].keys()
  var edges = List<Int>()
  for edge, slots in @large_at {
    invariant is_ascending(edges)
    invariant every other: Int { edges.has(other) == (other < edge and @has(witness, other)) }

    if slots.has(slot) { edges.push(edge) }
  }

  edges
}

// Adds the source to each of the targets, which loses the edges that they share. It returns the
// edges that the source had.
internal fn OpenWitnesses.add_to_each(
  edit self,
  source: Int,
  targets: [Int],
) -> ignorable List<Int> {
  proved require 0 <= source < @count() and targets.all_distinct(target => target)
  proved require every target in targets { 0 <= target < @count() }
  spec before = (old self).at_edge()
  claim never panics
  claim @count() == (old self).count() and @at_edge().size == before.size
  claim is_added(before, @at_edge(), source, targets)
  claim result.all_distinct(edge => edge)
    and every edge: Int { result.has(edge) == has_edge(before, source, edge) }

  edges = @edges_of(source)
  for target in targets {
    invariant @has_same_edges(old self)

    may_outgrow = target != source and @small[target].size + edges.size > @most_in_small()
    if may_outgrow and @slots[target] is none { @make_large(target) }
  }

  small_targets = parity.odd_items(targets.filter(target => @slots[target] is none))
  large_targets = BitSet.of(targets.filter_map(target => @slots[target]))
  prove every witness in 0..@count() {
    small_targets.has(witness) == (targets.has(witness) and @slots[witness] is none)
  }

  prove every slot, witness in @large { large_targets.has(slot) == targets.has(witness) }
  add_to_small(edit @small, edit @small_at, edges, small_targets)
  add_to_large(edit @large_at, edges, large_targets)
  prove every edge: Int {
    every witness: Int {
      @has(witness, edge)
        == ((old self).has(witness, edge) != (edges.has(edge) and targets.has(witness)))
    }
  }

  edges
}

fn OpenWitnesses.make_large(edit self, witness: Int) {
  proved require 0 <= witness < @count() and @slots[witness] is none
  claim never panics
  claim @has_same_edges(old self)

  edges = @edges_of(witness)
  add_to_small(edit @small, edit @small_at, edges, [witness])
  add_to_large(edit @large_at, edges, BitSet.of([@large.size]))
  @small[witness] = Set()
  @slots[witness] = @large.size
  @large.push(witness)
}

fn add_to_small(
  edit small: List<Set<Int>>,
  edit small_at: List<List<Int>>,
  edges: [Int],
  targets: [Int],
) {
  proved require is_index_of(small_at, small) and is_ascending(targets)
  proved require every target in targets { 0 <= target < small.size }
  proved require edges.all_distinct(edge => edge)
    and every edge in edges { 0 <= edge < small_at.size }
  claim is_index_of(small_at, small) and small_at.size == old small_at.size
  claim every edge: Int {
    every witness: Int {
      has_edge(small_at, witness, edge)
        == (has_edge(old small_at, witness, edge) != (edges.has(edge) and targets.has(witness)))
    }
  }

  if targets.is_empty() { return }

  // Finishing one witness before the next keeps its table in the cache.
  for at, target in targets {
    invariant every edge: Int {
      every witness: Int {
        set_has_edge(small, witness, edge)
          == (set_has_edge(old small, witness, edge)
            != (edges.has(edge) and targets[..at].has(witness)))
      }
    }

    toggle_all(edit small[target], edges)
  }

  for at, edge in edges {
    invariant every open in small_at { is_ascending(open) }
    invariant every other: Int {
      every witness: Int {
        has_edge(small_at, witness, other)
          == (has_edge(old small_at, witness, other)
            != (edges[..at].has(other) and targets.has(witness)))
      }
    }

    small_at[edge] = parity.add(small_at[edge], targets)
  }
}

fn toggle_all(edit witness: Set<Int>, edges: [Int]) {
  proved require edges.all_distinct(edge => edge)
  claim every edge: Int {
    witness.has(edge) == ((old witness).has(edge) != edges.has(edge))
  }

  for edge in edges {
    if not witness.add(edge) { _ = witness.swap_remove(edge) }
  }
}

fn add_to_large(edit large_at: List<BitSet>, edges: [Int], slots: BitSet) {
  proved require edges.all_distinct(edge => edge)
  claim large_at.size == old large_at.size and every edge in 0..large_at.size {
    every slot: Int {
      large_at[edge].has(slot)
        == ((old large_at)[edge].has(slot) != (edges.has(edge) and slots.has(slot)))
    }
  }

  for edge in edges { large_at[edge].toggle_all(slots) }
}
