// The witnesses of a lightest basis (see sieve.stet), which tell whether a ring is relevant.
//
// No ring of the basis crosses a later ring's witness. So a loop is composed of lighter ones
// exactly when it crosses no *heavy* witness, which is one whose ring weighs at least as much as
// the loop.

import ./parity
import ./ring { Ring }

// A witness has its ring's number.
internal type Witnesses {
  // The weight of each one's ring, in ascending order.
  weights: List<Int>,
  // For each edge, the witnesses that have it, in ascending order.
  at_edge: List<List<Int>>,
}

internal fn Witnesses.new(rings: [Ring], take at_edge: List<List<Int>>) -> Witnesses {
  Witnesses { weights: rings.map(ring => ring.weight), at_edge }
}

// The weight of the heaviest relevant ring, or 0 if there are none.
internal fn Witnesses.heaviest(self) -> Int { @weights.last() else 0 }

// Each edge that's in a witness, with the weight of the heaviest one that has it, heaviest first.
internal fn Witnesses.edges_by_weight(self) -> List<(Int, Int)> {
  var edges = List<(Int, Int)>()
  for edge, numbers in @at_edge {
    if numbers.last() is some(last) { edges.push((edge, @weights[last])) }
  }

  edges.sort_by_int(((_, weight)) => -weight)
  edges
}

// The heavy witnesses that a ring crosses, in ascending order.
internal fn Witnesses.crossed_by(self, ring: Ring) -> List<Int> {
  var met = List<Int>()
  for edge in ring.edges { met.extend(@heavy(@at_edge[edge], ring.weight)) }
  parity.odd_items(met)
}

// Given the witnesses that a path crosses, returns those that it crosses once it has taken another
// edge, if there is one. It leaves out any that aren't heavy for a loop of this weight.
internal fn Witnesses.after_edge(self, crossed: [Int], edge: Int?, weight: Int) -> List<Int> {
  before = @heavy(crossed, weight)
  if edge is some(number) { parity.add(before, @heavy(@at_edge[number], weight)) } else { before }
}

fn Witnesses.heavy(self, numbers: [Int], weight: Int) -> [Int] {
  numbers[numbers.partition_point(number => @weights[number] < weight)..]
}
