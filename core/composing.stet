// What it means for rings to compose a loop. None of this is compiled.

import ./graphs { Edge }
import ./parity { cancels }
import ./ring { Ring }
import ./walks { Path, is_loop }

// How many times an edge appears in the rings that have these numbers.
pub spec fn uses_of(edge: Int, rings: [Ring], numbers: [Int]) -> Int {
  numbers.sum(number => if 0 <= number < rings.size {
    rings[number].edges.count_of(edge)
  } else {
    0
  })
}

// Whether the rings that have these numbers combine to give exactly these edges.
pub spec fn composes(rings: [Ring], numbers: [Int], edges: [Int]) -> Bool {
  every edge: Int {
    uses_of(edge, rings, numbers) % 2 == edges.count_of(edge) % 2
  }
}

// Whether any choice of the rings combines to give these edges. Each ring is left out or used.
pub spec fn can_compose(rings: [Ring], edges: [Int]) -> Bool {
  last = rings.last() else return cancels(edges)
  earlier = rings[..rings.size - 1]
  can_compose(earlier, edges) or can_compose(earlier, edges + last.edges)
}

// No ring can be composed of the ones before it.
pub spec fn are_independent(rings: [Ring]) -> Bool {
  every at in 0..rings.size { not can_compose(rings[..at], rings[at].edges) }
}

pub spec fn compose_every_loop(rings: [Ring], edges: [Edge]) -> Bool {
  every path: Path {
    if is_loop(edges, path.edges) { can_compose(rings, path.edges) }
  }
}

// What two composed lists combine to give is composed too.
pub proof fn compose_sum(rings: [Ring], a: [Int], b: [Int], sum: [Int]) {
  require can_compose(rings, a), can_compose(rings, b), cancels(a + b + sum)
  claim can_compose(rings, sum)

  if rings.last() is some(last) {
    spec earlier = rings[..rings.size - 1]
    if can_compose(earlier, a) {
      if can_compose(earlier, b) {
        compose_sum(earlier, a, b, sum)
      } else {
        compose_sum(earlier, a, b + last.edges, sum + last.edges)
      }
    } else if can_compose(earlier, b) {
      compose_sum(earlier, a + last.edges, b, sum + last.edges)
    } else {
      compose_sum(earlier, a + last.edges, b + last.edges, sum)
    }
  }
}

pub proof fn compose_nothing(rings: [Ring], edges: [Int]) {
  require cancels(edges)
  claim can_compose(rings, edges)

  if rings.size > 0 { compose_nothing(rings[..rings.size - 1], edges) }
}

pub proof fn compose_member(rings: [Ring], at: Int) {
  require 0 <= at < rings.size
  claim can_compose(rings, rings[at].edges)

  if at == rings.size - 1 {
    compose_nothing(rings[..at], rings[at].edges + rings[at].edges)
  } else {
    compose_member(rings[..rings.size - 1], at)
  }
}

// `can_compose` misses no list of ring numbers, in any order and with any repeats.
pub proof fn any_numbers_count(rings: [Ring], numbers: [Int], edges: [Int]) {
  require composes(rings, numbers, edges)
  require every edge in edges { Int.min_value() <= edge <= Int.max_value() }
  claim can_compose(rings, edges)

  if numbers.last() is some(last) {
    spec earlier = numbers[..numbers.size - 1]
    if 0 <= last < rings.size {
      any_numbers_count(rings, earlier, edges + rings[last].edges)
      compose_member(rings, last)
      compose_sum(rings, edges + rings[last].edges, rings[last].edges, edges)
    } else {
      any_numbers_count(rings, earlier, edges)
    }
  }
}

// Rings that don't have an edge can't compose a list that has it once.
pub proof fn edge_is_new(rings: [Ring], edges: [Int], edge: Int) {
  require edges.count_of(edge) == 1, every ring in rings { ring.edges.count_of(edge) == 0 }
  claim not can_compose(rings, edges)

  if rings.last() is some(last) {
    edge_is_new(rings[..rings.size - 1], edges, edge)
    edge_is_new(rings[..rings.size - 1], edges + last.edges, edge)
  }
}
