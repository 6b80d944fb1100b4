// Loops that a caller gives, by their edges' numbers in any order.

import ./graphs { Edge }
import ./parity
import ./walks { ends_at, is_loop }

// `loose_end` has a node that an odd number of the edges meet.
pub type LoopError = no_such_edge(Int) | loose_end(Int)

pub LoopError is Shown {
  fn text(self) -> Text {
    match self {
      :no_such_edge(edge) => "the graph has no edge {edge}"
      :loose_end(node) => "the edges don't close up at node {node}"
    }
  }
}

// Fails unless the numbers are edges of the graph, and close up.
internal fn check(edges: [Edge], numbers: [Int]) fails LoopError {
  claim fails == not is_loop(edges, numbers)
  claim if fails :no_such_edge(number) { numbers.has(number) and not 0 <= number < edges.size }
  claim if fails :loose_end(node) { ends_at(node, edges, numbers) % 2 == 1 }

  var ends = List<Int>()
  for at, number in numbers {
    invariant every node: Int { ends.count_of(node) == ends_at(node, edges, numbers[..at]) }

    edge = edges.get(number) else fail :no_such_edge(number)
    ends.push(edge.a)
    ends.push(edge.b)
  }

  if parity.odd_items(ends).first() is some(node) { fail :loose_end(node) }
}
