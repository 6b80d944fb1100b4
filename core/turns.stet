// The order in which a sieve takes its rings, which needn't be the order of their numbers. A ring's
// *turn* is its position in that order.

part proofs/turns

import ./composing { are_independent, can_compose, compose_member, compose_sum, composes, uses_of }
import ./exchange { compose_with_more }
import ./parity
import ./ring { Ring }
import ./sieve { crosses, is_triangular, lists_below, nothing_is_left, shared_count }
import ./walks { Path }

internal data Turns {
  // The number of the ring that had each turn.
  numbers: List<Int> = [],
  // For each edge, the turns whose witness had it when it was closed, in ascending order. A ring
  // crosses the witness that it closed, and no ring with an earlier turn does.
  closed_at: List<List<Int>>,
  // The ring that had each turn.
  rings: ProofOnly<List<Ring>> = proof_only([]),
}

internal spec fn Turns.are_of(self, rings: [Ring]) -> Bool {
  is_triangular(@closed_at, @rings) and is_reordered(@rings, rings, @numbers)
}

// Whether `in_turn` has each of the rings once, in the order of these numbers.
internal spec fn is_reordered(in_turn: [Ring], rings: [Ring], numbers: [Int]) -> Bool {
  is_order_of(rings.size, numbers)
    and in_turn.size == rings.size
    and every turn, number in numbers { identical(in_turn[turn], rings[number]) }
}

// Whether a list has each number below `count` just once.
internal spec fn is_order_of(count: Int, numbers: [Int]) -> Bool {
  numbers.size == count
    and numbers.all_distinct(number => number)
    and (every number in numbers { 0 <= number < count })
    and every number in 0..count { numbers.has(number) }
}

spec fn are_edges_of(closed_at: [List<Int>], edges: [Int]) -> Bool {
  every edge in edges { 0 <= edge < closed_at.size }
}

// The numbers of the rings that combine to give a loop, in ascending order.
internal fn Turns.express(self, rings: [Ring], edges: [Int]) -> List<Int> {
  proved require @are_of(rings) and can_compose(rings, edges)
  proved require are_edges_of(@closed_at, edges)
    and every ring in rings { are_edges_of(@closed_at, ring.edges) }
  claim never panics
  claim terminates
  claim composes(rings, result, edges)
  claim parity.is_ascending(result) and every number in result { 0 <= number < rings.size }

  proof compose_alike(@rings, rings, @numbers, edges)
  var numbers = @solve(rings, edges).map(turn => @numbers[turn])
  numbers.sort()
  numbers
}

// Returns the turns of the rings that a loop needs. No ring crosses the witness of a later turn. So
// of the witnesses that a loop crosses, the last belongs to a ring that it needs. Taking that ring
// out leaves a loop that only needs earlier ones.
fn Turns.solve(self, rings: [Ring], edges: [Int]) -> List<Int> {
  proved require @are_of(rings) and can_compose(@rings, edges)
  proved require are_edges_of(@closed_at, edges)
    and every ring in rings { are_edges_of(@closed_at, ring.edges) }
  claim never panics
  claim terminates
  claim composes(@rings, result, edges)
  claim parity.is_ascending(result) and every turn in result { 0 <= turn < @rings.size }

  var crossings = Heap<Int>(), needed = List<Int>()
  @add_crossings(edit crossings, edges, rings.size)

  // What's left of the loop once the needed rings are taken out. It only needs rings before `end`.
  spec var rest = Path { edges }, end = @rings.size
  while crossings.pop(is_later) is some(turn) {
    decreases (end, crossings.size)
    invariant can_compose(@rings, rest.edges) and every edge: Int {
      rest.edges.count_of(edge) == edges.count_of(edge) + uses_of(edge, @rings, needed)
    }

    invariant 0 <= end <= @rings.size and is_queue_below(crossings, end)
    invariant every other in 0..@rings.size {
      crosses(@closed_at, rest.edges, other) == (crossings.items().count_of(other) % 2 == 1)
    }

    invariant every j in 0..needed.size {
      end <= needed[j] < @rings.size and every i in 0..j { needed[i] > needed[j] }
    }

    proof first_is_latest(crossings.items())
    if crossings.peek() == turn {
      _ = crossings.pop(is_later)
    } else {
      prove is_queue_below(crossings, turn)
      prove every other in 0..@rings.size {
        crosses(@closed_at, rest.edges, other)
          == (other == turn or crossings.items().count_of(other) % 2 == 1)
      }

      needed.push(turn)
      @add_crossings(edit crossings, rings[@numbers[turn]].edges, turn)
      prove every other in 0..@rings.size {
        (
          shared_count(@closed_at, rest.edges + @rings[turn].edges, other)
            + crossings.items().count_of(other)
        ) % 2 == 0
      } by {
        cases other < turn, other == turn
      }

      proof {
        compose_member(@rings, turn)
        compose_sum(@rings, rest.edges, @rings[turn].edges, rest.edges + @rings[turn].edges)
      }

      spec rest = Path { edges: rest.edges + @rings[turn].edges }
      spec end = turn
    }
  }

  proof nothing_is_left(@closed_at, @rings, @rings.size, rest.edges)
  needed.reverse()
  needed
}

// Adds each turn before `end`, once for each of these edges that its witness has.
fn Turns.add_crossings(self, edit crossings: Heap<Int>, edges: [Int], end: Int) {
  proved require is_queue_below(crossings, end) and lists_below(@closed_at, @rings.size)
  claim is_queue_below(crossings, end)
  claim every turn in 0..end {
    crossings.items().count_of(turn)
      == (old crossings).items().count_of(turn) + shared_count(@closed_at, edges, turn)
  }

  for at, edge in edges {
    invariant is_queue_below(crossings, end) and every turn in 0..end {
      crossings.items().count_of(turn)
        == (old crossings).items().count_of(turn) + shared_count(@closed_at, edges[..at], turn)
    }

    spec before = crossings.items()
    for done, turn in @closed_at[edge] {
      invariant is_queue_below(crossings, end) and every other in 0..end {
        crossings.items().count_of(other)
          == before.count_of(other) + Int(@closed_at[edge][..done].has(other))
      }

      if turn < end { crossings.push(turn, is_later) }
    }
  }
}

spec fn is_queue_below(crossings: Heap<Int>, end: Int) -> Bool {
  is_heap(crossings.items(), is_later) and every number in crossings.items() { 0 <= number < end }
}

proof fn first_is_latest(items: [Int]) {
  require is_heap(items, is_later)
  claim every at in 0..items.size { items[at] <= items[0] }
}

fn is_later(a: Int, b: Int) -> Bool { a > b }

// An order in which to offer rings that cross these witnesses. It only affects speed.
//
// A ring that's alone in crossing some witness can go last, and close that one, which has had
// nothing added to it. That leaves others alone in crossing theirs, and so on. Whenever none is, it
// takes a ring from the witness that has fewest.
internal fn cheap_order(crossed: [List<Int>], witness_count: Size) -> List<Int> {
  proved require every witnesses in crossed {
    every witness in witnesses { 0 <= witness < witness_count }
  }

  claim never panics
  claim is_order_of(crossed.size, result)

  var waiting = List.filled(witness_count, Set<Int>()), queue = Heap<Queued>()
  for number, witnesses in crossed {
    invariant are_waiting(waiting, witness_count, crossed.size)

    for witness in witnesses { waiting[witness].add(number) }
  }

  for witness, numbers in waiting {
    queue.push(Queued { count: numbers.size, witness }, has_fewer)
  }

  var turns = List.filled(crossed.size, 0)
  for turn in reverse 0..crossed.size {
    invariant are_waiting(waiting, witness_count, crossed.size) and are_queued(queue, witness_count)

    number = next_ring(edit queue, waiting) else break
    turns[number] = turn
    for witness in crossed[number] {
      _ = waiting[witness].swap_remove(number)
      queue.push(Queued { count: waiting[witness].size, witness }, has_fewer)
    }
  }

  var order = List.filled_by(crossed.size, number => Int(number))
  order.sort_by_int(number => turns[number])
  order
}

// How many rings that have no turn yet crossed a witness, when it was queued.
type Queued { count: Size, witness: Int }

fn has_fewer(a: Queued, b: Queued) -> Bool { a.count < b.count }

fn next_ring(edit queue: Heap<Queued>, waiting: [Set<Int>]) -> Int? {
  proved require are_queued(queue, waiting.size)
  claim never panics
  claim are_queued(queue, waiting.size)
  claim if result is some(number) {
    any numbers in waiting { numbers.has(number) }
  }

  while queue.pop(has_fewer) is some(Queued { witness, .. }) {
    decreases queue.size
    invariant are_queued(queue, waiting.size)

    for number in waiting[witness] { return number }
  }

  none
}
