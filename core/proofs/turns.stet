// Why it doesn't matter in which order a sieve takes its rings. None of this is compiled.

part of turns

proof fn compose_alike(in_turn: [Ring], rings: [Ring], numbers: [Int], path: [Int]) {
  require is_reordered(in_turn, rings, numbers)
  claim can_compose(in_turn, path) == can_compose(rings, path)

  if can_compose(in_turn, path) { compose_with_more(in_turn, rings, path) }
  if can_compose(rings, path) { compose_with_more(rings, in_turn, path) }
}

// If no ring is composed of those before it, then none is composed of all the others.
proof fn none_is_composed(rings: [Ring], at: Int) {
  require are_independent(rings), 0 <= at < rings.size
  claim not can_compose(rings.without(at), rings[at].edges)

  spec (earlier, last) = (rings[..rings.size - 1], rings[rings.size - 1])
  if at < earlier.size {
    none_is_composed(earlier, at)
    if can_compose(earlier.without(at), rings[at].edges + last.edges) {
      compose_with_more(earlier.without(at), earlier, rings[at].edges + last.edges)
      compose_member(earlier, at)
      compose_sum(earlier, rings[at].edges + last.edges, rings[at].edges, last.edges)
    }
  }
}

proof fn is_new_either_way(in_turn: [Ring], rings: [Ring], numbers: [Int], turn: Int) {
  require is_reordered(in_turn, rings, numbers), are_independent(in_turn), 0 <= turn < numbers.size

  spec number = numbers[turn]
  claim not can_compose(rings[..number], rings[number].edges)

  none_is_composed(in_turn, turn)

  if can_compose(rings[..number], rings[number].edges) {
    compose_with_more(rings[..number], in_turn.without(turn), rings[number].edges)
  }
}

internal proof fn any_order_does(in_turn: [Ring], rings: [Ring], numbers: [Int]) {
  require is_reordered(in_turn, rings, numbers), are_independent(in_turn)
  claim are_independent(rings)
  claim every path: Path {
    if can_compose(in_turn, path.edges) { can_compose(rings, path.edges) }
  } by {
    compose_alike(in_turn, rings, numbers, path.edges)
  }

  prove every number in 0..rings.size { not can_compose(rings[..number], rings[number].edges) } by {
    if numbers.find(number) is some(turn) { is_new_either_way(in_turn, rings, numbers, turn) }
  }
}

internal proof fn one_more_turn(in_turn: [Ring], rings: [Ring], numbers: [Int], ring: Ring) {
  require is_reordered(in_turn, rings, numbers)
  claim is_reordered(in_turn + [ring], rings + [ring], numbers + [rings.size])
}

spec fn are_waiting(waiting: [Set<Int>], witness_count: Int, ring_count: Int) -> Bool {
  waiting.size == witness_count and every numbers in waiting {
    every number in numbers { 0 <= number < ring_count }
  }
}

spec fn are_queued(queue: Heap<Queued>, witness_count: Int) -> Bool {
  every queued in queue.items() { 0 <= queued.witness < witness_count }
}
