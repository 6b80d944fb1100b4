// Why following a loop's edges gives its ring. None of this is compiled.

part of loops

spec fn listed_at(by_node: Map<Int, List<Int>>, node: Int) -> [Int] {
  if by_node.get(node) is some(listed) { listed } else { [] }
}

// Whether each node lists exactly those of the path's edges that touch it.
spec fn is_index_of(by_node: Map<Int, List<Int>>, edges: [Edge], path: [Int]) -> Bool {
  every node: Int {
    every edge: Int {
      listed_at(by_node, node).has(edge) == (path.has(edge) and touches(edges, edge, node))
    }
  }
}

// Only the parity of each edge that touches a node decides the parity of the ends there.
proof fn same_ends(edges: [Edge], a: [Int], b: [Int], node: Int) {
  require every edge in a + b {
    not touches(edges, edge, node) or (a + b).count_of(edge) % 2 == 0
  }

  claim (ends_at(node, edges, a) + ends_at(node, edges, b)) % 2 == 0

  parity.sum_of_pairs(a + b, number => {
    if edges.get(number) is some(edge) { Int(edge.a == node) + Int(edge.b == node) } else { 0 }
  })
}

proof fn still_a_loop(edges: [Edge], numbers: [Int], odd: [Int]) {
  require is_loop(edges, numbers), parity.is_ascending(odd), edges.size <= 1 << 30
  require every edge: Int { odd.has(edge) == (numbers.count_of(edge) % 2 == 1) }
  claim is_left_of(odd, numbers) and has_no_repeat(odd) and is_loop(edges, odd)

  // Canceling a pair takes two ends from each of its nodes.
  prove is_left_of(odd, numbers)
  prove every node: Int { ends_at(node, edges, odd) % 2 == 0 } by {
    same_ends(edges, numbers, odd, node)
  }
}

// A walk that has used all of a loop's edges at a node has left it as often as it arrived.
proof fn stuck_at_start(edges: [Edge], path: [Int], start: Int, walk: [Int], node: Int) {
  require is_loop(edges, path), leads(edges, start, walk, node), edges.size <= 1 << 30
  require every edge: Int {
    if touches(edges, edge, node) { walk.count_of(edge) == path.count_of(edge) }
  }

  claim node == start

  walks.walk_ends(edges, start, walk, node)
  same_ends(edges, path, walk, node)
}

// A closed walk along some of a loop's edges either has them all, or is a smaller loop.
proof fn walk_is_part(edges: [Edge], numbers: [Int], left: [Int], start: Int, walk: [Int]) {
  require are_edges(edges, left), edges.size <= 1 << 30
  require is_left_of(left, numbers), walk.size > 0, leads(edges, start, walk, start)
  require every edge: Int { walk.count_of(edge) <= left.count_of(edge) }
  claim if walk.size < left.size {
    is_smaller_loop(edges, walk, numbers)
  } else {
    is_permutation(walk, left)
  }

  walks.walk_ends(edges, start, walk, start)

  // Neither list has a repeat, so their sizes tell whether they have the same edges.
  prove walk.all_distinct(edge => edge) and left.all_distinct(edge => edge) by {
    prove has_no_repeat(walk) and has_no_repeat(left)
  }

  // The proof is slow without these steps.
  prove every edge in walk { left.has(edge) }
  pigeonhole(walk, edge => edge, left)
  if every edge in left { walk.has(edge) } {
    pigeonhole(left, edge => edge, walk)
    prove every edge: Int { walk.count_of(edge) == left.count_of(edge) }
  } else {
    prove walk.size < left.size and is_loop(edges, walk)
    prove every edge in walk { numbers.count_of(edge) % 2 == 1 }
    prove every edge in left { numbers.has(edge) and numbers.count_of(edge) % 2 == 1 }
  }
}
