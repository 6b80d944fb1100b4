// Words for claims about lists of edge numbers. None of this is compiled.

import ./graphs { Edge }
import ./parity

// Any list of edge numbers. Unlike a list in code, it has no limit on its size.
pub spec data Path { edges: List<Int> }

// Whether the numbers are all edges of the graph.
pub spec fn are_edges(edges: [Edge], numbers: [Int]) -> Bool {
  every number in numbers { 0 <= number < edges.size }
}

// Whether an edge of the graph has this number, and these two nodes are its ends.
pub spec fn joins(edges: [Edge], number: Int, from: Int, to: Int) -> Bool {
  0 <= number < edges.size
    and ((edges[number].a == from and edges[number].b == to)
      or (edges[number].b == from and edges[number].a == to))
}

// The end of an edge that isn't `node`, given that the other one is.
pub spec fn across(edges: [Edge], number: Int, node: Int) -> Int {
  if 0 <= number < edges.size { edges[number].a + edges[number].b - node } else { node }
}

// Whether following these edges in order takes you from one node to the other.
pub spec fn leads(edges: [Edge], from: Int, path: [Int], to: Int) -> Bool {
  last = path.last() else return from == to
  before = across(edges, last, to)
  joins(edges, last, before, to) and leads(edges, from, path[..path.size - 1], before)
}

// How many ends the edges that have these numbers have at a node.
pub spec fn ends_at(node: Int, edges: [Edge], numbers: [Int]) -> Int {
  numbers.sum(number => {
    if edges.get(number) is some(edge) { Int(edge.a == node) + Int(edge.b == node) } else { 0 }
  })
}

// Whether the numbers are all edges of the graph, and meet each node an even number of times.
pub spec fn is_loop(edges: [Edge], numbers: [Int]) -> Bool {
  are_edges(edges, numbers) and every node: Int { ends_at(node, edges, numbers) % 2 == 0 }
}

// The total weight of the edges that have these numbers.
pub spec fn weight_of(edges: [Edge], numbers: [Int]) -> Int {
  numbers.sum(number => if edges.get(number) is some(edge) { edge.weight } else { 0 })
}

// Whether these edges lead from `start` back to it, and pass no node twice on the way.
pub spec fn is_circuit(edges: [Edge], start: Int, path: [Int]) -> Bool {
  path.size > 0
    and leads(edges, start, path, start)
    and every node: Int { ends_at(node, edges, path) <= 2 }
}

// A walk leaves each node as often as it arrives, apart from its two ends.
pub proof fn walk_ends(edges: [Edge], from: Int, path: [Int], to: Int) {
  require leads(edges, from, path, to)
  claim are_edges(edges, path)
  claim every node: Int {
    (ends_at(node, edges, path) + Int(node == from) + Int(node == to)) % 2 == 0
  }

  if path.last() is some(last) {
    walk_ends(edges, from, path[..path.size - 1], across(edges, last, to))
  }
}

pub proof fn first_step(edges: [Edge], from: Int, path: [Int], to: Int) {
  require leads(edges, from, path, to), path.size > 0

  spec next = across(edges, path[0], from)
  claim joins(edges, path[0], from, next) and leads(edges, next, path[1..], to)

  if path.size > 1 {
    first_step(edges, from, path[..path.size - 1], across(edges, path[path.size - 1], to))
  }
}

pub proof fn walks_join(edges: [Edge], from: Int, first: [Int], via: Int, second: [Int], to: Int) {
  require leads(edges, from, first, via), leads(edges, via, second, to)
  claim leads(edges, from, first + second, to)

  if second.last() is some(last) {
    walks_join(edges, from, first, via, second[..second.size - 1], across(edges, last, to))
  }
}

pub proof fn walk_back(edges: [Edge], from: Int, path: [Int], to: Int) {
  require leads(edges, from, path, to)
  claim leads(edges, to, path.reversed(), from)

  if path.last() is some(last) {
    spec before = across(edges, last, to)
    walk_back(edges, from, path[..path.size - 1], before)
    walks_join(edges, to, [last], before, path[..path.size - 1].reversed(), from)
  }
}

// If each edge of a walk has the same label at both ends, then so has the walk.
pub proof fn walk_keeps_label(
  edges: [Edge],
  from: Int,
  path: [Int],
  to: Int,
  label: fn(Int) -> Int,
) {
  require leads(edges, from, path, to)
  require every number in path {
    0 <= number < edges.size and label(edges[number].a) == label(edges[number].b)
  }

  claim label(from) == label(to)

  if path.last() is some(last) {
    walk_keeps_label(edges, from, path[..path.size - 1], across(edges, last, to), label)
  }
}

// Both ends of each of these edges.
spec fn ends_of(edges: [Edge], numbers: [Int]) -> [Int] {
  claim every node: Int { result.count_of(node) == ends_at(node, edges, numbers) }
  claim every node in result { Int.min_value() <= node <= Int.max_value() }

  last = numbers.last() else return []
  earlier = ends_of(edges, numbers[..numbers.size - 1])
  if edges.get(last) is some(edge) { earlier + [edge.a, edge.b] } else { earlier }
}

// How many of an edge's two ends are inside a group of nodes.
pub spec fn ends_inside(edges: [Edge], number: Int, is_inside: fn(Int) -> Bool) -> Int {
  if edges.get(number) is some(edge) { Int(is_inside(edge.a)) + Int(is_inside(edge.b)) } else { 0 }
}

proof fn count_ends_inside(edges: [Edge], numbers: [Int], is_inside: fn(Int) -> Bool) {
  claim ends_of(edges, numbers).sum(node => Int(is_inside(node)))
    == numbers.sum(number => ends_inside(edges, number, is_inside))

  if numbers.size > 0 {
    count_ends_inside(edges, numbers[..numbers.size - 1], is_inside)
  }
}

// A loop leaves a group of nodes as often as it comes in.
pub proof fn loop_comes_back(edges: [Edge], numbers: [Int], is_inside: fn(Int) -> Bool) {
  require is_loop(edges, numbers)
  claim numbers.sum(number => ends_inside(edges, number, is_inside)) % 2 == 0

  count_ends_inside(edges, numbers, is_inside)
  parity.sum_of_pairs(ends_of(edges, numbers), node => Int(is_inside(node)))
}

// Whether no edge appears twice.
pub spec fn has_no_repeat(path: [Int]) -> Bool {
  every number in path { path.count_of(number) <= 1 }
}

pub proof fn ends_of_two(edges: [Edge], path: [Int], first: Int, second: Int, node: Int) {
  require are_edges(edges, path), first != second
  claim ends_at(node, edges, path)
    >= (if touches(edges, first, node) { path.count_of(first) } else { 0 })
      + if touches(edges, second, node) { path.count_of(second) } else { 0 }

  if path.size > 0 {
    ends_of_two(edges, path[..path.size - 1], first, second, node)
  }
}

pub spec fn touches(edges: [Edge], number: Int, node: Int) -> Bool {
  edges.get(number) is some(edge) and (edge.a == node or edge.b == node)
}

// A walk can't get on or off an edge that no other touches.
proof fn stay_on_edge(edges: [Edge], from: Int, path: [Int], to: Int, only: Int) {
  require leads(edges, from, path, to)
  require every other in path {
    other == only
      or not (0 <= other < edges.size
        and (touches(edges, only, edges[other].a) or touches(edges, only, edges[other].b)))
  }

  claim every number in path { (number == only) == touches(edges, only, to) }

  if path.last() is some(last) {
    stay_on_edge(edges, from, path[..path.size - 1], across(edges, last, to), only)
  }
}

// A circuit can only repeat an edge by going straight back along it, and then it has no other.
pub proof fn circuit_has_no_repeat(edges: [Edge], start: Int, path: [Int], once: Int) {
  require is_circuit(edges, start, path), path.count_of(once) == 1
  claim has_no_repeat(path)

  walk_ends(edges, start, path, start)
  prove every number in path { path.count_of(number) <= 1 } by {
    prove every other in path {
      other == number
        or not (touches(edges, number, edges[other].a) or touches(edges, number, edges[other].b))
    } by {
      ends_of_two(edges, path, number, other, edges[other].a)
      ends_of_two(edges, path, number, other, edges[other].b)
    }

    stay_on_edge(edges, start, path, start, number)
  }
}

// So the weight of a path or a ring fits in an Int if the whole graph's does.
pub proof fn no_heavier_than_graph(edges: [Edge], path: [Int]) {
  require has_no_repeat(path), every edge in edges { edge.weight >= 0 }
  claim 0 <= weight_of(edges, path) <= edges.sum(edge => edge.weight)

  if edges.size > 0 {
    count_of_positive(path, edges.size - 1)
    no_heavier_than_graph(edges[..edges.size - 1], path)
  }
}
