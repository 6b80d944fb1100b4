// Writes out the rings that a fan stands for, and puts rings in order.

import ./fans { Fan, Side, Step }
import ./graphs { Edge, Graph }
import ./ring { Ring }
import ./walks { ends_at, has_no_repeat, is_circuit, leads }

// Adds each of the fan's rings. There have to be few enough to count.
internal fn add_rings(graph: Graph, fan: Fan, edit rings: List<Ring>) {
  claim if are_in(old rings, graph.edges) { are_in(rings, graph.edges) }

  for family in fan.families {
    var earlier = List<List<Int>>()
    for side in family.sides {
      paths = List.filled_by(Int(side.path_count), number => path_to_root(fan, side, number))
      for path in paths {
        for other in earlier {
          rings.push(checked_ring(graph, family.node, other + path.reversed()))
        }
      }

      earlier.append(paths)
    }
  }
}

// The edges of one of a side's paths, from its far end. The paths are numbered from 0, with those
// that take a place's first step before those that take its second.
fn path_to_root(fan: Fan, side: Side, number: Int) -> List<Int> {
  var edges = List<Int>(), rest = i128(number)
  var step = choose_step(fan, side.steps, edit rest)
  loop {
    if step.edge is some(edge) { edges.push(edge) }
    if step.from == 0 { return edges }
    step = choose_step(fan, fan.places[step.from].steps, edit rest)
  }
}

// Finds the step that a path takes, and renumbers the path among just those that take that step.
fn choose_step(fan: Fan, steps: [Step], edit number: i128) -> Step {
  for step in steps {
    path_count = fan.places[step.from].path_count
    if number < path_count { return step }
    number -= path_count
  }

  panic("a path's number is less than the count of paths")
}

// It isn't proved that a family's paths never touch, so each ring is checked.
fn checked_ring(graph: Graph, start: Int, edges: [Int]) -> Ring {
  claim result.is_in(graph.edges)

  if not is_ring(graph, start, edges) { panic("paths from different sides make a ring") }
  Ring.along(graph, start, edges)
}

fn is_ring(graph: Graph, start: Int, edges: [Int]) -> Bool {
  claim if result {
    is_circuit(graph.edges, start, edges) and has_no_repeat(edges)
  }

  var node = start, passed = Set<Int>(), used = Set<Int>()
  for at, number in edges {
    invariant leads(graph.edges, start, edges[..at], node)
    invariant every other: Int { edges[..at].count_of(other) == Int(used.has(other)) }
    invariant every other: Int {
      ends_at(other, graph.edges, edges[..at])
        == 2 * Int(passed.has(other)) + Int(other == node) - Int(other == start)
    }

    edge = graph.edges[number]
    if node != edge.a and node != edge.b { return false }
    if not passed.add(node) or not used.add(number) { return false }
    node = edge.other_end(node)
  }

  edges.size > 0 and node == start
}

pub spec fn are_in(rings: [Ring], edges: [Edge]) -> Bool {
  every ring in rings { ring.is_in(edges) }
}

// Lightest first, and then by their edges' numbers in ascending order.
pub spec fn are_in_order(rings: [Ring]) -> Bool {
  every j in 0..rings.size {
    every i in 0..j {
      rings[i].weight < rings[j].weight
        or (rings[i].weight == rings[j].weight
          and rings[i].edges.sorted() <= rings[j].edges.sorted())
    }
  }
}

internal fn put_in_order(edit rings: List<Ring>) {
  claim is_permutation(rings, old rings) and are_in_order(rings)

  rings.sort_by(ring => (ring.weight, ring.edges.sorted()))
}
