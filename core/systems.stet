// Groups rings that share edges.

part proofs/systems

import graph { UnionFind }
import ./parity { is_ascending }
import ./ring { Ring }

// Rings that are linked by shared edges, with all their edges and nodes. Each list is in ascending
// order. Rings that only touch at a node, as in a spiro compound, are in different systems.
pub data RingSystem { rings: List<Int>, edges: List<Int>, nodes: List<Int> }

pub spec data Chain { rings: List<Int> }

// Whether a chain of rings leads from one ring to the other, each sharing an edge with the next.
pub spec fn are_linked(rings: [Ring], from: Int, to: Int) -> Bool {
  opaque
  any chain: Chain { is_chain(rings, from, chain.rings, to) }
}

// `steps` has the rings that come after `from`.
pub spec fn is_chain(rings: [Ring], from: Int, steps: [Int], to: Int) -> Bool {
  if steps.is_empty() { return from == to }
  share_edge(rings, from, steps[0]) and is_chain(rings, steps[0], steps[1..], to)
}

pub spec fn share_edge(rings: [Ring], a: Int, b: Int) -> Bool {
  0 <= a < rings.size
    and 0 <= b < rings.size
    and any edge in rings[a].edges { rings[b].edges.has(edge) }
}

// Each ring is in just one system, together with exactly the rings that it's linked to.
pub spec fn are_systems_of(rings: [Ring], systems: [RingSystem]) -> Bool {
  (every number in 0..rings.size {
    any system in systems { system.rings.has(number) }
  })
    and (every system in systems {
      is_group(rings, system.rings) and has_its_parts(rings, system)
    })
    and every j in 0..systems.size {
      every i in 0..j { systems[i].rings[0] < systems[j].rings[0] }
    }
}

pub spec fn is_group(rings: [Ring], numbers: [Int]) -> Bool {
  numbers.size > 0 and is_ascending(numbers) and every number in numbers {
    0 <= number < rings.size
      and every other in 0..rings.size { numbers.has(other) == are_linked(rings, number, other) }
  }
}

// Whether a system has the edges and the nodes of its rings, and no others.
pub spec fn has_its_parts(rings: [Ring], system: RingSystem) -> Bool {
  is_ascending(system.edges)
    and is_ascending(system.nodes)
    and (every edge: Int {
      system.edges.has(edge) == has_edge(rings, system.rings, edge)
    })
    and every node: Int {
      system.nodes.has(node) == has_node(rings, system.rings, node)
    }
}

pub spec fn has_edge(rings: [Ring], numbers: [Int], edge: Int) -> Bool {
  any number in numbers { 0 <= number < rings.size and rings[number].edges.has(edge) }
}

pub spec fn has_node(rings: [Ring], numbers: [Int], node: Int) -> Bool {
  any number in numbers { 0 <= number < rings.size and rings[number].nodes.has(node) }
}

spec fn have_edges_below(rings: [Ring], edge_count: Int) -> Bool {
  edge_count <= 1 << 30 and every ring in rings {
    ring.edges.size > 0 and every edge in ring.edges { 0 <= edge < edge_count }
  }
}

// The systems are in the order of their first rings.
internal fn group(rings: [Ring], edge_count: Size) -> List<RingSystem> {
  proved require have_edges_below(rings, edge_count)
  claim are_systems_of(rings, result)

  labels = label_rings(rings, edge_count)
  var members = Map<Int, List<Int>>()
  for number, label in labels {
    invariant are_members(members, labels[..number])

    members.get_or_insert(label, []).push(number)
  }

  var systems = List<RingSystem>()
  for _, numbers in members { systems.push(system_of(rings, numbers)) }
  systems
}

// Gives two rings the same number exactly when they're linked.
fn label_rings(rings: [Ring], edge_count: Size) -> List<Int> {
  proved require have_edges_below(rings, edge_count)
  claim result.size == rings.size and every a in 0..rings.size {
    every b in 0..rings.size { (result[a] == result[b]) == are_linked(rings, a, b) }
  }

  var linked = UnionFind.new()
  proof link_by_one_edge(rings, linked)
  for number, ring in rings {
    invariant joins_only_linked(rings, linked)
    invariant every done in rings[..number] { are_in_one_set(linked, done.edges) }

    for at, edge in ring.edges {
      invariant joins_only_linked(rings, linked) and are_in_one_set(linked, ring.edges[..at])
      invariant every done in rings[..number] { are_in_one_set(linked, done.edges) }

      spec before = linked
      _ = linked.union(ring.edges[0], edge)
      proof link_through(rings, before, linked, number, edge)
    }
  }

  labels = linked.labels(edge_count)
  var by_ring = List<Int>()
  for at, ring in rings {
    invariant by_ring.size == at and every done in 0..at {
      rings[done].edges.size > 0 and by_ring[done] == linked.smallest_in_set(rings[done].edges[0])
    }

    by_ring.push(labels[ring.edges[0]])
  }

  proof sets_are_systems(rings, linked)
  by_ring
}

fn system_of(rings: [Ring], numbers: [Int]) -> RingSystem {
  proved require every number in numbers { 0 <= number < rings.size }
  claim result.rings == numbers and has_its_parts(rings, result)

  var edges = Set<Int>(), nodes = Set<Int>()
  for at, number in numbers {
    invariant every edge: Int { edges.has(edge) == has_edge(rings, numbers[..at], edge) }
    invariant every node: Int { nodes.has(node) == has_node(rings, numbers[..at], node) }

    edges.extend(rings[number].edges)
    nodes.extend(rings[number].nodes)
  }

  RingSystem { rings: numbers, edges: in_order(edges), nodes: in_order(nodes) }
}

fn in_order(numbers: Set<Int>) -> List<Int> {
  claim is_ascending(result) and every number: Int { result.has(number) == numbers.has(number) }

  numbers.keys().sorted()
}
