// Horton's argument. Follow a loop through the root, and at each step add the loop that its edge
// closes in the root's shortest-path tree. The tree's paths cancel, which leaves the loop that you
// followed, and none that you added was heavier than it. None of this is compiled.

import ./composing { can_compose, compose_sum }
import ./graphs { Graph }
import ./ring { Ring }
import ./walks { Path, across, are_edges, ends_at, is_loop, joins, weight_of }

// Whether a path has only edges of the graph, and none that touches one of these nodes.
pub spec fn avoids(graph: Graph, path: [Int], nodes: [Int]) -> Bool {
  every number in path {
    0 <= number < graph.edges.size
      and not nodes.has(graph.edges[number].a)
      and not nodes.has(graph.edges[number].b)
  }
}

// Whether the rings compose every loop that's within the bound and avoids these nodes.
pub spec fn compose_avoiding(rings: [Ring], graph: Graph, nodes: [Int], bound: Int) -> Bool {
  opaque
  every path: Path {
    if is_light_loop(graph, path.edges, nodes, bound) { can_compose(rings, path.edges) }
  }
}

pub spec fn is_light_loop(graph: Graph, path: [Int], avoided: [Int], bound: Int) -> Bool {
  is_loop(graph.edges, path)
    and avoids(graph, path, avoided)
    and weight_of(graph.edges, path) <= bound
}

pub proof fn compose_avoider(rings: [Ring], graph: Graph, nodes: [Int], bound: Int, path: [Int]) {
  require compose_avoiding(rings, graph, nodes, bound), is_light_loop(graph, path, nodes, bound)
  claim can_compose(rings, path)
}

// A tree in what's left of a graph once some nodes are removed. It has a path and a distance for
// each node, and a distance may be cut short if it's beyond the part that matters.
pub spec data Tree { root: Int, removed: List<Int>, distances: List<Int>, paths: List<Path> }

pub spec fn Tree.distance(self, node: Int) -> Int { @distances.get(node) else 0 }

pub spec fn Tree.path(self, node: Int) -> [Int] {
  if @paths.get(node) is some(path) { path.edges } else { [] }
}

// No edge is a shortcut.
pub spec fn Tree.is_shortest(self, graph: Graph) -> Bool {
  0 <= @root < graph.node_count
    and @distance(@root) == 0
    and @path(@root).is_empty()
    and every edge in graph.edges {
      if not @removed.has(edge.a) and not @removed.has(edge.b) {
        @distance(edge.a) <= @distance(edge.b) + edge.weight
          and @distance(edge.b) <= @distance(edge.a) + edge.weight
      }
    }
}

// Whether an edge closes a loop that's within the bound, and stays within half of it from the root.
pub spec fn Tree.closes_within(self, graph: Graph, number: Int, bound: Int) -> Bool {
  graph.edges.get(number) is some(edge)
    and not @removed.has(edge.a)
    and not @removed.has(edge.b)
    and 2 * @distance(edge.a) <= bound
    and 2 * @distance(edge.b) <= bound
    and @distance(edge.a) + edge.weight + @distance(edge.b) <= bound
}

pub spec fn Tree.has_composed(self, rings: [Ring], graph: Graph, bound: Int) -> Bool {
  every number, edge in graph.edges {
    if @closes_within(graph, number, bound) {
      can_compose(rings, @path(edge.a) + [number] + @path(edge.b))
    }
  }
}

// Whether edges would be a loop if one more joined these two nodes.
spec fn runs_between(graph: Graph, path: [Int], from: Int, to: Int) -> Bool {
  0 <= from < graph.node_count and 0 <= to < graph.node_count and every node: Int {
    (ends_at(node, graph.edges, path) + Int(node == from) + Int(node == to)) % 2 == 0
  }
}

// The position of an edge that touches a node.
spec fn edge_at(graph: Graph, path: [Int], node: Int) -> Int? {
  claim if result is some(at) {
    0 <= at < path.size and joins(graph.edges, path[at], node, across(graph.edges, path[at], node))
  } else {
    ends_at(node, graph.edges, path) == 0
      and (not are_edges(graph.edges, path) or avoids(graph, path, [node]))
  }

  last = path.last() else return none
  if joins(graph.edges, last, node, across(graph.edges, last, node)) { return path.size - 1 }
  edge_at(graph, path[..path.size - 1], node)
}

proof fn take_step(graph: Graph, path: [Int], at: Int, from: Int, next: Int, to: Int) {
  require runs_between(graph, path, from, to),
    0 <= at < path.size,
    joins(graph.edges, path[at], from, next)
  claim runs_between(graph, path.without(at), next, to)
  claim weight_of(graph.edges, path)
    == weight_of(graph.edges, path.without(at)) + graph.edges[path[at]].weight
}

// No way back to the root is lighter than a node's distance.
proof fn no_shortcut(graph: Graph, tree: Tree, path: [Int], from: Int) {
  require tree.is_shortest(graph),
    runs_between(graph, path, from, tree.root),
    avoids(graph, path, tree.removed)
  claim tree.distance(from) <= weight_of(graph.edges, path)
  decreases path.size

  if edge_at(graph, path, from) is some(at) {
    spec next = across(graph.edges, path[at], from)
    no_shortcut(graph, tree, path.without(at), next)
  }
}

// A loop is at least as heavy as one of its edges at the root, and the distance to that edge's far
// end.
pub proof fn no_shortcut_in_loop(graph: Graph, tree: Tree, path: [Int], at: Int, far: Int) {
  require tree.is_shortest(graph), is_loop(graph.edges, path), avoids(graph, path, tree.removed)
  require 0 <= at < path.size, joins(graph.edges, path[at], tree.root, far)
  claim tree.distance(far) + graph.edges[path[at]].weight <= weight_of(graph.edges, path)

  no_shortcut(graph, tree, path.without(at), far)
}

// `path` is the part of the loop that hasn't been followed yet. If any is left when there's no way
// on, it's a loop that avoids the root.
proof fn follow_loop(rings: [Ring], graph: Graph, tree: Tree, bound: Int, path: [Int], from: Int) {
  require tree.is_shortest(graph), tree.has_composed(rings, graph, bound)
  require compose_avoiding(rings, graph, tree.removed + [tree.root], bound)
  require runs_between(graph, path, from, tree.root), avoids(graph, path, tree.removed)
  require tree.distance(from) + weight_of(graph.edges, path) <= bound
  claim can_compose(rings, tree.path(from) + path)
  decreases path.size

  if edge_at(graph, path, from) is some(at) {
    spec (edge, rest) = (graph.edges[path[at]], path.without(at))
    spec next = across(graph.edges, path[at], from)
    take_step(graph, path, at, from, next, tree.root)
    no_shortcut(graph, tree, path, from)
    no_shortcut(graph, tree, rest, next)
    prove tree.distance(next) <= tree.distance(from) + edge.weight
    follow_loop(rings, graph, tree, bound, rest, next)
    prove tree.closes_within(graph, path[at], bound)
    compose_sum(
      rings,
      tree.path(edge.a) + [path[at]] + tree.path(edge.b),
      tree.path(next) + rest,
      tree.path(from) + path,
    )
  } else {
    prove from == tree.root
    compose_avoider(rings, graph, tree.removed + [tree.root], bound, path)
  }
}

// Rings that compose a tree's loops, and the loops that avoid its root, compose those through it
// too.
pub proof fn restore_root(rings: [Ring], graph: Graph, tree: Tree, bound: Int) {
  require tree.is_shortest(graph), tree.has_composed(rings, graph, bound)
  require compose_avoiding(rings, graph, tree.removed + [tree.root], bound)
  claim compose_avoiding(rings, graph, tree.removed, bound)

  prove every path: Path {
    if is_light_loop(graph, path.edges, tree.removed, bound) { can_compose(rings, path.edges) }
  } by {
    follow_loop(rings, graph, tree, bound, path.edges, tree.root)
  }
}
