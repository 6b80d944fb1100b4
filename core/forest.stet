// Spanning trees, one for each connected piece of a graph.

import graph { UnionFind }
import ./graphs { Graph }
import ./ring { Ring }

// A case's number is that of the edge at fault.
pub type TreeError = no_such_edge(Int) | closes_loop(Int) | not_spanning(Int)

pub TreeError is Shown {
  fn text(self) -> Text {
    match self {
      :no_such_edge(edge) => "the graph has no edge {edge}"
      :closes_loop(edge) => "edge {edge} closes a loop in the tree"
      :not_spanning(edge) => "the tree doesn't connect the ends of edge {edge}"
    }
  }
}

// Where a node is in its tree. The root has no edge to a parent.
type Place { parent_edge: Int?, depth: Int }

internal type Forest {
  places: List<Place>,
  // The edges that are left out of the trees, in ascending order. Each closes one ring.
  internal readonly chords: List<Int>,
}

// Shallow trees, which tend to give short rings.
internal fn Forest.breadth_first(graph: Graph) -> Forest { grow(graph, _ => true) }

// The forest that has exactly these edges.
internal fn Forest.of(graph: Graph, tree: [Int]) -> Forest fails TreeError {
  var is_in_tree = List.filled(graph.edges.size, false), joined = UnionFind.new()
  for number in tree {
    edge = graph.edges.get(number) else fail :no_such_edge(number)
    if is_in_tree[number] { continue }
    if not joined.union(edge.a, edge.b) { fail :closes_loop(number) }
    is_in_tree[number] = true
  }

  for number, edge in graph.edges {
    if joined.find(edge.a) != joined.find(edge.b) { fail :not_spanning(number) }
  }

  grow(graph, edge => is_in_tree[edge])
}

fn grow(graph: Graph, may_use: fn(Int) -> Bool) -> Forest {
  var places = List.filled(graph.node_count, Place { parent_edge: none, depth: 0 })
  var is_reached = List.filled(graph.node_count, false)
  var is_chord = List.filled(graph.edges.size, true)
  var queue = Deque<Int>()
  for root in 0..graph.node_count {
    if is_reached[root] { continue }
    is_reached[root] = true
    queue.push_back(root)
    while queue.pop_front() is some(node) {
      for at in 0..graph.degree(node) {
        (neighbor, edge) = graph.neighbor(node, at)
        if is_reached[neighbor] or not may_use(edge) { continue }
        is_reached[neighbor] = true
        is_chord[edge] = false
        places[neighbor] = Place { parent_edge: edge, depth: places[node].depth + 1 }
        queue.push_back(neighbor)
      }
    }
  }

  var chords = List<Int>()
  for edge in 0..graph.edges.size {
    if is_chord[edge] { chords.push(edge) }
  }

  Forest { places, chords }
}

// The ring that a chord makes with the tree's path between its ends.
internal fn Forest.ring_closed_by(self, graph: Graph, chord: Int) -> Ring {
  var a = graph.edges[chord].a, b = graph.edges[chord].b
  var above_a = List<Int>(), above_b = List<Int>()
  while a != b {
    if @places[a].depth >= @places[b].depth {
      a = @climb(graph, a, edit above_a)
    } else {
      b = @climb(graph, b, edit above_b)
    }
  }

  Ring.along(graph, a, above_a.reversed() + [chord] + above_b)
}

// Returns a node's parent, and adds the edge between them to the path.
fn Forest.climb(self, graph: Graph, node: Int, edit path: List<Int>) -> Int {
  edge = @places[node].parent_edge else panic("a chord's ends are in the same tree")
  path.push(edge)
  graph.edges[edge].other_end(node)
}
