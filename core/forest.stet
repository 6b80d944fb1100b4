// Spanning trees, one for each connected piece of a graph.

part proofs/forest

import ./graphs { Graph }
import ./parity
import ./pieces { Pieces, are_connected, are_chords, has_no_loop, is_spanning_tree, keeps_label }
import ./ring { Ring }
import ./walks { across, ends_at, joins, leads }

// A case's number is that of the edge at fault.
pub type TreeError = no_such_edge(Int) | closes_loop(Int) | not_spanning(Int)

pub TreeError is Shown {
  fn text(self) -> Text {
    match self {
      :no_such_edge(edge) => "the graph has no edge {edge}"
      :closes_loop(edge) => "edge {edge} closes a loop in the tree"
      :not_spanning(edge) => "the tree doesn't connect the ends of edge {edge}"
    }
  }
}

// Where a node is in its tree. The root has no edge to a parent.
type Place { parent_edge: Int?, depth: Int }

internal type Forest {
  places: List<Place>,
  // The edges that are left out of the trees, in ascending order. Each closes one ring.
  internal readonly chords: List<Int>,
  // The root of each node's tree.
  roots: ProofOnly<List<Int>>,
}
  claim parity.is_ascending(@chords)

// Whether this is a spanning forest of the graph.
internal spec fn Forest.spans(self, graph: Graph) -> Bool {
  are_chords(graph, @chords)
    and are_places_in(graph, @places, @chords)
    and are_rooted(graph, @places, @roots)
}

// Shallow trees, which tend to give short rings.
internal fn Forest.breadth_first(graph: Graph) -> Forest {
  claim result.spans(graph)

  growth = grow(graph, List.filled(graph.edges.size, true))
  growth.finish(graph)
}

// The forest that has exactly these edges.
internal fn Forest.of(graph: Graph, tree: [Int]) -> Forest fails TreeError {
  claim succeeds == is_spanning_tree(graph.edges, tree)
  claim if succeeds { result.spans(graph) }

  var is_in_tree = List.filled(graph.edges.size, false)
  var joined = Pieces(graph.node_count, graph.edges)
  for at, number in tree {
    invariant every edge in tree[..at] { joined.tree.has(edge) }
    invariant every edge in joined.tree { tree.has(edge) }
    invariant every edge, is_in in is_in_tree {
      if is_in { joined.tree.has(edge) }
    }

    invariant every edge in joined.tree { 0 <= edge < is_in_tree.size and is_in_tree[edge] }

    if not 0 <= number < graph.edges.size { fail :no_such_edge(number) }
    if is_in_tree[number] { continue }
    proof pieces.loop_if_joined(graph, joined, tree, number)
    if not joined.join(number) { fail :closes_loop(number) }
    is_in_tree[number] = true
  }

  // An edge that would join two pieces is one whose ends the tree doesn't connect.
  for number in 0..graph.edges.size {
    invariant joined.edges == graph.edges and joined.has_edges_of(tree)
    invariant every edge in joined.tree { 0 <= edge < is_in_tree.size and is_in_tree[edge] }
    invariant every done in 0..number { joined.has_joined(done) }

    proof pieces.joined_if_connected(joined, tree, number)
    if joined.join(number) { fail :not_spanning(number) }
  }

  proof pieces.tree_spans(joined, tree)
  growth = grow(graph, is_in_tree)
  proof pieces.label_pieces(joined, node => growth.root_of(node))
  growth.finish(graph)
}

// The trees that a breadth-first search has grown so far.
type Growth {
  places: List<Place>,
  is_reached: List<Bool>,
  is_chord: List<Bool>,
  // The root of each node's tree. A node that isn't reached is its own root.
  roots: ProofOnly<List<Int>>,
  tree: ProofOnly<List<Int>>,
}

fn grow(graph: Graph, may_use: [Bool]) -> Growth {
  proved require may_use.size == graph.edges.size
  claim result.is_in(graph) and every node in 0..graph.node_count { result.is_reached[node] }
  claim every number, edge in graph.edges {
    if may_use[number] { result.root_of(edge.a) == result.root_of(edge.b) }
  }

  var growth = Growth(graph), queue = Deque<Int>()
  for root in 0..graph.node_count {
    invariant growth.is_in(graph) and queue.is_empty()
    invariant every node in 0..root { growth.is_reached[node] }
    invariant every node in 0..graph.node_count {
      if growth.is_reached[node] { growth.root_of(node) < root }
    }

    invariant growth.is_closed_except(graph, may_use, [])

    if growth.is_reached[root] { continue }
    growth.plant(graph, root)
    queue.push_back(root)
    while queue.pop_front() is some(node) {
      decreases growth.unreached_count() + queue.size
      invariant growth.is_growing(graph, root, queue.items())
      invariant growth.is_closed_except(graph, may_use, queue.items())

      spec work = growth.unreached_count() + queue.size
      for at in 0..graph.degree(node) {
        invariant growth.unreached_count() + queue.size == work
        invariant growth.is_growing(graph, root, [node] + queue.items())
        invariant growth.is_closed_except(graph, may_use, [node] + queue.items())
        invariant every seen in 0..at {
          spec number = graph.edges_at(node)[seen]
          if may_use[number] { growth.has_in_tree(across(graph.edges, number, node), root) }
        }

        (neighbor, edge) = graph.neighbor(node, at)
        if growth.is_reached[neighbor] or not may_use[edge] { continue }
        growth.attach(graph, neighbor, edge, node)
        queue.push_back(neighbor)
      }
    }
  }

  growth
}

fn Growth.new(graph: Graph) -> Growth {
  claim result.is_in(graph) and every is_reached in result.is_reached { not is_reached }

  proof pieces.start_apart(graph.node_count, graph.edges)
  Growth {
    places: List.filled(graph.node_count, Place { parent_edge: none, depth: 0 }),
    is_reached: List.filled(graph.node_count, false),
    is_chord: List.filled(graph.edges.size, true),
    roots: proof_only(range_list(0, graph.node_count)),
    tree: proof_only([]),
  }
}

// Starts a tree at a node.
inline fn Growth.plant(edit self, _graph: Graph, root: Int) {
  proved require @is_in(_graph)
  claim @is_in(_graph)

  @is_reached[root] = true
}

// Adds a node to its parent's tree.
inline fn Growth.attach(edit self, _graph: Graph, node: Int, edge: Int, parent: Int) {
  proved require @is_in(_graph) and joins(_graph.edges, edge, parent, node)
  proved require @is_reached[parent] and not @is_reached[node] and @root_of(parent) < node
  claim @is_in(_graph)
  claim @is_reached == (old @is_reached).with_item_at(node, true)
  claim @roots == (old @roots).with_item_at(node, old @roots[parent])

  spec before = self
  @is_reached[node] = true
  @is_chord[edge] = false
  @places[node] = Place { parent_edge: edge, depth: @places[parent].depth + 1 }
  @roots = proof_only(@roots.with_item_at(node, @roots[parent]))
  @tree = proof_only(@tree + [edge])
  proof {
    pieces.add_bridge(_graph.edges, before.tree, edge, other => before.root_of(other))
    pieces.connect_neighbor(_graph.edges, edge, node, parent, before.root_of(parent))
    count_differs_at(
      range_list(0, _graph.node_count),
      node,
      other => @root_of(other) == other,
      other => before.root_of(other) == other,
    )
  }
}

fn Growth.finish(take self, graph: Graph) -> Forest {
  proved require @is_in(graph) and every node in 0..graph.node_count { @is_reached[node] }
  proved require every edge in graph.edges { @root_of(edge.a) == @root_of(edge.b) }
  claim result.spans(graph)

  var chords = List<Int>()
  for edge in 0..graph.edges.size {
    invariant parity.is_ascending(chords) and chords.size == @is_chord[..edge].count(it => it)
    invariant every chord in chords { 0 <= chord < edge and @is_chord[chord] }

    if @is_chord[edge] { chords.push(edge) }
  }

  proof {
    pieces.count_labels(graph.node_count, graph.edges, node => @root_of(node))
    pieces.leave_out(graph, @tree, chords)
  }

  Forest { places: take @places, chords, roots: @roots }
}

// The ring that a chord makes with the tree's path between its ends.
internal fn Forest.ring_closed_by(self, graph: Graph, chord: Int) -> Ring {
  proved require @spans(graph) and @chords.has(chord)
  claim result.is_in(graph.edges)
  claim every other in @chords { result.edges.count_of(other) == Int(other == chord) }

  var a = graph.edges[chord].a, b = graph.edges[chord].b
  var above_a = List<Int>(), above_b = List<Int>()
  while a != b {
    decreases @places[a].depth + @places[b].depth
    invariant 0 <= a < graph.node_count and 0 <= b < graph.node_count and @roots[a] == @roots[b]

    // Each list is the way up from one end of the chord.
    invariant leads(graph.edges, graph.edges[chord].a, above_a, a)
    invariant leads(graph.edges, graph.edges[chord].b, above_b, b)
    invariant every other in @chords {
      above_a.count_of(other) == 0 and above_b.count_of(other) == 0
    }

    // A node that the path has passed through can't be met again, since the climbs are above it.
    invariant every node: Int {
      spec ends = ends_at(node, graph.edges, above_a)
        + ends_at(node, graph.edges, [chord])
        + ends_at(node, graph.edges, above_b)
      ends == Int(node == a) + Int(node == b)
        or (ends == 2 and is_below(@places, node, a) and is_below(@places, node, b))
    }

    if @places[a].depth >= @places[b].depth {
      a = @climb(graph, a, edit above_a)
    } else {
      b = @climb(graph, b, edit above_b)
    }
  }

  proof {
    walks.walk_back(graph.edges, graph.edges[chord].a, above_a, a)
    walks.walks_join(graph.edges, a, above_a.reversed() + [chord], graph.edges[chord].b, above_b, a)
    walks.circuit_has_no_repeat(graph.edges, a, above_a.reversed() + [chord] + above_b, chord)
  }

  Ring.along(graph, a, above_a.reversed() + [chord] + above_b)
}

// Returns a node's parent, and adds the edge between them to the path.
fn Forest.climb(self, graph: Graph, node: Int, edit path: List<Int>) -> Int {
  proved require @spans(graph) and 0 <= node < @places.size and @places[node].depth > 0

  edge = @places[node].parent_edge else panic("a chord's ends are in the same tree")
  path.push(edge)
  graph.edges[edge].other_end(node)
}
