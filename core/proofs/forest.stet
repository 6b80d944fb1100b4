// What holds of a forest, and of one that's still growing. None of this is compiled.

part of forest

// Whether each node that has a parent is one deeper than it, along an edge that isn't a chord.
spec fn are_places_in(graph: Graph, places: [Place], chords: [Int]) -> Bool {
  places.size == graph.node_count and every node, place in places {
    if place.parent_edge is some(edge) {
      is_child(graph, places, node, edge) and not chords.has(edge)
    }
  }
}

// Both ends of each edge have the same root, and only a root has no parent.
spec fn are_rooted(graph: Graph, places: [Place], roots: [Int]) -> Bool {
  roots.size == graph.node_count
    and (every edge in graph.edges { roots[edge.a] == roots[edge.b] })
    and have_depths(places, roots)
}

spec fn have_depths(places: [Place], roots: [Int]) -> Bool {
  roots.size == places.size and every node, place in places {
    if place.parent_edge is none {
      place.depth == 0 and roots[node] == node
    } else {
      place.depth > 0
    }
  }
}

spec fn Growth.unreached_count(self) -> Int { @is_reached.count(is_reached => not is_reached) }

spec fn is_child(graph: Graph, places: [Place], node: Int, edge: Int) -> Bool {
  spec parent = across(graph.edges, edge, node)
  joins(graph.edges, edge, node, parent)
    and 0 <= node < places.size
    and 0 <= parent < places.size
    and places[node].depth == places[parent].depth + 1
}

// Whether a node is one that a climb from `other` could never come to.
spec fn is_below(places: [Place], node: Int, other: Int) -> Bool {
  0 <= node < places.size
    and 0 <= other < places.size
    and node != other
    and places[node].depth >= places[other].depth
}

spec fn Growth.root_of(self, node: Int) -> Int { @roots.get(node) else node }

spec fn Growth.has_reached(self, node: Int) -> Bool {
  0 <= node < @is_reached.size and @is_reached[node]
}

spec fn Growth.has_in_tree(self, node: Int, root: Int) -> Bool {
  @has_reached(node) and @root_of(node) == root
}

spec fn Growth.is_in(self, graph: Graph) -> Bool {
  @places.size == graph.node_count
    and @is_reached.size == graph.node_count
    and @roots.size == graph.node_count
    and @is_chord.size == graph.edges.size
    and @has_tree(graph)
    and @has_roots(graph)
    and @has_places(graph)
    and have_depths(@places, @roots)
    and every place in @places { place.depth <= @tree.size }
}

// The tree has the edges that aren't chords, and they make no loop.
spec fn Growth.has_tree(self, graph: Graph) -> Bool {
  has_no_loop(graph.edges, @tree)
    and keeps_label(graph.edges, @tree, node => @root_of(node))
    and (every edge in @tree {
      @has_reached(graph.edges[edge].a) and @has_reached(graph.edges[edge].b)
    })
    and @is_chord.count(it => it) + @tree.size == graph.edges.size
    and every edge, is_chord in @is_chord { is_chord != @tree.has(edge) }
}

// Each of the tree's edges has left one root fewer.
spec fn Growth.has_roots(self, graph: Graph) -> Bool {
  range_list(0, graph.node_count).count(node => @root_of(node) == node) + @tree.size
      == graph.node_count
    and every node in 0..graph.node_count {
      0 <= @root_of(node) <= node
        and are_connected(graph.edges, node, @root_of(node))
        and (@has_reached(node) or @root_of(node) == node)
    }
}

spec fn Growth.has_places(self, graph: Graph) -> Bool {
  every node, place in @places {
    if place.parent_edge is some(edge) {
      is_child(graph, @places, node, edge)
        and @tree.has(edge)
        and @has_reached(node)
        and @has_reached(across(graph.edges, edge, node))
    }
  }
}

// The root's tree is growing from the waiting nodes, and every lower node is in some tree.
spec fn Growth.is_growing(self, graph: Graph, root: Int, waiting: [Int]) -> Bool {
  @is_in(graph)
    and (every node in 0..root + 1 { @has_reached(node) })
    and (every node in 0..graph.node_count {
      if @has_reached(node) { @root_of(node) <= root }
    })
    and every node in waiting { @has_in_tree(node, root) }
}

// No edge that may be used leaves a tree, except from a node that's waiting.
spec fn Growth.is_closed_except(self, graph: Graph, may_use: [Bool], waiting: [Int]) -> Bool {
  may_use.size == graph.edges.size and every number, edge in graph.edges {
    if may_use[number] {
      (not @has_reached(edge.a) or waiting.has(edge.a) or @has_in_tree(edge.b, @root_of(edge.a)))
        and (not @has_reached(edge.b)
          or waiting.has(edge.b)
          or @has_in_tree(edge.a, @root_of(edge.b)))
    }
  }
}
