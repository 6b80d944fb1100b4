// Why joining nodes finds the connected pieces, and why the edges that join them have no loop.

part of pieces

proof fn name_walk(edges: [Edge], tree: [Int], from: Int, path: Path, to: Int) {
  require is_tree_walk(edges, tree, from, path.edges, to)
  claim connects(edges, tree, from, to)
}

internal proof fn stay(edges: [Edge], tree: [Int], node: Int) {
  claim connects(edges, tree, node, node)
}

internal proof fn step(edges: [Edge], tree: [Int], number: Int, from: Int, to: Int) {
  require walks.joins(edges, number, from, to), tree.has(number)
  claim connects(edges, tree, from, to)

  name_walk(edges, tree, from, Path { edges: [number] }, to)
}

proof fn go_back(edges: [Edge], tree: [Int], from: Int, to: Int) {
  require connects(edges, tree, from, to)
  claim connects(edges, tree, to, from)

  prove every path: Path {
    if is_tree_walk(edges, tree, from, path.edges, to) { connects(edges, tree, to, from) }
  } by {
    walks.walk_back(edges, from, path.edges, to)
  }
}

internal proof fn go_on(edges: [Edge], tree: [Int], from: Int, via: Int, to: Int) {
  require connects(edges, tree, from, via), connects(edges, tree, via, to)
  claim connects(edges, tree, from, to)

  prove every first: Path {
    every second: Path {
      if is_tree_walk(edges, tree, from, first.edges, via)
          and is_tree_walk(edges, tree, via, second.edges, to) {
        connects(edges, tree, from, to)
      }
    }
  } by {
    walks.walks_join(edges, from, first.edges, via, second.edges, to)
  }
}

proof fn still_connects(edges: [Edge], tree: [Int], number: Int, from: Int, to: Int) {
  require connects(edges, tree, from, to)
  claim connects(edges, tree + [number], from, to)
}

// Whether each of the tree's edges has the same label at both ends.
internal spec fn keeps_label(edges: [Edge], tree: [Int], label: fn(Int) -> Int) -> Bool {
  every number in tree {
    0 <= number < edges.size and label(edges[number].a) == label(edges[number].b)
  }
}

// A loop that went along an edge between two trees would have no other way back.
internal proof fn add_bridge(edges: [Edge], tree: [Int], bridge: Int, label: fn(Int) -> Int) {
  require has_no_loop(edges, tree), keeps_label(edges, tree, label)
  require 0 <= bridge < edges.size and label(edges[bridge].a) != label(edges[bridge].b)
  claim has_no_loop(edges, tree + [bridge])

  spec side = label(edges[bridge].a)
  prove every path: Path {
    if is_loop(edges, path.edges) and is_inside(tree + [bridge], path.edges) {
      is_inside(tree, path.edges)
    }
  } by {
    walks.loop_comes_back(edges, path.edges, node => label(node) == side)
    parity.sum_of_pairs(path.edges, number => if number == bridge {
      0
    } else {
      ends_inside(edges, number, node => label(node) == side)
    })

    split_sum(path.edges, bridge, number => ends_inside(edges, number, node => label(node) == side))
  }
}

proof fn split_sum(items: [Int], item: Int, term: fn(Int) -> Int) {
  require term(item) == 1
  claim items.sum(term)
    == items.count_of(item) + items.sum(other => if other == item { 0 } else { term(other) })

  if items.size > 0 { split_sum(items[..items.size - 1], item, term) }
}

// Each set is one of the trees.
spec fn are_sets_of(sets: UnionFind, node_count: Size, edges: [Edge], tree: [Int]) -> Bool {
  keeps_label(edges, tree, node => sets.smallest_in_set(node)) and every node in 0..node_count {
    0 <= sets.smallest_in_set(node) <= node
      and sets.smallest_in_set(sets.smallest_in_set(node)) == sets.smallest_in_set(node)
      and connects(edges, tree, node, sets.smallest_in_set(node))
  }
}

proof fn join_sets(
  before: UnionFind,
  after: UnionFind,
  node_count: Size,
  edges: [Edge],
  tree: [Int],
  number: Int,
) {
  require are_within(edges, node_count), 0 <= number < edges.size
  require are_sets_of(before, node_count, edges, tree), has_no_loop(edges, tree)

  spec (a, b) = (edges[number].a, edges[number].b)
  spec low = min(before.smallest_in_set(a), before.smallest_in_set(b))
  spec high = max(before.smallest_in_set(a), before.smallest_in_set(b))

  require low != high
  require every node in 0..node_count {
    after.smallest_in_set(node)
      == if before.smallest_in_set(node) == high { low } else { before.smallest_in_set(node) }
  }

  claim are_sets_of(after, node_count, edges, tree + [number])
    and has_no_loop(edges, tree + [number])
  claim range_list(0, node_count).count(node => after.smallest_in_set(node) == node)
    == range_list(0, node_count).count(node => before.smallest_in_set(node) == node) - 1

  add_bridge(edges, tree, number, node => before.smallest_in_set(node))
  count_differs_at(
    range_list(0, node_count),
    high,
    node => after.smallest_in_set(node) == node,
    node => before.smallest_in_set(node) == node,
  )

  spec grown = tree + [number]
  prove every node in 0..node_count {
    connects(edges, grown, node, before.smallest_in_set(node))
  } by {
    still_connects(edges, tree, number, node, before.smallest_in_set(node))
  }

  // The way between the two roots goes through the new edge.
  prove connects(edges, grown, high, low) by {
    step(edges, grown, number, a, b)
    go_back(edges, grown, a, before.smallest_in_set(a))
    go_on(edges, grown, before.smallest_in_set(a), a, b)
    go_on(edges, grown, before.smallest_in_set(a), b, before.smallest_in_set(b))
  }

  prove every node in 0..node_count { connects(edges, grown, node, after.smallest_in_set(node)) }
}

// Labels count the pieces, if each is a node that's connected and no higher, and no edge changes
// it.
internal proof fn count_labels(node_count: Size, edges: [Edge], label: fn(Int) -> Int) {
  require every node in 0..node_count {
    0 <= label(node) <= node and are_connected(edges, node, label(node))
  }

  require every edge in edges { label(edge.a) == label(edge.b) }
  claim range_list(0, node_count).count(node => label(node) == node)
    == piece_count_of(node_count, edges)

  prove every node in 0..node_count {
    every lower in 0..node {
      every path: Path {
        if leads(edges, node, path.edges, lower) { label(node) == label(lower) }
      }
    }
  } by {
    walks.walk_ends(edges, node, path.edges, lower)
    walks.walk_keeps_label(edges, node, path.edges, lower, label)
  }
}

internal proof fn all_joined(pieces: Pieces) {
  require every number in 0..pieces.edges.size { pieces.has_joined(number) }
  claim pieces.count == piece_count_of(pieces.node_count, pieces.edges)

  count_labels(pieces.node_count, pieces.edges, node => pieces.sets.smallest_in_set(node))
}

// Before any edge is used, each node is connected to itself, and there's no loop.
internal proof fn start_apart(node_count: Size, edges: [Edge]) {
  claim has_no_loop(edges, []) and every node in 0..node_count { are_connected(edges, node, node) }
}

internal proof fn connect_neighbor(edges: [Edge], number: Int, node: Int, neighbor: Int, far: Int) {
  require walks.joins(edges, number, node, neighbor), are_connected(edges, neighbor, far)
  claim are_connected(edges, node, far)

  prove every path: Path {
    if leads(edges, neighbor, path.edges, far) { are_connected(edges, node, far) }
  } by {
    walks.walks_join(edges, node, [number], neighbor, path.edges, far)
  }
}

// If the tree joins the ends of every edge, then a label that it keeps is one that every edge
// keeps.
internal proof fn label_pieces(pieces: Pieces, label: fn(Int) -> Int) {
  require every number in 0..pieces.edges.size { pieces.has_joined(number) }
  require keeps_label(pieces.edges, pieces.tree, label)
  claim every edge in pieces.edges { label(edge.a) == label(edge.b) }

  prove every node in 0..pieces.node_count {
    every path: Path {
      if is_tree_walk(
        pieces.edges,
        pieces.tree,
        node,
        path.edges,
        pieces.sets.smallest_in_set(node),
      ) {
        label(node) == label(pieces.sets.smallest_in_set(node))
      }
    }
  } by {
    walks.walk_keeps_label(pieces.edges, node, path.edges, pieces.sets.smallest_in_set(node), label)
  }
}

internal proof fn leave_out(graph: Graph, tree: [Int], chords: [Int]) {
  require has_no_loop(graph.edges, tree), walks.are_edges(graph.edges, chords)
  require every number in 0..graph.edges.size { tree.has(number) or chords.has(number) }
  require chords.size == graph.edges.size - graph.node_count + graph.piece_count
  claim are_chords(graph, chords)
}

// The tree has a way between a chord's ends.
internal proof fn close_loops(graph: Graph, pieces: Pieces, chords: [Int]) {
  require pieces.edges == graph.edges, chords.all_distinct(chord => chord)
  require every chord in chords { pieces.has_joined(chord) and not pieces.tree.has(chord) }
  claim each_closes_a_loop(graph, chords)

  prove every at in 0..chords.size {
    any path: Path { has_only_chord(graph, chords, at, path.edges) }
  } by {
    connect_ends(pieces, chords[at])
    close_loop(graph, pieces.tree, chords, at)
  }
}

proof fn close_loop(graph: Graph, tree: [Int], chords: [Int], at: Int) {
  require 0 <= at < chords.size,
    chords.all_distinct(chord => chord),
    walks.are_edges(graph.edges, chords)
  require every chord in chords { not tree.has(chord) }

  spec edge = graph.edges[chords[at]]

  require connects(graph.edges, tree, edge.a, edge.b)

  claim any path: Path { has_only_chord(graph, chords, at, path.edges) }

  prove every way: Path {
    if is_tree_walk(graph.edges, tree, edge.a, way.edges, edge.b) {
      any path: Path { has_only_chord(graph, chords, at, path.edges) }
    }
  } by {
    walks.walk_ends(graph.edges, edge.a, way.edges, edge.b)
    spec closed = Path { edges: way.edges + [chords[at]] }
    prove has_only_chord(graph, chords, at, closed.edges)
  }
}

internal spec fn Pieces.has_edges_of(self, tree: [Int]) -> Bool {
  (every number in tree { @tree.has(number) }) and every number in @tree { tree.has(number) }
}

// Another edge within one piece would make a loop.
internal proof fn loop_if_joined(graph: Graph, pieces: Pieces, tree: [Int], number: Int) {
  require pieces.edges == graph.edges, every edge in pieces.tree { tree.has(edge) }
  require tree.has(number), not pieces.tree.has(number)
  claim if pieces.has_joined(number) { not has_no_loop(graph.edges, tree) }

  if pieces.has_joined(number) {
    spec edge = graph.edges[number]
    connect_ends(pieces, number)
    prove every way: Path {
      if is_tree_walk(graph.edges, pieces.tree, edge.a, way.edges, edge.b) {
        not has_no_loop(graph.edges, tree)
      }
    } by {
      walks.walk_ends(graph.edges, edge.a, way.edges, edge.b)
      spec closed = Path { edges: way.edges + [number] }
      prove is_loop(graph.edges, closed.edges) and is_inside(tree, closed.edges)
      prove closed.edges.count_of(number) == 1 and not parity.cancels(closed.edges)
    }
  }
}

proof fn connect_ends(pieces: Pieces, number: Int) {
  require pieces.has_joined(number)

  spec edge = pieces.edges[number]
  claim connects(pieces.edges, pieces.tree, edge.a, edge.b)

  spec root = pieces.sets.smallest_in_set(edge.a)
  go_back(pieces.edges, pieces.tree, edge.b, root)
  go_on(pieces.edges, pieces.tree, edge.a, root, edge.b)
}

internal proof fn joined_if_connected(pieces: Pieces, tree: [Int], number: Int) {
  require pieces.has_edges_of(tree), 0 <= number < pieces.edges.size

  spec edge = pieces.edges[number]
  claim if connects(pieces.edges, tree, edge.a, edge.b) { pieces.has_joined(number) }

  prove every way: Path {
    if is_tree_walk(pieces.edges, tree, edge.a, way.edges, edge.b) { pieces.has_joined(number) }
  } by {
    walks.walk_keeps_label(
      pieces.edges,
      edge.a,
      way.edges,
      edge.b,
      node => pieces.sets.smallest_in_set(node),
    )
  }
}

internal proof fn tree_spans(pieces: Pieces, tree: [Int]) {
  require pieces.has_edges_of(tree),
    every number in 0..pieces.edges.size { pieces.has_joined(number) }
  claim is_spanning_tree(pieces.edges, tree)

  prove every number, edge in pieces.edges { connects(pieces.edges, tree, edge.a, edge.b) } by {
    connect_ends(pieces, number)
  }
}
