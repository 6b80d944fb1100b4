// Why a round's candidates miss no loop that's within its limit. None of this is compiled.

part of path_trees

// Whether the shortlist owes nothing more for a loop, at this weight. Either that's over the limit,
// or the loop is composed already, or it differs only by chosen rings from a light enough
// candidate.
internal spec fn covers(
  open_at: [List<Int>],
  shortlist: Shortlist,
  path: [Int],
  weight: Int,
) -> Bool {
  opaque
  weight > shortlist.limit
    or crosses_none(open_at, path)
    or any crossed, candidate in shortlist.by_crossed {
      candidate.weight <= weight and lists_crossed(open_at, path, crossed)
    }
}

// These are the loops that will be composed once the candidates up to the bound have been offered.
internal spec fn compose_covered(
  rings: [Ring],
  graph: Graph,
  open_at: [List<Int>],
  shortlist: Shortlist,
  bound: Int,
) -> Bool {
  opaque
  bound <= shortlist.limit and every path: Path {
    if is_loop(graph.edges, path.edges) and covers(open_at, shortlist, path.edges, bound) {
      can_compose(rings, path.edges)
    }
  }
}

// Offering the candidates up to any bound within the limit composes every loop up to that bound.
internal spec fn is_complete(graph: Graph, open_at: [List<Int>], shortlist: Shortlist) -> Bool {
  opaque
  every rings: List<Ring> {
    every bound: Int {
      if compose_covered(rings, graph, open_at, shortlist, bound) {
        compose_up_to(rings, graph.edges, bound)
      }
    }
  }
}

// The same, if the loops that avoid the roots so far are composed in some other way.
spec fn is_complete_through(
  graph: Graph,
  open_at: [List<Int>],
  shortlist: Shortlist,
  roots: [Int],
) -> Bool {
  opaque
  every rings: List<Ring> {
    every bound: Int {
      if compose_covered(rings, graph, open_at, shortlist, bound)
          and compose_avoiding(rings, graph, roots, bound) {
        compose_up_to(rings, graph.edges, bound)
      }
    }
  }
}

// Whether each edge that's in an open witness, and within the limit, has a root at one end.
internal spec fn are_enough_roots(
  graph: Graph,
  open_at: [List<Int>],
  roots: [Int],
  limit: Int,
) -> Bool {
  every number, edge in graph.edges {
    edge.weight > limit
      or roots.has(edge.a)
      or roots.has(edge.b)
      or every witness: Int { not has_edge(open_at, witness, number) }
  }
}

spec fn has_settled_within(labels: [Label], radius: Int) -> Bool {
  every label in labels {
    if label.stage is :queued { label.distance > radius }
  }
}

// Whether no node has been settled or removed, and none has got further away.
spec fn only_queues(before: [Label], after: [Label]) -> Bool {
  before.size == after.size and every node in 0..before.size {
    identical(before[node], after[node])
      or (after[node].stage is :queued
        and (before[node].stage is :unreached
          or (before[node].stage is :queued and after[node].distance <= before[node].distance)))
  }
}

// An edge from a settled node gives no shorter way to its far end, within half the limit.
spec fn is_no_shortcut(labels: [Label], limit: Int, from: Int, to: Int, weight: Int) -> Bool {
  if not is_settled(labels, from) or not 0 <= to < labels.size or labels[to].stage is :removed {
    return true
  }

  through = labels[from].distance + weight
  through > limit / 2 or (is_reached(labels, to) and labels[to].distance <= through)
}

// An edge that closes a ring through the root has been proposed.
spec fn is_dealt_with(
  graph: Graph,
  open_at: [List<Int>],
  root: Int,
  labels: [Label],
  shortlist: Shortlist,
  number: Int,
) -> Bool {
  not joins_branches(graph, labels, root, number)
    or labels[graph.edges[number].a].parent_edge == some(number)
    or labels[graph.edges[number].b].parent_edge == some(number)
    or covers(
      open_at,
      shortlist,
      closed_by(graph, labels, number),
      closed_weight(graph, labels, number),
    )
}

// Every edge of a settled node has been followed, apart from some that are waiting at one node.
spec fn has_followed(
  graph: Graph,
  open_at: [List<Int>],
  root: Int,
  labels: [Label],
  shortlist: Shortlist,
  node: Int,
  waiting: [Int],
) -> Bool {
  opaque
  every number, edge in graph.edges {
    ((waiting.has(number) and edge.a == node)
        or is_no_shortcut(labels, shortlist.limit, edge.a, edge.b, edge.weight))
      and ((waiting.has(number) and edge.b == node)
        or is_no_shortcut(labels, shortlist.limit, edge.b, edge.a, edge.weight))
      and (waiting.has(number) or is_dealt_with(graph, open_at, root, labels, shortlist, number))
  }
}

proof fn still_covers(
  open_at: [List<Int>],
  before: Shortlist,
  after: Shortlist,
  path: [Int],
  weight: Int,
  heavier: Int,
) {
  require after.keeps(before), covers(open_at, before, path, weight), weight <= heavier
  claim covers(open_at, after, path, heavier)
}

proof fn start_node(
  graph: Graph,
  open_at: [List<Int>],
  root: Int,
  before: [Label],
  after: [Label],
  shortlist: Shortlist,
  node: Int,
) {
  require has_followed(graph, open_at, root, before, shortlist, root, []),
    same_except(before, after, node)
  require is_queued(before, node),
    is_settled(after, node),
    before[node].distance == after[node].distance
  claim has_followed(graph, open_at, root, after, shortlist, node, graph.edges_at(node))
}

proof fn follow_one(
  graph: Graph,
  open_at: [List<Int>],
  root: Int,
  before: [Label],
  after: [Label],
  listed: Shortlist,
  shortlist: Shortlist,
  node: Int,
  waiting: [Int],
) {
  require has_followed(graph, open_at, root, before, listed, node, waiting), waiting.size > 0
  require only_queues(before, after), shortlist.keeps(listed)

  spec neighbor = across(graph.edges, waiting[0], node)

  require joins(graph.edges, waiting[0], node, neighbor)
  require is_no_shortcut(after, shortlist.limit, node, neighbor, graph.edges[waiting[0]].weight)
  require is_dealt_with(graph, open_at, root, after, shortlist, waiting[0])

  claim has_followed(graph, open_at, root, after, shortlist, node, waiting[1..])

  prove every number in 0..graph.edges.size {
    waiting.has(number) or is_dealt_with(graph, open_at, root, after, shortlist, number)
  } by {
    spec weight = closed_weight(graph, before, number)
    still_covers(open_at, listed, shortlist, closed_by(graph, before, number), weight, weight)
  }
}

// A path leaves the root by its branch's edge, and never comes back to it.
proof fn path_avoids_root(
  graph: Graph,
  open_at: [List<Int>],
  search: Search,
  root: Int,
  node: Int,
) {
  require search.has_tree(graph, open_at, root), is_settled(search.labels, node), node != root
  decreases search.labels[node].path.size

  spec label = search.labels[node]
  claim is_settled(search.labels, label.branch)
    and label.path.size > 0
    and label.path[..1] == search.labels[label.branch].path
    and leads(graph.edges, label.branch, label.path[1..], node)
    and avoids(graph, label.path[1..], search.removed + [root])
    and weight_of(graph.edges, label.path[1..]) <= label.distance

  path_is_simple(graph, open_at, root, search.labels, node)
  if label.parent_edge is some(edge) and across(graph.edges, edge, node) != root {
    path_avoids_root(graph, open_at, search, root, across(graph.edges, edge, node))
  }
}

// An edge within one branch closes a loop that avoids the root, so it's left to a later root.
proof fn compose_within_branch(
  rings: [Ring],
  graph: Graph,
  open_at: [List<Int>],
  search: Search,
  root: Int,
  number: Int,
  bound: Int,
) {
  require search.has_tree(graph, open_at, root), 0 <= number < graph.edges.size

  spec edge = graph.edges[number]

  require is_settled(search.labels, edge.a), is_settled(search.labels, edge.b)
  require not joins_branches(graph, search.labels, root, number),
    closed_weight(graph, search.labels, number) <= bound
  require compose_avoiding(rings, graph, search.removed + [root], bound)

  spec (a, b) = (search.labels[edge.a], search.labels[edge.b])
  claim can_compose(rings, a.path + [number] + b.path)

  path_avoids_root(graph, open_at, search, root, edge.a)
  path_avoids_root(graph, open_at, search, root, edge.b)
  walks.walk_ends(graph.edges, a.branch, a.path[1..], edge.a)
  walks.walk_ends(graph.edges, b.branch, b.path[1..], edge.b)
  spec inner = a.path[1..] + [number] + b.path[1..]
  prove is_loop(graph.edges, inner)
  horton.compose_avoider(rings, graph, search.removed + [root], bound, inner)
  composing.compose_nothing(rings, a.path[..1] + b.path[..1])
  composing.compose_sum(rings, inner, a.path[..1] + b.path[..1], a.path + [number] + b.path)
}

proof fn compose_if_covered(
  rings: [Ring],
  graph: Graph,
  open_at: [List<Int>],
  shortlist: Shortlist,
  bound: Int,
  path: [Int],
) {
  require compose_covered(rings, graph, open_at, shortlist, bound),
    is_loop(graph.edges, path),
    covers(open_at, shortlist, path, bound)
  claim can_compose(rings, path)
}

// An edge between settled nodes is in the tree, is within one branch, or has been proposed.
proof fn compose_closed(
  rings: [Ring],
  graph: Graph,
  open_at: [List<Int>],
  search: Search,
  root: Int,
  shortlist: Shortlist,
  number: Int,
  bound: Int,
) {
  require search.has_tree(graph, open_at, root), 0 <= number < graph.edges.size

  spec (edge, labels) = (graph.edges[number], search.labels)

  require is_settled(labels, edge.a),
    is_settled(labels, edge.b),
    closed_weight(graph, labels, number) <= bound
  require is_dealt_with(graph, open_at, root, labels, shortlist, number)
  require compose_covered(rings, graph, open_at, shortlist, bound)
  require compose_avoiding(rings, graph, search.removed + [root], bound)

  spec (a, b) = (labels[edge.a], labels[edge.b])
  claim can_compose(rings, a.path + [number] + b.path)

  if a.parent_edge == some(number) or b.parent_edge == some(number) {
    composing.compose_nothing(rings, a.path + [number] + b.path)
  } else if joins_branches(graph, labels, root, number) {
    spec ring = closed_by(graph, labels, number)
    branches_make_circuit(graph, open_at, root, labels, number)
    walks.walk_ends(graph.edges, root, ring, root)
    compose_if_covered(rings, graph, open_at, shortlist, bound, ring)
    composing.compose_sum(rings, ring, [], a.path + [number] + b.path)
  } else {
    compose_within_branch(rings, graph, open_at, search, root, number, bound)
  }
}

// The tree that was grown, with every node that's beyond the radius put just outside it.
spec fn Search.tree(self, root: Int, radius: Int) -> Tree {
  Tree {
    root,
    removed: @removed,
    distances: @labels.map(label => if label.stage is :settled {
      min(label.distance, radius + 1)
    } else {
      radius + 1
    }),
    paths: @labels.map(label => Path { edges: label.path }),
  }
}

proof fn use_tree(
  rings: [Ring],
  graph: Graph,
  open_at: [List<Int>],
  search: Search,
  root: Int,
  shortlist: Shortlist,
  bound: Int,
) {
  require search.has_tree(graph, open_at, root),
    has_settled_within(search.labels, shortlist.limit / 2)
  require has_followed(graph, open_at, root, search.labels, shortlist, root, [])
  require compose_covered(rings, graph, open_at, shortlist, bound)
  require compose_avoiding(rings, graph, search.removed + [root], bound)
  claim compose_avoiding(rings, graph, search.removed, bound)

  if bound >= 0 {
    spec tree = search.tree(root, shortlist.limit / 2)

    // This is what Dijkstra's algorithm has established.
    prove tree.is_shortest(graph)
    prove every number, edge in graph.edges {
      if tree.closes_within(graph, number, bound) {
        can_compose(rings, tree.path(edge.a) + [number] + tree.path(edge.b))
      }
    } by {
      compose_closed(rings, graph, open_at, search, root, shortlist, number, bound)
    }

    horton.restore_root(rings, graph, tree, bound)
  }
}

proof fn start_search(graph: Graph, open_at: [List<Int>], shortlist: Shortlist) {
  claim is_complete_through(graph, open_at, shortlist, [])
    and are_done(graph, open_at, shortlist, [], [])
}

proof fn covered_before(
  rings: [Ring],
  graph: Graph,
  open_at: [List<Int>],
  before: Shortlist,
  after: Shortlist,
  bound: Int,
) {
  require after.keeps(before), compose_covered(rings, graph, open_at, after, bound)
  claim compose_covered(rings, graph, open_at, before, bound)
}

proof fn add_root(
  graph: Graph,
  open_at: [List<Int>],
  search: Search,
  root: Int,
  before: Shortlist,
  after: Shortlist,
) {
  require is_complete_through(graph, open_at, before, search.removed), after.keeps(before)
  require search.has_tree(graph, open_at, root), has_settled_within(search.labels, after.limit / 2)
  require has_followed(graph, open_at, root, search.labels, after, root, [])
  claim is_complete_through(graph, open_at, after, search.removed + [root])

  prove every rings: List<Ring> {
    every bound: Int {
      if compose_covered(rings, graph, open_at, after, bound)
          and compose_avoiding(rings, graph, search.removed + [root], bound) {
        compose_up_to(rings, graph.edges, bound)
      }
    }
  } by {
    use_tree(rings, graph, open_at, search, root, after, bound)
    covered_before(rings, graph, open_at, before, after, bound)
  }
}

// A light loop that has no open edge at a root has none at all.
proof fn avoider_is_covered(
  graph: Graph,
  open_at: [List<Int>],
  shortlist: Shortlist,
  roots: [Int],
  bound: Int,
  path: [Int],
) {
  require are_enough_roots(graph, open_at, roots, shortlist.limit), bound <= shortlist.limit
  require is_loop(graph.edges, path), weight_of(graph.edges, path) <= bound
  require not has_open_edge_at(graph, open_at, path, roots)
  claim covers(open_at, shortlist, path, bound)
}

// The loops up to a bound are composed, by induction on that bound.
proof fn compose_all_up_to(
  rings: [Ring],
  graph: Graph,
  open_at: [List<Int>],
  shortlist: Shortlist,
  removed: [Int],
  roots: [Int],
  bound: Int,
) {
  require is_complete_through(graph, open_at, shortlist, removed),
    are_done(graph, open_at, shortlist, removed, roots)
  require are_enough_roots(graph, open_at, roots, shortlist.limit)
  require compose_covered(rings, graph, open_at, shortlist, bound)
  claim compose_up_to(rings, graph.edges, bound)
  decreases bound + 1

  if bound >= 0 {
    compose_all_up_to(rings, graph, open_at, shortlist, removed, roots, bound - 1)
    prove every path: Path {
      if horton.is_light_loop(graph, path.edges, removed, bound) { can_compose(rings, path.edges) }
    } by {
      if not has_open_edge_at(graph, open_at, path.edges, roots) {
        avoider_is_covered(graph, open_at, shortlist, roots, bound, path.edges)
      }
    }
  }
}

proof fn end_search(
  graph: Graph,
  open_at: [List<Int>],
  shortlist: Shortlist,
  removed: [Int],
  roots: [Int],
) {
  require is_complete_through(graph, open_at, shortlist, removed),
    are_done(graph, open_at, shortlist, removed, roots)
  require are_enough_roots(graph, open_at, roots, shortlist.limit)
  claim is_complete(graph, open_at, shortlist)

  prove every rings: List<Ring> {
    every bound: Int {
      if compose_covered(rings, graph, open_at, shortlist, bound) {
        compose_up_to(rings, graph.edges, bound)
      }
    }
  } by {
    compose_all_up_to(rings, graph, open_at, shortlist, removed, roots, bound)
  }
}
