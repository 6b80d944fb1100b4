// Why a tree can stop once it has a lighter way round each open edge at its root. An edge is *open*
// if it's in an open witness. None of this is compiled.

part of path_trees

// If this edge is open, within the limit and at the root, the tree has a lighter way to its far
// end.
spec fn has_detour(
  graph: Graph,
  open_at: [List<Int>],
  root: Int,
  labels: [Label],
  limit: Int,
  number: Int,
) -> Bool {
  far = across(graph.edges, number, root)
  not joins(graph.edges, number, root, far)
    or not is_open(open_at, number)
    or graph.edges[number].weight > limit
    or (is_settled(labels, far) and labels[far].distance < graph.edges[number].weight)
}

spec fn have_detours(
  graph: Graph,
  open_at: [List<Int>],
  root: Int,
  labels: [Label],
  limit: Int,
) -> Bool {
  every number in 0..graph.edges.size { has_detour(graph, open_at, root, labels, limit, number) }
}

spec fn is_open(open_at: [List<Int>], number: Int) -> Bool {
  0 <= number < open_at.size and not open_at[number].is_empty()
}

spec fn has_open_edge_at(graph: Graph, open_at: [List<Int>], path: [Int], nodes: [Int]) -> Bool {
  any number in path {
    is_open(open_at, number)
      and 0 <= number < graph.edges.size
      and (nodes.has(graph.edges[number].a) or nodes.has(graph.edges[number].b))
  }
}

// No queued node is nearer than a settled one.
spec fn are_in_order(labels: [Label]) -> Bool {
  every label in labels {
    if label.stage is :settled { has_settled_within(labels, label.distance - 1) }
  }
}

// Whether the loops that have an open edge at one of these roots, and avoid the removed nodes, are
// composed once the candidates and all the lighter loops are.
spec fn are_done(
  graph: Graph,
  open_at: [List<Int>],
  shortlist: Shortlist,
  removed: [Int],
  roots: [Int],
) -> Bool {
  opaque
  every rings: List<Ring> {
    every bound: Int {
      every path: Path {
        if compose_covered(rings, graph, open_at, shortlist, bound)
            and compose_up_to(rings, graph.edges, bound - 1)
            and horton.is_light_loop(graph, path.edges, removed, bound)
            and has_open_edge_at(graph, open_at, path.edges, roots) {
          can_compose(rings, path.edges)
        }
      }
    }
  }
}

// A loop through an edge is the ring that the edge makes with its detour, which is no heavier, and
// the loop that takes the detour instead, which is lighter.
proof fn take_detour(
  rings: [Ring],
  graph: Graph,
  open_at: [List<Int>],
  search: Search,
  root: Int,
  shortlist: Shortlist,
  bound: Int,
  path: [Int],
  at: Int,
) {
  require search.has_tree(graph, open_at, root),
    is_settled(search.labels, root),
    are_in_order(search.labels)
  require has_followed(graph, open_at, root, search.labels, shortlist, root, [])
  require compose_covered(rings, graph, open_at, shortlist, bound),
    compose_up_to(rings, graph.edges, bound - 1)
  require horton.is_light_loop(graph, path, search.removed, bound), 0 <= at < path.size

  spec (number, far) = (path[at], across(graph.edges, path[at], root))

  require joins(graph.edges, number, root, far), is_settled(search.labels, far)
  require search.labels[far].distance < graph.edges[number].weight

  claim can_compose(rings, path)

  spec detour = search.labels[far]
  path_is_simple(graph, open_at, root, search.labels, far)
  walks.walk_ends(graph.edges, root, detour.path, far)
  prove 0 <= detour.distance and bound <= shortlist.limit
  prove 0 <= bound

  // The detour is a shortest path.
  spec tree = search.tree(root, min(detour.distance - 1, shortlist.limit / 2))
  prove tree.is_shortest(graph)
  horton.no_shortcut_in_loop(graph, tree, path, at, far)

  // So its ring is within the bound, and was proposed.
  prove closed_weight(graph, search.labels, number) <= bound
  spec ring = closed_by(graph, search.labels, number)
  prove detour.parent_edge != some(number)

  prove is_dealt_with(graph, open_at, root, search.labels, shortlist, number)
  branches_make_circuit(graph, open_at, root, search.labels, number)
  walks.walk_ends(graph.edges, root, ring, root)
  compose_if_covered(rings, graph, open_at, shortlist, bound, ring)

  // The loop that takes the detour instead of the edge.
  spec lighter = path.without(at) + detour.path
  prove is_loop(graph.edges, lighter)
  exchange.compose_light(rings, graph.edges, bound - 1, lighter)
  composing.compose_sum(rings, ring, lighter, path)
}

proof fn add_bypassed(
  graph: Graph,
  open_at: [List<Int>],
  search: Search,
  roots: [Int],
  root: Int,
  before: Shortlist,
  after: Shortlist,
) {
  require is_complete_through(graph, open_at, before, search.removed), after.keeps(before)
  require are_done(graph, open_at, before, search.removed, roots)
  require search.has_tree(graph, open_at, root),
    is_settled(search.labels, root),
    are_in_order(search.labels)
  require has_followed(graph, open_at, root, search.labels, after, root, [])
  require have_detours(graph, open_at, root, search.labels, after.limit)
  claim is_complete_through(graph, open_at, after, search.removed)
  claim are_done(graph, open_at, after, search.removed, roots + [root])

  prove every rings: List<Ring> {
    every bound: Int {
      if compose_covered(rings, graph, open_at, after, bound) {
        compose_covered(rings, graph, open_at, before, bound)
      }
    }
  } by {
    covered_before(rings, graph, open_at, before, after, bound)
  }

  prove every rings: List<Ring> {
    every bound: Int {
      every path: Path {
        if compose_covered(rings, graph, open_at, after, bound)
            and compose_up_to(rings, graph.edges, bound - 1)
            and horton.is_light_loop(graph, path.edges, search.removed, bound)
            and has_open_edge_at(graph, open_at, path.edges, roots + [root]) {
          can_compose(rings, path.edges)
        }
      }
    }
  } by {
    if path.edges.find_where(
      number => is_open(open_at, number) and walks.touches(graph.edges, number, root)
    ) is some(at) {
      take_detour(rings, graph, open_at, search, root, after, bound, path.edges, at)
    }
  }
}

// A loop that avoids a removed root has no edge there.
proof fn add_removed(
  graph: Graph,
  open_at: [List<Int>],
  removed: [Int],
  roots: [Int],
  root: Int,
  before: Shortlist,
  after: Shortlist,
) {
  require are_done(graph, open_at, before, removed, roots), after.keeps(before)
  claim are_done(graph, open_at, after, removed + [root], roots + [root])

  prove every rings: List<Ring> {
    every bound: Int {
      every path: Path {
        if compose_covered(rings, graph, open_at, after, bound)
            and compose_up_to(rings, graph.edges, bound - 1)
            and horton.is_light_loop(graph, path.edges, removed + [root], bound)
            and has_open_edge_at(graph, open_at, path.edges, roots + [root]) {
          can_compose(rings, path.edges)
        }
      }
    }
  } by {
    covered_before(rings, graph, open_at, before, after, bound)
  }
}
