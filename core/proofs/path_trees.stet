// What holds of a tree as it grows, and why its candidates are real rings. None of this is
// compiled.

part of path_trees

// Each candidate is a circuit, and is listed with its true weight and the witnesses that it
// crosses.
internal spec fn are_candidates(graph: Graph, open_at: [List<Int>], shortlist: Shortlist) -> Bool {
  every crossed, candidate in shortlist.by_crossed {
    is_candidate(graph, open_at, crossed, candidate)
  }
}

internal spec fn is_candidate(
  graph: Graph,
  open_at: [List<Int>],
  crossed: [Int],
  candidate: Candidate,
) -> Bool {
  opaque
  is_circuit(graph.edges, candidate.start, candidate.edges)
    and has_no_repeat(candidate.edges)
    and candidate.weight == weight_of(graph.edges, candidate.edges)
    and lists_crossed(open_at, candidate.edges, crossed)
    and not crossed.is_empty()
}

spec fn is_settled(labels: [Label], node: Int) -> Bool {
  0 <= node < labels.size and labels[node].stage is :settled
}

spec fn is_queued(labels: [Label], node: Int) -> Bool {
  0 <= node < labels.size and labels[node].stage is :queued
}

spec fn is_reached(labels: [Label], node: Int) -> Bool {
  is_settled(labels, node) or is_queued(labels, node)
}

spec fn same_except(before: [Label], after: [Label], node: Int) -> Bool {
  before.size == after.size
    and every other in 0..before.size { other == node or identical(before[other], after[other]) }
}

spec fn Search.unsettled_count(self) -> Int { @labels.count(label => label.stage is not :settled) }

// The lists of reached and removed nodes agree with the labels.
spec fn Search.has_stages(self, graph: Graph) -> Bool {
  @labels.size == graph.node_count
    and (every node in @reached { 0 <= node < @labels.size })
    and every node, label in @labels {
      (label.stage is :removed) == @removed.has(node)
        and is_reached(@labels, node) == @reached.has(node)
    }
}

spec fn Search.is_clear(self, graph: Graph) -> Bool {
  @has_stages(graph) and @reached.is_empty() and @queue.is_empty()
}

spec fn Search.has_tree(self, graph: Graph, open_at: [List<Int>], root: Int) -> Bool {
  @has_stages(graph) and is_tree(graph, open_at, root, @labels)
}

spec fn is_tree(graph: Graph, open_at: [List<Int>], root: Int, labels: [Label]) -> Bool {
  is_reached(labels, root) and labels.size == graph.node_count and every node in 0..labels.size {
    if is_reached(labels, node) { is_labeled(graph, open_at, root, labels, node) }
  }
}

// A node's label is the root's, or is its parent's with one more edge.
spec fn is_labeled(
  graph: Graph,
  open_at: [List<Int>],
  root: Int,
  labels: [Label],
  node: Int,
) -> Bool {
  label = labels.get(node) else return false
  if label.stage is :settled and not lists_crossed(open_at, label.path, label.crossed) {
    return false
  }

  edge = label.parent_edge
    else return node == root
      and label.distance == 0
      and label.branch == root
      and label.path.is_empty()
      and label.crossed.is_empty()

  parent = across(graph.edges, edge, node)
  node != root
    and joins(graph.edges, edge, parent, node)
    and is_settled(labels, parent)
    and label.path == labels[parent].path + [edge]
    and label.distance == labels[parent].distance + graph.edges[edge].weight
    and label.branch == (if parent == root { node } else { labels[parent].branch })
    and label.branch != root
    and is_settled(labels, root)
}

// Whether none of a node's children has been settled.
spec fn is_newest(graph: Graph, labels: [Label], node: Int) -> Bool {
  every other, label in labels {
    if label.stage is :settled and label.parent_edge is some(edge) {
      across(graph.edges, edge, other) != node
    }
  }
}

// All that's needed to follow a path back to the root.
spec fn have_parents(graph: Graph, labels: [Label]) -> Bool {
  every node, label in labels {
    if label.stage is :settled {
      if label.parent_edge is some(edge) {
        spec parent = across(graph.edges, edge, node)
        joins(graph.edges, edge, parent, node)
          and is_settled(labels, parent)
          and label.path == labels[parent].path + [edge]
      } else {
        label.path.is_empty()
      }
    }
  }
}

// No settled node is beyond the radius, and no entry is within it. A queued node has an entry for
// its distance, and any other entries are further.
spec fn Search.has_queue(self, radius: Int) -> Bool {
  is_heap(@queue.items(), is_nearer)
    and (every entry in @queue.items() {
      is_reached(@labels, entry.node)
        and entry.distance >= radius
        and entry.distance >= @labels[entry.node].distance
    })
    and every node, label in @labels {
      (if label.stage is :settled { label.distance <= radius })
        and if label.stage is :queued {
          any entry in @queue.items() { entry.node == node and entry.distance == label.distance }
        }
    }
}

// A node that isn't settled is nobody's parent, so its label can change.
proof fn relabel(
  graph: Graph,
  open_at: [List<Int>],
  root: Int,
  before: [Label],
  after: [Label],
  node: Int,
) {
  require is_tree(graph, open_at, root, before),
    same_except(before, after, node),
    not is_settled(before, node)
  require is_reached(after, node), is_labeled(graph, open_at, root, after, node)
  claim is_tree(graph, open_at, root, after)
}

// The path out to one end of an edge, the edge, and the path back from its other end.
spec fn closed_by(graph: Graph, labels: [Label], number: Int) -> [Int] {
  edge = graph.edges.get(number) else return []
  a = labels.get(edge.a) else return []
  b = labels.get(edge.b) else return []
  a.path + [number] + b.path.reversed()
}

spec fn closed_weight(graph: Graph, labels: [Label], number: Int) -> Int {
  edge = graph.edges.get(number) else return 0
  a = labels.get(edge.a) else return 0
  b = labels.get(edge.b) else return 0
  a.distance + edge.weight + b.distance
}

// Whether an edge has settled ends, whose paths meet only at the root.
spec fn joins_branches(graph: Graph, labels: [Label], root: Int, number: Int) -> Bool {
  graph.edges.get(number) is some(edge)
    and is_settled(labels, edge.a)
    and is_settled(labels, edge.b)
    and (edge.a == root or edge.b == root or labels[edge.a].branch != labels[edge.b].branch)
}

proof fn cross_both_ways(
  open_at: [List<Int>],
  out: [Int],
  out_crossed: [Int],
  back: [Int],
  back_crossed: [Int],
  edge: Int,
  crossed: [Int],
) {
  require lists_crossed(open_at, out, out_crossed),
    lists_crossed(open_at, back, back_crossed),
    parity.is_ascending(crossed)
  require every witness: Int {
    crossed.has(witness)
      == ((out_crossed.has(witness) != back_crossed.has(witness))
        != has_edge(open_at, witness, edge))
  }

  claim lists_crossed(open_at, out + [edge] + back.reversed(), crossed)
}

// A node's path comes from the root, and passes each node once, all of them on its own branch.
proof fn path_is_simple(graph: Graph, open_at: [List<Int>], root: Int, labels: [Label], node: Int) {
  require is_tree(graph, open_at, root, labels), is_settled(labels, node)
  decreases labels[node].path.size

  spec label = labels[node]
  claim leads(graph.edges, root, label.path, node)
    and weight_of(graph.edges, label.path) == label.distance
  claim every other: Int {
    spec ends = ends_at(other, graph.edges, label.path) + Int(other == node)
    if other == root {
      ends == 1
    } else {
      ends == 0
        or (ends == 2
          and is_settled(labels, other)
          and labels[other].branch == label.branch
          and labels[other].path.size <= label.path.size)
    }
  }

  if label.parent_edge is some(edge) {
    path_is_simple(graph, open_at, root, labels, across(graph.edges, edge, node))
  }
}

proof fn branches_make_circuit(
  graph: Graph,
  open_at: [List<Int>],
  root: Int,
  labels: [Label],
  number: Int,
) {
  require is_tree(graph, open_at, root, labels), joins_branches(graph, labels, root, number)

  spec edge = graph.edges[number]
  spec (a, b) = (labels[edge.a], labels[edge.b])
  claim is_circuit(graph.edges, root, closed_by(graph, labels, number))
  claim weight_of(graph.edges, closed_by(graph, labels, number))
    == a.distance + edge.weight + b.distance

  path_is_simple(graph, open_at, root, labels, edge.a)
  path_is_simple(graph, open_at, root, labels, edge.b)
  walks.walk_back(graph.edges, root, b.path, edge.b)
  walks.walks_join(graph.edges, root, a.path + [number], edge.b, b.path.reversed(), root)
  prove every node: Int {
    ends_at(node, graph.edges, closed_by(graph, labels, number))
      == ends_at(node, graph.edges, a.path)
        + Int(node == edge.a)
        + ends_at(node, graph.edges, b.path)
        + Int(node == edge.b)
  }
}

// The only edge of a node's path that touches that node is the last one.
proof fn only_last_edge(
  graph: Graph,
  open_at: [List<Int>],
  root: Int,
  labels: [Label],
  node: Int,
  number: Int,
) {
  require is_tree(graph, open_at, root, labels),
    is_settled(labels, node),
    labels[node].parent_edge != some(number)
  require joins(graph.edges, number, node, across(graph.edges, number, node))
  claim labels[node].path.count_of(number) == 0

  if labels[node].parent_edge is some(last) {
    path_is_simple(graph, open_at, root, labels, node)
    walks.walk_ends(graph.edges, root, labels[node].path, node)
    walks.ends_of_two(graph.edges, labels[node].path, last, number, node)
  }
}

proof fn path_has_no_repeat(
  graph: Graph,
  open_at: [List<Int>],
  root: Int,
  labels: [Label],
  node: Int,
) {
  require is_tree(graph, open_at, root, labels), is_settled(labels, node)
  claim has_no_repeat(labels[node].path)
  decreases labels[node].path.size

  if labels[node].parent_edge is some(last) {
    path_has_no_repeat(graph, open_at, root, labels, across(graph.edges, last, node))
    only_last_edge(graph, open_at, root, labels, across(graph.edges, last, node), last)
  }
}

// A path and one more edge from its end weigh no more than the whole graph.
proof fn step_fits(
  graph: Graph,
  open_at: [List<Int>],
  root: Int,
  labels: [Label],
  node: Int,
  number: Int,
) {
  require is_tree(graph, open_at, root, labels),
    is_settled(labels, node),
    labels[node].parent_edge != some(number)
  require joins(graph.edges, number, node, across(graph.edges, number, node))
  claim 0 <= labels[node].distance + graph.edges[number].weight <= graph.total_weight

  path_is_simple(graph, open_at, root, labels, node)
  path_has_no_repeat(graph, open_at, root, labels, node)
  only_last_edge(graph, open_at, root, labels, node, number)
  walks.no_heavier_than_graph(graph.edges, labels[node].path + [number])
}

proof fn ring_has_no_repeat(
  graph: Graph,
  open_at: [List<Int>],
  root: Int,
  labels: [Label],
  number: Int,
) {
  require is_tree(graph, open_at, root, labels),
    joins_branches(graph, labels, root, number),
    is_chord(graph, labels, number)
  claim has_no_repeat(closed_by(graph, labels, number))
  claim closed_weight(graph, labels, number) <= graph.total_weight
  claim labels[graph.edges[number].a].distance >= 0 and labels[graph.edges[number].b].distance >= 0

  path_is_simple(graph, open_at, root, labels, graph.edges[number].a)
  path_is_simple(graph, open_at, root, labels, graph.edges[number].b)
  branches_make_circuit(graph, open_at, root, labels, number)
  only_last_edge(graph, open_at, root, labels, graph.edges[number].a, number)
  only_last_edge(graph, open_at, root, labels, graph.edges[number].b, number)
  walks.circuit_has_no_repeat(graph.edges, root, closed_by(graph, labels, number), number)
  walks.no_heavier_than_graph(graph.edges, closed_by(graph, labels, number))
}

// Whether an edge is outside the tree.
spec fn is_chord(graph: Graph, labels: [Label], number: Int) -> Bool {
  edge = graph.edges.get(number) else return false
  a = labels.get(edge.a) else return false
  b = labels.get(edge.b) else return false
  a.parent_edge != some(number) and b.parent_edge != some(number)
}
