// Generates candidates from shortest-path trees. Each is a path out from the root, an edge that
// isn't in the tree, and a different branch's path back. Throughout, `open_at` lists the open
// witnesses that have each edge (see sieve.stet).

part proofs/path_trees, proofs/candidates, proofs/detours

import ./composing { can_compose }
import ./exchange { compose_up_to }
import ./graphs { Graph }
import ./horton { Tree, avoids, compose_avoiding }
import ./parity
import ./ring { Ring }
import ./shortlist { Candidate, Shortlist }
import ./sieve { crosses_none, has_edge, is_index_for, lists_crossed }
import ./walks {
  Path, across, ends_at, has_no_repeat, is_circuit, is_loop, joins, leads, weight_of,
}

// A root is `removed` once its whole tree has been grown, since every ring through it is then
// accounted for.
type Stage = unreached | queued | settled | removed

// A node's place in the current tree.
type Label {
  stage: Stage = :unreached,
  distance: Int = 0,
  parent_edge: Int? = none,
  // The first node after the root on its path, or the root for the root itself.
  branch: Int = 0,
  // The open witnesses that its path crosses.
  crossed: List<Int> = [],
  // The edges that lead to it from the root.
  path: ProofOnly<List<Int>> = proof_only([]),
}

// `turn` breaks ties, so that a tree spreads evenly over weightless edges, and its paths stay
// short.
type Queued { distance: Int, turn: Int, node: Int }

// This is kept from one root to the next, so that a tree costs only as much as it reaches.
type Search {
  labels: List<Label>,
  reached: List<Int> = [],
  queue: Heap<Queued> = Heap(),
  // The earlier roots whose trees were whole.
  removed: ProofOnly<List<Int>> = proof_only([]),
}

// Fills the shortlist. Any ring that's within its limit can then be composed of candidates and
// chosen rings, with no candidate heavier than that ring.
internal fn find_candidates(
  graph: Graph,
  open_at: [List<Int>],
  roots: [Int],
  edit shortlist: Shortlist,
) {
  proved require is_index_for(graph, open_at)
    and every root in roots { 0 <= root < graph.node_count }
  proved require roots.all_distinct(root => root) and are_candidates(graph, open_at, shortlist)
  proved require are_enough_roots(graph, open_at, roots, shortlist.limit)
  claim are_candidates(graph, open_at, shortlist) and shortlist.keeps(old shortlist)
  claim is_complete(graph, open_at, shortlist)
  claim never panics
  claim terminates

  proof start_search(graph, open_at, shortlist)
  var search = Search { labels: List.filled(graph.node_count, Label {}) }
  for at, root in roots {
    invariant search.is_clear(graph) and every node in search.removed { roots[..at].has(node) }
    invariant are_candidates(graph, open_at, shortlist) and shortlist.keeps(old shortlist)
    invariant is_complete_through(graph, open_at, shortlist, search.removed)
    invariant are_done(graph, open_at, shortlist, search.removed, roots[..at])

    spec before = shortlist
    is_whole = search.grow_tree(graph, open_at, root, edit shortlist)
    proof if is_whole {
      add_root(graph, open_at, search, root, before, shortlist)
      add_removed(graph, open_at, search.removed, roots[..at], root, before, shortlist)
    } else {
      add_bypassed(graph, open_at, search, roots[..at], root, before, shortlist)
    }

    search.clear(graph)
    if is_whole { search.remove(graph, root) }
  }

  proof end_search(graph, open_at, shortlist, search.removed, roots)
}

// Dijkstra's algorithm. No node of a ring is further from another than half the ring's weight, so
// a whole tree stops at half the limit. It returns false if it could stop sooner, which saves
// searching all the light edges within that distance again for each heavy one among them.
fn Search.grow_tree(
  edit self,
  graph: Graph,
  open_at: [List<Int>],
  root: Int,
  edit shortlist: Shortlist,
) -> Bool {
  proved require @is_clear(graph) and not @removed.has(root)
  proved require is_index_for(graph, open_at) and 0 <= root < graph.node_count
  proved require are_candidates(graph, open_at, shortlist)
  claim @has_tree(graph, open_at, root) and @removed == old @removed
  claim are_candidates(graph, open_at, shortlist) and shortlist.keeps(old shortlist)
  claim has_followed(graph, open_at, root, @labels, shortlist, root, [])
  claim if result {
    has_settled_within(@labels, shortlist.limit / 2)
  } else {
    is_settled(@labels, root)
      and are_in_order(@labels)
      and have_detours(graph, open_at, root, @labels, shortlist.limit)
  }

  claim never panics
  claim terminates

  @reach(root, 0, Label { stage: :queued, branch: root })
  var next_check = 0
  spec var radius = 0
  while @queue.pop(is_nearer) is some(Queued { distance, node, .. }) {
    decreases (@unsettled_count(), @queue.size)
    invariant @has_tree(graph, open_at, root) and @removed == old @removed
    invariant @has_queue(radius)
    invariant are_candidates(graph, open_at, shortlist) and shortlist.keeps(old shortlist)
    invariant has_followed(graph, open_at, root, @labels, shortlist, root, [])

    if distance > shortlist.limit / 2 { break }
    if @labels[node].stage is :settled { continue }
    prove is_queued(@labels, node) and @labels[node].distance == distance
    spec radius = distance
    spec unsettled = @labels
    @settle(graph, open_at, root, node)
    proof start_node(graph, open_at, root, unsettled, @labels, shortlist, node)
    spec unsettled_count = @unsettled_count()
    spec edges = graph.edges_at(node)
    for at in 0..graph.degree(node) {
      invariant @unsettled_count() == unsettled_count
      invariant @has_tree(graph, open_at, root) and @removed == old @removed
      invariant @has_queue(distance)
        and is_newest(graph, @labels, node)
        and is_settled(@labels, node)
        and @labels[node].distance == distance
      invariant are_candidates(graph, open_at, shortlist) and shortlist.keeps(old shortlist)
      invariant has_followed(graph, open_at, root, @labels, shortlist, node, edges[at..])

      (neighbor, edge) = graph.neighbor(node, at)
      spec (labels, listed) = (@labels, shortlist)
      @follow(graph, open_at, root, node, edge, neighbor, edit shortlist)
      proof follow_one(graph, open_at, root, labels, @labels, listed, shortlist, node, edges[at..])
    }

    // Checking each time that the tree has doubled costs little. A hub has to be removed.
    if @reached.size >= next_check {
      if not graph.is_hub(root) and @has_detours(graph, open_at, root, shortlist.limit) {
        return false
      }

      next_check = 2 * @reached.size
    }
  }

  true
}

// Whether the tree has a lighter way round each of the edges that the root was chosen for. Such an
// edge needs no more candidates, since any loop through it is a lighter loop that takes the detour,
// combined with the ring that the edge and its detour make.
fn Search.has_detours(self, graph: Graph, open_at: [List<Int>], root: Int, limit: Int) -> Bool {
  proved require @labels.size == graph.node_count
    and is_index_for(graph, open_at)
    and 0 <= root < graph.node_count
  claim never panics
  claim if result { have_detours(graph, open_at, root, @labels, limit) }

  for at in 0..graph.degree(root) {
    invariant every seen in 0..at {
      has_detour(graph, open_at, root, @labels, limit, graph.edges_at(root)[seen])
    }

    (neighbor, edge) = graph.neighbor(root, at)
    weight = graph.edges[edge].weight
    if open_at[edge].is_empty() or weight > limit { continue }
    if @labels[neighbor].stage is not :settled or @labels[neighbor].distance >= weight {
      return false
    }
  }

  true
}

// Follows an edge from the node that was settled last, to close a ring or to extend the tree.
inline fn Search.follow(
  edit self,
  graph: Graph,
  open_at: [List<Int>],
  root: Int,
  node: Int,
  edge: Int,
  neighbor: Int,
  edit shortlist: Shortlist,
) {
  proved require @has_tree(graph, open_at, root)
    and is_settled(@labels, node)
    and @has_queue(@labels[node].distance)
  proved require is_newest(graph, @labels, node) and is_index_for(graph, open_at)
  proved require joins(graph.edges, edge, node, neighbor)
    and are_candidates(graph, open_at, shortlist)
  claim never panics
  claim terminates
  claim @has_tree(graph, open_at, root) and @removed == old @removed
  claim is_settled(@labels, node) and @labels[node].distance == old @labels[node].distance
  claim @has_queue(@labels[node].distance) and is_newest(graph, @labels, node)
  claim are_candidates(graph, open_at, shortlist) and shortlist.keeps(old shortlist)
  claim only_queues(old @labels, @labels) and @unsettled_count() == (old self).unsettled_count()
  claim is_no_shortcut(@labels, shortlist.limit, node, neighbor, graph.edges[edge].weight)
  claim is_dealt_with(graph, open_at, root, @labels, shortlist, edge)

  stage = @labels[neighbor].stage
  if stage is :removed or @labels[node].parent_edge == edge { return }

  // The edge isn't on this node's path, so the sum is at most the graph's total weight.
  proof step_fits(graph, open_at, root, @labels, node, edge)
  through = @labels[node].distance + graph.edges[edge].weight
  branch = @labels[node].branch
  if stage is :settled {
    if node == root or @labels[neighbor].branch != branch {
      @propose(graph, open_at, root, edge, edit shortlist)
    }
  } else if through <= shortlist.limit / 2
      and (stage is :unreached or through < @labels[neighbor].distance) {
    turn = if graph.edges[edge].weight == 0 { @reached.size } else { 0 }
    @reach(neighbor, turn, Label {
      stage: :queued,
      distance: through,
      parent_edge: edge,
      branch: if node == root { neighbor } else { branch },
      path: proof_only(@labels[node].path + [edge]),
    })
  }
}

fn is_nearer(a: Queued, b: Queued) -> Bool {
  a.distance < b.distance or (a.distance == b.distance and a.turn < b.turn)
}

fn Search.reach(edit self, node: Int, turn: Int, take label: Label) {
  proved require 0 <= node < @labels.size

  if @labels[node].stage is :unreached { @reached.push(node) }
  @queue.push(Queued { distance: label.distance, turn, node }, is_nearer)
  @labels[node] = label
}

fn Search.settle(edit self, graph: Graph, open_at: [List<Int>], _root: Int, node: Int) {
  proved require @has_tree(graph, open_at, _root) and is_queued(@labels, node)
  proved require is_index_for(graph, open_at)
  claim never panics
  claim @has_tree(graph, open_at, _root)
    and @removed == old @removed
    and identical(@queue, old @queue)
  claim is_settled(@labels, node) and @labels[node].distance == old @labels[node].distance
  claim same_except(old @labels, @labels, node)
    and @unsettled_count() < (old self).unsettled_count()

  spec before = @labels
  @labels[node].stage = :settled
  if @labels[node].parent_edge is some(edge) {
    parent = graph.edges[edge].other_end(node)
    @labels[node].crossed = parity.add(@labels[parent].crossed, open_at[edge])
  }

  proof relabel(graph, open_at, _root, before, @labels, node)
}

// Shortlists the ring that an edge closes. Most aren't wanted, and their paths are never walked.
fn Search.propose(
  self,
  graph: Graph,
  open_at: [List<Int>],
  root: Int,
  edge: Int,
  edit shortlist: Shortlist,
) {
  proved require @has_tree(graph, open_at, root) and joins_branches(graph, @labels, root, edge)
  proved require is_chord(graph, @labels, edge) and is_index_for(graph, open_at)
  proved require are_candidates(graph, open_at, shortlist)
  claim never panics
  claim terminates
  claim are_candidates(graph, open_at, shortlist) and shortlist.keeps(old shortlist)
  claim covers(
    open_at,
    shortlist,
    closed_by(graph, @labels, edge),
    closed_weight(graph, @labels, edge),
  )

  proof ring_has_no_repeat(graph, open_at, root, @labels, edge)
  closing = graph.edges[edge]
  a = @labels[closing.a]
  b = @labels[closing.b]
  weight = a.distance + closing.weight + b.distance
  if weight > shortlist.limit { return }
  crossed = parity.add(parity.add(a.crossed, b.crossed), open_at[edge])
  prove lists_crossed(open_at, closed_by(graph, @labels, edge), crossed) by {
    cross_both_ways(open_at, a.path, a.crossed, b.path, b.crossed, edge, crossed)
  }

  if not shortlist.wants(crossed, weight) { return }

  var edges = List<Int>()
  @add_path_to_root(graph, closing.a, edit edges)
  edges.reverse()
  edges.push(edge)
  @add_path_to_root(graph, closing.b, edit edges)
  prove edges == closed_by(graph, @labels, edge)
  proof branches_make_circuit(graph, open_at, root, @labels, edge)
  shortlist.add(crossed, Candidate { weight, start: root, edges })
}

fn Search.add_path_to_root(self, graph: Graph, start: Int, edit edges: List<Int>) {
  proved require is_settled(@labels, start) and have_parents(graph, @labels)
  claim edges == old edges + @labels[start].path.reversed()

  var node = start
  while @labels[node].parent_edge is some(edge) {
    decreases @labels[node].path.size
    invariant is_settled(@labels, node)
    invariant edges + @labels[node].path.reversed() == old edges + @labels[start].path.reversed()

    edges.push(edge)
    node = graph.edges[edge].other_end(node)
  }
}

// Forgets the tree.
fn Search.clear(edit self, _graph: Graph) {
  proved require @has_stages(_graph)
  claim never panics
  claim @is_clear(_graph) and @removed == old @removed

  for at, node in @reached {
    invariant @labels.size == old @labels.size and every other, label in @labels {
      label.stage == if @reached[..at].has(other) { :unreached } else { (old @labels)[other].stage }
    }

    @labels[node] = Label {}
  }

  @reached.clear()
  @queue.clear()
}

// Takes a root out of the graph, for the rest of the round.
fn Search.remove(edit self, _graph: Graph, root: Int) {
  proved require @is_clear(_graph) and 0 <= root < _graph.node_count
  claim never panics
  claim @is_clear(_graph) and @removed == old @removed + [root]

  @labels[root].stage = :removed
  @removed = proof_only(@removed + [root])
}
