// Generates candidates from shortest-path trees. Each is a path out from the root, an edge that
// isn't in the tree, and a different branch's path back.

import ./graphs { Graph }
import ./parity
import ./shortlist { Candidate, Shortlist }
import ./sieve { Sieve }

// A node is `removed` once it has been a root, since every ring through it is then accounted for.
type Stage = unreached | queued | settled | removed

// A node's place in the current tree.
type Label {
  stage: Stage = :unreached,
  distance: Int = 0,
  parent_edge: Int? = none,
  // The first node after the root on its path, or the root for the root itself.
  branch: Int = 0,
  // The open witnesses that its path crosses.
  crossed: List<Int> = [],
}

type Queued { distance: Int, node: Int }

// This is kept from one root to the next, so that a tree costs only as much as it reaches.
type Search { labels: List<Label>, reached: List<Int> = [], queue: Heap<Queued> = Heap() }

// Fills the shortlist. Any ring that's within its limit and passes through a root can then be
// composed of candidates and chosen rings, with no candidate heavier than that ring.
internal fn find_candidates(graph: Graph, sieve: Sieve, roots: [Int], edit shortlist: Shortlist) {
  var search = Search { labels: List.filled(graph.node_count, Label {}) }
  for root in roots {
    search.grow_tree(graph, sieve, root, edit shortlist)
    search.clear()
    search.labels[root].stage = :removed
  }
}

// Dijkstra's algorithm. No node of a ring is further from another than half the ring's weight, so
// the tree stops at half the limit.
fn Search.grow_tree(edit self, graph: Graph, sieve: Sieve, root: Int, edit shortlist: Shortlist) {
  @reach(root, Label { stage: :queued, branch: root })
  while @queue.pop(is_nearer) is some(Queued { distance, node }) {
    if distance > shortlist.limit / 2 { break }
    if @labels[node].stage is :settled { continue }
    @settle(graph, sieve, node)
    branch = @labels[node].branch
    for at in 0..graph.degree(node) {
      (neighbor, edge) = graph.neighbor(node, at)
      stage = @labels[neighbor].stage
      if stage is :removed or @labels[node].parent_edge == edge { continue }

      // The edge isn't on this node's path, so the sum is at most the graph's total weight.
      through = distance + graph.edges[edge].weight
      if stage is :settled {
        if node == root or @labels[neighbor].branch != branch {
          @propose(graph, sieve, root, edge, edit shortlist)
        }
      } else if through <= shortlist.limit / 2
          and (stage is :unreached or through < @labels[neighbor].distance) {
        @reach(neighbor, Label {
          stage: :queued,
          distance: through,
          parent_edge: edge,
          branch: if node == root { neighbor } else { branch },
        })
      }
    }
  }
}

fn is_nearer(a: Queued, b: Queued) -> Bool { a.distance < b.distance }

fn Search.reach(edit self, node: Int, take label: Label) {
  if @labels[node].stage is :unreached { @reached.push(node) }
  @queue.push(Queued { distance: label.distance, node }, is_nearer)
  @labels[node] = label
}

fn Search.settle(edit self, graph: Graph, sieve: Sieve, node: Int) {
  @labels[node].stage = :settled
  edge = @labels[node].parent_edge else return
  parent = graph.edges[edge].other_end(node)
  @labels[node].crossed = parity.add(@labels[parent].crossed, sieve.open_at[edge])
}

// Shortlists the ring that an edge closes. Most aren't wanted, and their paths are never walked.
fn Search.propose(
  self,
  graph: Graph,
  sieve: Sieve,
  root: Int,
  edge: Int,
  edit shortlist: Shortlist,
) {
  closing = graph.edges[edge]
  a = @labels[closing.a]
  b = @labels[closing.b]
  weight = a.distance + closing.weight + b.distance
  if weight > shortlist.limit { return }
  crossed = parity.add(parity.add(a.crossed, b.crossed), sieve.open_at[edge])
  if not shortlist.wants(crossed, weight) { return }

  var edges = List<Int>()
  @add_path_to_root(graph, closing.a, edit edges)
  edges.reverse()
  edges.push(edge)
  @add_path_to_root(graph, closing.b, edit edges)
  shortlist.add(crossed, Candidate { weight, start: root, edges })
}

fn Search.add_path_to_root(self, graph: Graph, start: Int, edit edges: List<Int>) {
  var node = start
  while @labels[node].parent_edge is some(edge) {
    edges.push(edge)
    node = graph.edges[edge].other_end(node)
  }
}

fn Search.clear(edit self) {
  for node in @reached { @labels[node] = Label {} }
  @reached.clear()
  @queue.clear()
}
