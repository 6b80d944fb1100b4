// Answers about a graph's rings that don't depend on which lightest basis was chosen.

import ./essential { Needs }
import ./fans
import ./graphs { Graph }
import ./lightest
import ./listing { are_in, are_in_order }
import ./ring { Ring }
import ./sieve { none_missing }
import ./tally { Tally, capped }
import ./through { is_least_weight }
import ./witnesses { Witnesses }

// A ring is relevant if it's in some lightest basis, and essential if it's in all of them.
pub type RelevantRings {
  // In the same order as `list` gives them.
  pub readonly essential: List<Ring>,
  graph: Graph,
  witnesses: Witnesses,
  total: Tally,
  count_at_node: List<Tally>,
  count_at_edge: List<Tally>,
  lightest_at_node: List<Int?>,
  lightest_at_edge: List<Int?>,
}
  claim are_in(@essential, @graph.edges) and are_in_order(@essential)
  claim @count_at_node.size == @graph.node_count and @count_at_edge.size == @graph.edges.size
  claim @lightest_at_node.size == @graph.node_count and every node, weight in @lightest_at_node {
    is_least_weight(@graph.edges, weight, ring => ring.nodes.has(node))
  }

  claim @lightest_at_edge.size == @graph.edges.size and every edge, weight in @lightest_at_edge {
    is_least_weight(@graph.edges, weight, ring => ring.edges.has(edge))
  }

// `over_limit` has the limit that was given.
pub type RelevanceError =
  | weightless_edge(Int)
  | no_such_node(Int)
  | no_such_edge(Int)
  | too_large
  | over_limit(Int)

pub RelevanceError is Shown {
  fn text(self) -> Text {
    match self {
      :weightless_edge(edge) => "edge {edge} weighs nothing, which makes too many rings tie"
      :no_such_node(node) => "the graph has no node {node}"
      :no_such_edge(edge) => "the graph has no edge {edge}"
      :too_large => "the count is more than an Int can hold"
      :over_limit(limit) => "the graph has more relevant rings than the limit of {limit}"
    }
  }
}

// Searches the graph, and keeps every answer but the full list. It refuses a graph that has a
// weightless edge, and names the first.
pub fn RelevantRings.new(graph: Graph) -> RelevantRings fails RelevanceError {
  claim fails == any edge in graph.edges { edge.weight == 0 }
  claim if fails { fails :weightless_edge(_) }
  claim if fails :weightless_edge(number) {
    graph.edges.get(number) is some(edge)
      and edge.weight == 0
      and every lower in 0..number { graph.edges[lower].weight > 0 }
  }

  claim if succeeds { result.is_for(graph) }

  if graph.edges.find_where(edge => edge.weight == 0) is some(edge) { fail :weightless_edge(edge) }

  chosen = lightest.choose_rings(graph)
  proof none_missing(chosen)
  (rings, turns) = chosen.finish()

  // The search takes its rings in order, so their turns are their numbers.
  witnesses = Witnesses(rings, turns.closed_at)
  var needs = Needs(rings, witnesses)
  var total: Tally = 0, count_at_edge: List<Tally> = List.filled(graph.edges.size, 0)
  fans.visit_each(graph, witnesses, fan => {
    fan.count_by_edge(edit count_at_edge)
    for family in fan.families {
      total = capped(total + family.ring_count())
      needs.add(family)
    }
  })

  lightest_at_node = through.lightest_by_node(graph, rings)
  lightest_at_edge = through.lightest_by_edge(graph, rings)
  var essential = needs.essential_among(rings)
  listing.put_in_order(edit essential)
  RelevantRings {
    essential,
    graph,
    witnesses,
    total,
    count_at_node: count_by_node(graph, count_at_edge),
    count_at_edge,
    lightest_at_node,
    lightest_at_edge,
  }
}

// A ring has two ends of edges at each of its nodes. If an edge's count was capped, its rings add
// at least as much again on the node's other edges, so the node's count is too large as well.
fn count_by_node(graph: Graph, count_at_edge: [Tally]) -> List<Tally> {
  var ends = List.filled(graph.node_count, i128(0))
  for number, edge in graph.edges {
    ends[edge.a] += count_at_edge[number]
    ends[edge.b] += count_at_edge[number]
  }

  ends.map(count => capped(count / 2))
}

// How many relevant rings there are.
pub fn RelevantRings.count(self) -> Int fails RelevanceError {
  claim never panics
  claim terminates
  claim if @total <= Int.max_value() { succeeds and result == @total } else { fails :too_large }

  exact(@total)
}

// All the relevant rings, or a refusal at once if there are more than the limit. They go lightest
// first, and ties go by their edges' numbers in ascending order.
pub fn RelevantRings.list(self, limit: Int) -> List<Ring> fails RelevanceError {
  claim if @total > limit { fails :over_limit(named) and named == limit } else { succeeds }
  claim if succeeds { are_in(result, @graph.edges) and are_in_order(result) }

  if @total > limit { fail :over_limit(limit) }

  // The fans are grown again, since keeping them could take far more memory than the graph.
  var rings = List<Ring>()
  fans.visit_each(@graph, @witnesses, fan => listing.add_rings(@graph, fan, edit rings))
  listing.put_in_order(edit rings)
  rings
}

// How many relevant rings pass through a node.
pub fn RelevantRings.count_through_node(self, node: Int) -> Int fails RelevanceError {
  claim never panics
  claim terminates
  claim if not 0 <= node < @graph.node_count {
    fails :no_such_node(named) and named == node
  } else if @count_at_node[node] <= Int.max_value() {
    succeeds and result == @count_at_node[node]
  } else {
    fails :too_large
  }

  if not 0 <= node < @graph.node_count { fail :no_such_node(node) }
  exact(@count_at_node[node])
}

// How many relevant rings pass through an edge.
pub fn RelevantRings.count_through_edge(self, edge: Int) -> Int fails RelevanceError {
  claim never panics
  claim terminates
  claim if not 0 <= edge < @graph.edges.size {
    fails :no_such_edge(named) and named == edge
  } else if @count_at_edge[edge] <= Int.max_value() {
    succeeds and result == @count_at_edge[edge]
  } else {
    fails :too_large
  }

  if not 0 <= edge < @graph.edges.size { fail :no_such_edge(edge) }
  exact(@count_at_edge[edge])
}

fn exact(count: Tally) -> Int fails RelevanceError { Int.of(count) else fail :too_large }

// The weight of the lightest ring through a node, or none if it's on no ring.
pub fn RelevantRings.lightest_through_node(self, node: Int) -> Int? fails RelevanceError {
  claim never panics
  claim terminates
  claim if 0 <= node < @graph.node_count {
    succeeds and is_least_weight(@graph.edges, result, ring => ring.nodes.has(node))
  } else {
    fails :no_such_node(named) and named == node
  }

  if not 0 <= node < @graph.node_count { fail :no_such_node(node) }
  @lightest_at_node[node]
}

// The weight of the lightest ring through an edge, or none if it's on no ring.
pub fn RelevantRings.lightest_through_edge(self, edge: Int) -> Int? fails RelevanceError {
  claim never panics
  claim terminates
  claim if 0 <= edge < @graph.edges.size {
    succeeds and is_least_weight(@graph.edges, result, ring => ring.edges.has(edge))
  } else {
    fails :no_such_edge(named) and named == edge
  }

  if not 0 <= edge < @graph.edges.size { fail :no_such_edge(edge) }
  @lightest_at_edge[edge]
}

// The answers are about this graph.
pub spec fn RelevantRings.is_for(self, graph: Graph) -> Bool { identical(@graph, graph) }
