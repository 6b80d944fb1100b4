// Finds the relevant rings in families, after Vismara, without going through them one by one.
//
// Seen from any of its nodes or edges, a relevant ring is two shortest paths that meet on the far
// side, since a shortcut would split it into lighter loops. Two shortest paths to the same node
// make a lighter loop too, so swapping one for the other keeps a ring relevant. That's what lets
// a *fan*, which has all the shortest paths from one root, stand for billions of rings.

import ./graphs { Graph }
import ./tally { Tally, capped }
import ./witnesses { Witnesses }

// A fan has the relevant rings that pass through its root, apart from any in an earlier fan.
internal data Fan {
  // Nearest first, so each step comes from an earlier place. The first is the root itself.
  places: List<Place> = [],
  families: List<Family> = [],
  // How many edges were looked at to grow it.
  work: Int = 0,
}

// A node that a fan has reached.
internal data Place {
  node: Int,
  distance: Int,
  // The last step of each shortest path to it.
  steps: List<Step>,
  path_count: Tally,
  // The witnesses that those paths cross, as far as they matter to a ring that goes further.
  crossed: List<Int>,
}

// Leaves a place along an edge, or stays at the same node if there's none.
internal data Step { from: Int, edge: Int? }

// Paths from the root that meet at a node. Any two from different sides make a relevant ring, and
// two from the same side make a loop that lighter ones compose. Paths that touch on the way are
// always on the same side, since they split into lighter loops there.
internal data Family { node: Int, sides: List<Side> }

// The paths that end with these steps, which all cross the same heavy witnesses.
internal data Side { steps: List<Step>, path_count: Tally, crossed: List<Int> }

internal fn Family.ring_count(self) -> Tally {
  var rings: Tally = 0, earlier_paths: Tally = 0
  for side in @sides {
    rings = capped(rings + earlier_paths * side.path_count)
    earlier_paths = capped(earlier_paths + side.path_count)
  }

  rings
}

// Adds the number of the fan's rings that pass through each edge. For a step, that's the paths that
// lead to it, times the ways to go on from it and close a ring.
internal fn Fan.count_by_edge(self, edit counts: [Tally]) {
  var ways_on: List<Tally> = List.filled(@places.size, 0)
  for family in @families {
    path_count = family.sides.sum(side => side.path_count)
    for side in family.sides {
      @pass_back(side.steps, capped(path_count - side.path_count), edit ways_on, edit counts)
    }
  }

  for at, place in reverse @places {
    ways = ways_on[at]
    if ways > 0 { @pass_back(place.steps, ways, edit ways_on, edit counts) }
  }
}

// Counts the rings that take one of these steps, and then close in one of this many ways.
fn Fan.pass_back(self, steps: [Step], ways: Tally, edit ways_on: [Tally], edit counts: [Tally]) {
  for step in steps {
    ways_on[step.from] = capped(ways_on[step.from] + ways)
    if step.edge is some(edge) {
      counts[edge] = capped(counts[edge] + @places[step.from].path_count * ways)
    }
  }
}

// Calls `visit` with fans that have each relevant ring exactly once between them. No edge may be
// weightless.
//
// A relevant ring has an edge that's in a witness as heavy as itself. So those edges are the roots,
// heaviest first, and a fan only looks for rings up to that weight. Hubs go before them all, or
// else every fan near one would scan its edges.
//
// Where many of a node's edges are roots, their fans cover the same ground, and between them they
// can meet every ring by itself. One fan from the node does for them all. But it reaches further
// than a heavy edge's does, so it's given up if it takes more work than its budget allows.
internal fn visit_each(graph: Graph, witnesses: Witnesses, visit: fn(Fan)) {
  var search = Search {
    graph,
    witnesses,
    is_removed: List.filled(graph.edges.size, false),
    place_of: List.filled(graph.node_count, none),
    approaches: List.filled(graph.node_count, Approach {}),
  }

  for node in 0..graph.node_count {
    if graph.is_hub(node) {
      visit(search.fan_from_node(node, witnesses.heaviest(), Int.max_value()) else continue)
    }
  }

  var budgets = List.filled_by(graph.node_count, node => Budget(graph.degree(node)))
  for (edge, limit) in witnesses.edges_by_weight() {
    if search.is_removed[edge] { continue }
    node = graph.busier_end(edge)
    edit budget = budgets[node]
    if budget.try_again() and search.fan_from_node(node, limit, budget.work) is some(fan) {
      visit(fan)
    }

    if search.is_removed[edge] { continue }
    fan = search.fan_from_edge(edge, limit)
    budget.work += fan.work
    visit(fan)
  }
}

// The work that a node's fan may take. It grows by what its edges' fans take, and has to double
// between tries, so those that are given up never cost much more than the rest of the search.
type Budget { work: Int, last_tried: Int = 0 }

// This is enough to look at the edges of its neighbors, unless they're far busier.
fn Budget.new(degree: Size) -> Budget { Budget { work: 2 * degree * degree } }

fn Budget.try_again(edit self) -> Bool {
  if @work < 2 * @last_tried { return false }
  @last_tried = @work
  true
}

type Queued { distance: Int, node: Int }

// The last steps of the shortest paths to a node, as far as they're known.
type Approach { distance: Int = 0, steps: List<Step> = [] }

// This is kept from one root to the next, so that a fan costs only as much as it reaches.
type Search {
  graph: read Graph,
  witnesses: read Witnesses,
  // The edges whose rings are all in earlier fans.
  is_removed: List<Bool>,
  // Where each node is in the current fan.
  place_of: List<Int?>,
  approaches: List<Approach>,
  queue: Heap<Queued> = Heap(),
}

// Returns none if it takes too much work. An edge from the node to itself is left to be a root of
// its own.
fn Search.fan_from_node(edit self, node: Int, limit: Int, most_work: Int) -> Fan? {
  @enqueue(node, 0, Step { from: 0, edge: none })
  fan = @grow(node, 0, limit, most_work)
  if fan.work > most_work { return none }
  for at in 0..@graph.degree(node) {
    (neighbor, edge) = @graph.neighbor(node, at)
    if neighbor != node { @is_removed[edge] = true }
  }

  fan
}

// Distances are from the nearer end of the edge, so a heavy edge doesn't make its fan larger.
fn Search.fan_from_edge(edit self, number: Int, limit: Int) -> Fan {
  edge = @graph.edges[number]
  @is_removed[number] = true
  @enqueue(edge.a, 0, Step { from: 0, edge: none })
  @enqueue(edge.b, 0, Step { from: 0, edge: number })
  @grow(edge.a, edge.weight, limit, Int.max_value())
}

// Dijkstra's algorithm, keeping every tie. A ring weighs as much as its two paths and its root, and
// those that are heavier than the limit aren't wanted. It stops short once it's over `most_work`.
fn Search.grow(edit self, root: Int, root_weight: Int, limit: Int, most_work: Int) -> Fan {
  var fan = Fan {
    places: [Place { node: root, distance: 0, steps: [], path_count: 1, crossed: [] }],
  }

  while @queue.pop(is_nearer) is some(Queued { distance, node }) {
    if @place_of[node] is not none { continue }
    steps = replace(edit @approaches[node].steps, [])
    weight = root_weight + 2 * distance
    fan.meet(@witnesses, node, steps, weight)
    @place_of[node] = fan.places.size
    fan.places.push(Place {
      node,
      distance,
      path_count: fan.path_count(steps),
      crossed: fan.crossed_by(@witnesses, steps[0], weight),
      steps,
    })

    if weight >= limit { continue }
    fan.work += @graph.degree(node)
    if fan.work > most_work { break }
    @follow_edges(edit fan, root_weight, limit)
  }

  for queued in @queue.unordered() { @approaches[queued.node] = Approach {} }
  @queue.clear()
  for place in fan.places { @place_of[place.node] = none }
  fan
}

// Follows each edge from the fan's newest place, to go further or to meet an earlier place.
fn Search.follow_edges(edit self, edit fan: Fan, root_weight: Int, limit: Int) {
  here = fan.places.size - 1
  (node, distance) = (fan.places[here].node, fan.places[here].distance)
  spare = limit - root_weight - distance
  for at in 0..@graph.degree(node) {
    (neighbor, edge) = @graph.neighbor(node, at)
    if @is_removed[edge] or neighbor == node { continue }
    weight = @graph.edges[edge].weight
    if @place_of[neighbor] is some(there) {
      // An edge that isn't on a shortest path has the far side of its rings somewhere along it.
      other = fan.places[there].distance
      if distance - other < weight <= spare - other {
        steps = [Step { from: here, edge: none }, Step { from: there, edge }]
        fan.meet(@witnesses, node, steps, root_weight + distance + weight + other)
      }
    } else if weight <= (spare - distance) / 2 {
      @enqueue(neighbor, distance + weight, Step { from: here, edge })
    }
  }
}

fn Search.enqueue(edit self, node: Int, distance: Int, step: Step) {
  edit approach = @approaches[node]
  if approach.steps.is_empty() or distance < approach.distance {
    approach = Approach { distance, steps: [step] }
    @queue.push(Queued { distance, node }, is_nearer)
  } else if distance == approach.distance {
    approach.steps.push(step)
  }
}

fn is_nearer(a: Queued, b: Queued) -> Bool { a.distance < b.distance }

// Adds the family of the paths that end with these steps, if it has any relevant ring. Any two of
// them make a loop of this weight.
fn Fan.meet(edit self, witnesses: Witnesses, node: Int, steps: [Step], weight: Int) {
  first = @crossed_by(witnesses, steps[0], weight)
  if steps[1..].all(step => @crossed_by(witnesses, step, weight) == first) { return }

  var groups = steps.group_by(step => @crossed_by(witnesses, step, weight)), sides = List<Side>()
  for crossed, same in take groups {
    sides.push(Side { path_count: @path_count(same), steps: same, crossed })
  }

  @families.push(Family { node, sides })
}

fn Fan.crossed_by(self, witnesses: Witnesses, step: Step, weight: Int) -> List<Int> {
  witnesses.after_edge(@places[step.from].crossed, step.edge, weight)
}

fn Fan.path_count(self, steps: [Step]) -> Tally {
  capped(steps.sum(step => @places[step.from].path_count))
}
