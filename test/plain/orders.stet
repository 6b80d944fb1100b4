// Ways to put a request in order, none of which should make it slow.

import random
import rings { Basis, Edge, Graph }

pub type Order = natural | reversed | shuffled

pub fn put_in<T: Owned>(order: Order, edit items: List<T>) {
  var rng = random.new(u64(items.size))
  match order {
    :natural => {}
    :reversed => items.reverse()
    :shuffled => rng.shuffle(edit items)
  }
}

pub fn ensure_in_time(name: Str, order: Order, start: MonotonicTime) {
  time = Clock.monotonic() - start
  Log.line("{name}, in {order.name} order, took {time}")
  if time >= 10s { panic("a request takes under ten seconds") }
}

pub fn renumbered(graph: Graph, order: Order) -> Graph {
  var new_node = List.filled_by(graph.node_count, node => Int(node))
  put_in(order, edit new_node)
  var edges = graph.edges.map(edge => Edge { a: new_node[edge.a], b: new_node[edge.b] })
  put_in(order, edit edges)
  Graph(graph.node_count, edges)
}

// The lightest basis is quick, and has the same weights, in each order.
pub fn check_minimum(name: Str, graph: Graph) {
  var answers = Set<List<Int>>()
  for order in Order.all {
    numbered = renumbered(graph, order)
    start = Clock.monotonic()
    answers.add(Basis.minimum(numbered).rings.map(ring => ring.weight))
    ensure_in_time("the lightest basis of {name}", order, start)
  }

  if answers.size > 1 { panic("the lightest basis of {name} depends on the order") }
}
