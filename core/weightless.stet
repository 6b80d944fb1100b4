// The part of a graph whose edges weigh nothing.

import ./graphs { Edge, Graph }
import ./parity { is_ascending }
import ./walks { are_edges, ends_at, has_no_repeat, weight_of }

// The numbers of the edges that weigh nothing.
internal fn edges_of(graph: Graph) -> List<Int> {
  claim are_weightless(graph.edges, result) and result.size <= graph.edges.size

  var numbers = List<Int>()
  for number, edge in graph.edges {
    invariant every earlier in numbers { earlier < number }

    if edge.weight == 0 { numbers.push(number) }
  }

  numbers
}

// A graph that has the same nodes and only those edges, each with a weight of 1.
internal fn part_of(graph: Graph, numbers: [Int]) -> Graph {
  proved require are_weightless(graph.edges, numbers) and numbers.size <= graph.edges.size
  claim is_part(result.edges, graph.edges, numbers)

  edges = numbers.map(number => Edge { ..graph.edges[number], weight: 1 })
  Graph(graph.node_count, edges) catch _ { panic("part of a graph is a graph") }
}

internal spec fn are_weightless(edges: [Edge], numbers: [Int]) -> Bool {
  is_ascending(numbers)
    and every number in numbers { 0 <= number < edges.size and edges[number].weight == 0 }
}

// Whether each edge of the part joins the same nodes as the weightless edge that `numbers` names.
internal spec fn is_part(part: [Edge], edges: [Edge], numbers: [Int]) -> Bool {
  are_weightless(edges, numbers) and part.size == numbers.size and every at, edge in part {
    edge.a == edges[numbers[at]].a and edge.b == edges[numbers[at]].b
  }
}

// `renamed` is a path of the part, with its edges numbered as they are in the whole graph.
internal proof fn same_path(
  part: [Edge],
  edges: [Edge],
  numbers: [Int],
  path: [Int],
  renamed: [Int],
) {
  require is_part(part, edges, numbers), are_edges(part, path), renamed.size == path.size
  require every at, edge in path { renamed[at] == numbers[edge] }
  claim weight_of(edges, renamed) == 0
  claim every node: Int { ends_at(node, edges, renamed) == ends_at(node, part, path) }
  claim every edge, number in numbers { renamed.count_of(number) == path.count_of(edge) }

  if path.size > 0 {
    same_path(part, edges, numbers, path[..path.size - 1], renamed[..path.size - 1])
  }
}
