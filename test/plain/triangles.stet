// Triangles to keep, which are chosen without the package's help.

import rings { Graph }
import ../../bench/shapes { Draws }
import ./horton

// Draws three nodes of a complete graph at a time, and skips them if two are the same or the
// earlier triangles compose theirs.
pub fn drawn(graph: Graph, count: Int) -> List<List<Int>> {
  var draws = Draws {}, rows = Map<Int, List<u64>>(), triangles = List<List<Int>>()
  while triangles.size < count {
    nodes = List.filled_by(3, _ => draws.below(graph.node_count))
    if Set.of(nodes).size < 3 { continue }
    edges = graph.edges_around(nodes)
    if horton.add_loop(edit rows, graph, edges) { triangles.push(edges) }
  }

  triangles
}
