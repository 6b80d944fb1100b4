import random
import ./examples { unweighted }
import ./model { Sketch }

// Two triangles that share node 2, a spur from node 4, and an edge from its tip to itself.
fn bow_tie() -> Graph {
  unweighted(6, [(0, 1), (1, 2), (2, 0), (2, 3), (3, 4), (4, 2), (4, 5), (5, 5)])
}

test "a loop's edges are put in walking order, and those that it lists twice cancel" {
  ring = ring_of(bow_tie(), each([5, 3, 4], [6, 4, 5, 6, 3], [4, 4, 3, 5, 4]))
  expect ring.nodes == [2, 3, 4] and ring.edges == [3, 4, 5] and ring.weight == 3
}

test "what isn't one ring is refused with the first reason that applies" {
  graph = bow_tie()
  expect ring_of(graph, [0, 8]) fails :no_such_edge(8)
  expect ring_of(graph, [0, 1, 2, -1, -1]) fails :no_such_edge(-1)
  expect ring_of(graph, [0, 1, 2, 3, 4, 5, 6]) fails :loose_end(4)
  expect ring_of(graph, []) fails :empty
  expect ring_of(graph, [0, 1, 2, 2, 1, 0]) fails :empty
  expect ring_of(graph, [0, 1, 2, 3, 4, 5]) fails :repeated_node(2)
  expect ring_of(graph, [0, 1, 2, 3, 4, 5, 7]) fails :repeated_node(2)
  expect ring_of(graph, [0, 1, 2, 7]) fails :several_loops
}

test "every set of edges gives its ring, or a true reason why not" (sketch: Sketch, seed: u64) {
  graph = model.graph_of(sketch[..min(sketch.size, 8)])
  loops = model.all_loops(graph)
  var rng = random.new(seed)
  for mask in 1..1 << graph.edges.size {
    var edges = model.edges_of(mask)
    edges.extend([rng.below(graph.edges.size); 2])
    rng.shuffle(edit edges)
    ends = List.filled_by(graph.node_count, node => model.ends_at(graph, mask, node))
    if model.is_ring(loops, mask) {
      ring = ring_of(graph, edges)
      model.check_ring(graph, ring)
      expect model.mask_of(ring.edges) == mask
      continue
    }

    _ = ring_of(graph, edges) catch reason {
      expect match reason {
        :loose_end(node) => ends[node] % 2 == 1
        :repeated_node(node) => loops.has(mask) and ends[node] > 2
        :several_loops => loops.has(mask) and ends.all(count => count <= 2)
        else => false
      }

      continue
    }

    panic("{edges} isn't one ring")
  }
}
