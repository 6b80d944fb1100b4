// Graphs whose relevant rings are well known.

import ./graphs { Edge, Graph }

pub fn unweighted(node_count: Int, ends: [(Int, Int)]) -> Graph {
  Graph(node_count, ends.map(((a, b)) => Edge { a, b }))
}

pub fn cubane() -> Graph {
  top = [(0, 1), (1, 2), (2, 3), (3, 0)]
  bottom = [(4, 5), (5, 6), (6, 7), (7, 4)]
  unweighted(8, top[..] + bottom + [(0, 4), (1, 5), (2, 6), (3, 7)])
}

pub fn methylnorbornane() -> Graph {
  unweighted(8, [(0, 2), (2, 3), (3, 1), (0, 4), (4, 5), (5, 1), (0, 6), (6, 1), (0, 7)])
}

// Cuts each corner off an icosahedron, which leaves a pentagon there.
pub fn buckminsterfullerene() -> Graph {
  // The neighbors of each corner, in order round it. Corners 10 and 11 are the poles.
  var around = List<List<Int>>()
  for at in 0..10 {
    around.push([10 + at % 2, (at + 2) % 10, (at + 1) % 10, (at + 9) % 10, (at + 8) % 10])
  }

  around.push([0, 2, 4, 6, 8])
  around.push([1, 3, 5, 7, 9])

  var ends = List<(Int, Int)>()
  for corner, neighbors in around {
    for at, neighbor in neighbors {
      ends.push((5 * corner + at, 5 * corner + (at + 1) % 5))
      back = around[neighbor].find(corner) else panic("neighbors list each other")
      if corner < neighbor { ends.push((5 * corner + at, 5 * neighbor + back)) }
    }
  }

  unweighted(60, ends)
}

pub fn parallel_edges() -> Graph {
  Graph(2, [
    Edge { a: 0, b: 1, weight: 2 },
    Edge { a: 0, b: 1 },
    Edge { a: 0, b: 1 },
    Edge { a: 1, b: 1, weight: 3 },
  ])
}

// Squares in a circle. The corners that they share are the multiples of 3.
pub fn necklace(square_count: Int) -> Graph {
  var ends = List<(Int, Int)>()
  for a in 0..3 * square_count by 3 {
    next = (a + 3) % (3 * square_count)
    ends.extend([(a, a + 1), (a + 1, next), (a, a + 2), (a + 2, next)])
  }

  unweighted(3 * square_count, ends)
}
