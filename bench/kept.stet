// Lists of loops to keep, which are hard in different ways.

import graph { UnionFind }
import random
import rings { Basis, Graph }

pub type Kept =
  // The lightest basis, last first.
  | reversed
  // Half the lightest basis, in any order.
  | half
  // What all the lightest basis combines to give. It's one ring in a grid, a ladder or a wheel.
  | outline
  // Half the lightest basis, and then the outline.
  | half_and_outline
  // The lightest basis from before the last tenth of the edges were added, in random places.
  | earlier
  // Half the quick basis, in any order.
  | half_of_quick
  // The longest ring of each of a few random spanning trees. They cross each other again and again.
  | tangled
  // Two loops, or twenty, that each wander up one side of a tube and back down the other.
  | weaving
  | much_weaving

pub fn build(kept: Kept, graph: Graph) -> List<List<Int>> {
  var rng = random.new(1)
  match kept {
    :reversed => edges_of(Basis.minimum(graph)).reversed()
    :half => half_of(Basis.minimum(graph), edit rng)
    :outline => [outline(graph)]
    :half_and_outline => half_of(Basis.minimum(graph), edit rng) + [outline(graph)]
    :earlier => {
      numbers = shuffled_edges(graph, edit rng)[graph.edges.size / 10..].sorted()
      earlier = Graph(graph.node_count, numbers.map(number => graph.edges[number]))
      Basis.minimum(earlier).rings.map(ring => ring.edges.map(edge => numbers[edge]))
    }
    :half_of_quick => half_of(Basis.quick(graph), edit rng)
    :tangled => List.filled_by(5, _ => longest_of_random_tree(graph, edit rng))
    :weaving => List.filled_by(2, _ => weave(graph, edit rng))
    :much_weaving => List.filled_by(20, _ => weave(graph, edit rng))
  }
}

fn edges_of(basis: Basis) -> List<List<Int>> { basis.rings.map(ring => ring.edges) }

fn half_of(basis: Basis, edit rng: random.Rng) -> List<List<Int>> {
  var loops = edges_of(basis)
  rng.shuffle(edit loops)
  loops.truncate(loops.size / 2)
  loops
}

fn outline(graph: Graph) -> List<Int> { rings.combine(edges_of(Basis.minimum(graph))) }

fn shuffled_edges(graph: Graph, edit rng: random.Rng) -> List<Int> {
  var numbers = List.filled_by(graph.edges.size, number => Int(number))
  rng.shuffle(edit numbers)
  numbers
}

fn longest_of_random_tree(graph: Graph, edit rng: random.Rng) -> List<Int> {
  var joined = UnionFind(), tree = List<Int>()
  for number in shuffled_edges(graph, edit rng) {
    if joined.union(graph.edges[number].a, graph.edges[number].b) { tree.push(number) }
  }

  edges_of(Basis.of_tree(graph, tree)).max_by(edges => edges.size) else panic("it has no rings")
}

fn weave(tube: Graph, edit rng: random.Rng) -> List<Int> {
  tube.edges_around(wander(tube, [0, 1], edit rng) + wander(tube, [3, 2], edit rng).reversed())
}

// Goes along a tube by two of its four rails, starting and ending on the first.
fn wander(tube: Graph, rails: [Int], edit rng: random.Rng) -> List<Int> {
  var nodes = List<Int>(), rail = rails[0]
  for square in 0..tube.node_count by 4 {
    nodes.push(square + rail)
    next = rails[if square + 4 < tube.node_count { rng.below(2) } else { 0 }]
    if next != rail { nodes.push(square + next) }
    rail = next
  }

  nodes
}
