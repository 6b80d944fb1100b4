# rings
A Stet package that finds a lightest set of loops from which every loop in an undirected graph can be composed (a minimum cycle basis), and expresses any loop in those terms. It suits counting a molecule's rings, or choosing which loops of a survey to close. Loops combine by keeping the edges that appear an odd number of times.

Add it to your project with `stet add DIR local/rings`, where DIR is this folder.

```stet
import local/rings { Basis, Edge, Graph }

fn main() {
  // A square with one diagonal. An edge's number is its position in this list.
  graph = Graph(4, [
    Edge { a: 0, b: 1, weight: 3 },
    Edge { a: 1, b: 2, weight: 4 },
    Edge { a: 2, b: 3, weight: 6 },
    Edge { a: 3, b: 0, weight: 4 },
    Edge { a: 0, b: 2, weight: 5 },
  ])

  basis = Basis.minimum(graph)
  for ring in basis.rings { Console.print("{ring.nodes} weighs {ring.weight}") }

  numbers = basis.express(graph.edges_around([0, 1, 2, 3]))
  Console.print("the square is rings {numbers}, which give edges {basis.combine(numbers)}")
}
```
```text
[0, 1, 2] weighs 12
[0, 3, 2] weighs 15
the square is rings [0, 1], which give edges [0, 1, 2, 3]
```
demo/main.stet is a longer program, with a molecule and a survey. Build it with `stet build demo/main.stet -o tmp/demo`.

## Calls
| Call | What it does |
|-|-|
| `Graph(node_count, edges)` | Makes a graph, whose nodes are numbered from 0. It may have several pieces, parallel edges and edges from a node to itself. Fails with a `GraphError`. |
| `graph.ring_count()` | Edges minus nodes plus connected pieces, with no search. |
| `graph.edges_around(nodes)` | The edges of a closed route through these nodes. Fails with a `RouteError` if a step has no edge, or has several. |
| `Basis.minimum(graph)` | A lightest basis, with its lightest ring first. |
| `Basis.quick(graph)` | A basis from a breadth-first spanning tree, whose rings may be much longer. |
| `Basis.of_tree(graph, edges)` | The basis from your own spanning tree. Fails with a `TreeError`. |
| `basis.rings`, `basis.weight()` | The rings, each with its `weight` and its `edges` and `nodes` in walking order, and their total weight. |
| `basis.express(edges)` | The numbers of the rings that combine to give a loop, whose edges may be in any order. Fails with a `LoopError` if they don't close up. |
| `basis.combine(numbers)` | The edges that those rings combine to give. A number that isn't a ring's panics. |
| `basis.systems()` | The groups of rings that are linked by shared edges. Sharing only a node doesn't link two rings. |
| `rings.combine(loops)` | Combines any lists of edges. |

A weight is a whole number that isn't negative, and is 1 if you leave it out. Scale lengths to a unit such as millimetres. The weights have to add up to an Int, and a graph can have up to 2^30 nodes and as many edges.

A graph may have several lightest bases. Cubane's is any five of its six faces. You get one of them, which is always the same for the same list of edges.

## What's proved
These hold for every call that returns.
- In any basis, no ring can be composed of the rings before it.
- Both `combine` calls return exactly the edges that appear an odd number of times, in ascending order.
- `express` fails exactly when an edge isn't in the graph, or an odd number of the edges' ends meet at some node.

## What's checked on every call
The package tests these itself, and would panic rather than return an answer that broke one.
- The rings that `express` returns combine to give exactly the loop's edges, with parallel edges kept distinct.
- A basis has edges minus nodes plus `piece_count` rings.

## What's only tested
- That the minimum basis is the lightest. It's compared with trying every loop, on generated graphs of up to 11 edges, with the textbook algorithm on up to 60 edges, and with known answers on up to a million.
- That each ring is a closed walk that repeats no node, that the checks above always pass, and that every call ends.
- Counting the pieces, grouping rings into systems, `edges_around`, and which graphs and trees are refused.

## Speed
The search grows shortest-path trees only as far as the rings that are still missing need. So it's fastest when rings are short, as in molecules and surveys. These are rough times for `Basis.minimum` on one core, from bench/main.stet.

| Graph | Edges | Time | Memory |
|-|-:|-:|-:|
| A grid, 1,000 nodes a side | 2,000,000 | 2 s | 540 MB |
| A grid with random weights, 500 a side | 500,000 | 2.5 s | 170 MB |
| A complete graph of 300 nodes, with random weights | 45,000 | 1.5 s | 25 MB |
| A torus, 300 a side, which has two long rings | 180,000 | 19 s | 70 MB |
| A random graph of 10,000 nodes | 20,000 | 3 s | 55 MB |
| A random graph of 20,000 nodes | 40,000 | 52 s | 390 MB |

A basis from a spanning tree takes time and memory in proportion to its rings' total length. On a large grid, that's far more than the minimum basis takes.
