# rings
A Stet package that finds a lightest set of loops from which every loop in an undirected graph can be composed (a minimum cycle basis), and expresses any loop in those terms. It can keep the loops that you already have, and add just what's missing. It also finds the relevant and essential rings, which don't depend on how the graph is numbered. It suits counting a molecule's rings, or choosing which loops of a survey to close. Loops combine by keeping the edges that appear an odd number of times.

Add it to your project with `stet add DIR local/rings`, where DIR is this folder.

```stet
import local/rings { Basis, Edge, Graph }

fn main() {
  // A square with one diagonal. An edge's number is its position in this list.
  graph = Graph(4, [
    Edge { a: 0, b: 1, weight: 3 },
    Edge { a: 1, b: 2, weight: 4 },
    Edge { a: 2, b: 3, weight: 6 },
    Edge { a: 3, b: 0, weight: 4 },
    Edge { a: 0, b: 2, weight: 5 },
  ])

  basis = Basis.minimum(graph)
  for ring in basis.rings { Console.print("{ring.nodes} weighs {ring.weight}") }

  numbers = basis.express(graph.edges_around([0, 1, 2, 3]))
  Console.print("the square is rings {numbers}, which give edges {basis.combine(numbers)}")
}
```
```text
[0, 1, 2] weighs 12
[0, 3, 2] weighs 15
the square is rings [0, 1], which give edges [0, 1, 2, 3]
```
demo/main.stet is a longer program, with a molecule and a survey. Build it with `stet build demo/main.stet -o tmp/demo`.

## Calls
| Call | What it does |
|-|-|
| `Graph(node_count, edges)` | Makes a graph, whose nodes are numbered from 0. It may have several pieces, parallel edges and edges from a node to itself. Fails with a `GraphError`. |
| `graph.ring_count()` | Edges minus nodes plus connected pieces, with no search. |
| `graph.edges_around(nodes)` | The edges of a closed route through these nodes. Fails with a `RouteError` if a step has no edge, or has several. |
| `Basis.minimum(graph)` | A lightest basis, with its lightest ring first. |
| `Basis.keeping(graph, loops)` | A basis that starts with your own loops, and adds the lightest rings that complete them. Fails with a `KeepError`. |
| `Basis.quick(graph)` | A basis from a breadth-first spanning tree, whose rings may be much longer. |
| `Basis.of_tree(graph, edges)` | The basis from your own spanning tree. Fails with a `TreeError`. |
| `basis.rings`, `basis.weight()` | The rings, each with its `weight` and its `edges` and `nodes` in walking order, and their total weight. |
| `basis.express(edges)` | The numbers of the rings that combine to give a loop, whose edges may be in any order. Fails with a `LoopError` if they don't close up. |
| `basis.combine(numbers)` | The edges that those rings combine to give. Fails with a `CombineError`, whose `:no_such_ring(number)` names the first number that isn't a ring's, even if it's listed twice. |
| `basis.systems()` | The groups of rings that are linked by shared edges. Sharing only a node doesn't link two rings. |
| `rings.combine(loops)` | Combines any lists of edges. |

A weight is a whole number that isn't negative, and is 1 if you leave it out. Scale lengths to a unit such as millimetres. The weights have to add up to an Int, and a graph can have up to 2^30 nodes and as many edges.

**Number your nodes without gaps.** Time and memory grow with `node_count`, whether the nodes are used or not, so don't use station ids as node numbers. One triangle among 50 million nodes takes gigabytes.

A graph may have several lightest bases. Cubane's is any five of its six faces. You get one of them, which is always the same for the same list of edges, though another version of this package may choose another.

## Keeping the loops that you've closed
When a survey grows, its new lightest basis may drop loops that you've already closed. `Basis.keeping` keeps them, and adds only what's left to do. Here the new lightest basis would be two triangles, but one is enough.

```stet
import local/rings { Basis, Edge, Graph }

fn main() {
  // Four stations round a field, whose loop is already closed. The weights are in metres.
  var legs: List<Edge> = [
    Edge { a: 0, b: 1, weight: 300 },
    Edge { a: 1, b: 2, weight: 400 },
    Edge { a: 2, b: 3, weight: 600 },
    Edge { a: 3, b: 0, weight: 400 },
  ]
  closed = Basis.minimum(Graph(4, legs)).rings.map(ring => ring.edges)

  // A new leg crosses the field. It goes last, so that the old legs keep their numbers.
  legs.push(Edge { a: 0, b: 2, weight: 500 })
  survey = Graph(4, legs)
  basis = Basis.keeping(survey, closed)
  for ring in basis.rings[closed.size..] {
    Console.print("still to close: {ring.nodes}, {ring.weight} m")
  }

  _ = Basis.keeping(survey, [[0, 1, 4], [2, 3]]) catch e { Console.print("{e}") }
}
```
```text
still to close: [0, 1, 2], 1200 m
loop 1 can't be kept: the edges don't close up at node 0
```

Give each loop by its edges' numbers, in any order. An edge that's listed twice cancels. Your loops are the first rings, in your order, however heavy they are. The added rings follow, lightest first. With no loops to keep, you get the rings of `Basis.minimum`. The same request always gets the same answer, and everything else works as on any basis.

**Each loop has to be one ring that the loops before it can't compose,** which is more than `express` asks. Otherwise the request is refused with a `KeepError`. Its `position` is that of the first such loop in your list, counting from 0, and its `reason` is the first `KeepReason` here that applies.

| Reason | The loop |
|-|-|
| `:no_such_edge(edge)` | has an edge that isn't in the graph. |
| `:loose_end(node)` | doesn't close up at that node. |
| `:empty` | has no edges, or only ones that cancel. |
| `:repeated_node(node)` | passes through that node more than once, as a figure of eight does. |
| `:several_loops` | is several separate loops. Give each by itself. |
| `:redundant` | is composed of the loops before it, so you can leave it out. |

## Rings that belong to the graph
To search or compare molecules, use `RelevantRings`. A ring is **relevant** if it's in some lightest basis, which is to say that strictly lighter loops can't compose it. It's **essential** if it's in every lightest basis. Renumbering the nodes, reordering the edges or swapping an edge's ends gives the same answers, under their new numbers.

```stet
import local/rings { Edge, Graph, RelevantRings }

fn main() {
  top = [(0, 1), (1, 2), (2, 3), (3, 0)]
  bottom = [(4, 5), (5, 6), (6, 7), (7, 4)]
  bonds = top[..] + bottom + [(0, 4), (1, 5), (2, 6), (3, 7)]
  cubane = RelevantRings(Graph(8, bonds.map(((a, b)) => Edge { a, b })))

  Console.print("{cubane.count()} relevant rings, and {cubane.essential.size} essential")
  for ring in cubane.list(100) { Console.print("{ring.nodes} weighs {ring.weight}") }

  Console.print("atom 0 is on {cubane.count_through_node(0)}")
  Console.print("bond 0 is on {cubane.count_through_edge(0)}")
  if cubane.lightest_through_node(0) is some(weight) {
    Console.print("the lightest ring through atom 0 weighs {weight}")
  }
}
```
```text
6 relevant rings, and 0 essential
[0, 1, 2, 3] weighs 4
[0, 1, 5, 4] weighs 4
[1, 2, 6, 5] weighs 4
[2, 3, 7, 6] weighs 4
[0, 3, 7, 4] weighs 4
[4, 5, 6, 7] weighs 4
atom 0 is on 3
bond 0 is on 2
the lightest ring through atom 0 weighs 4
```

| Call | What it does |
|-|-|
| `RelevantRings(graph)` | Searches the graph, and keeps every answer but the full list. Fails with `:weightless_edge`. |
| `relevant.count()` | How many relevant rings there are. Fails with `:too_large`. |
| `relevant.list(limit)` | All the relevant rings. If there are more than the limit, it fails at once with `:over_limit`. |
| `relevant.essential` | The essential rings. |
| `relevant.count_through_node(node)`, `relevant.count_through_edge(edge)` | How many relevant rings pass through it. Fails with `:no_such_node`, `:no_such_edge` or `:too_large`. |
| `relevant.lightest_through_node(node)`, `relevant.lightest_through_edge(edge)` | The weight of the lightest ring through it, or none if it's on no ring. Fails with `:no_such_node` or `:no_such_edge`. |

Each failure is a `RelevanceError`. Listed rings are written as a basis's are. Both lists go lightest first, and rings of equal weight are compared by their edge numbers in ascending order.

**Every edge has to weigh at least 1.** Edges that weigh nothing make too many ties for these questions to be useful, so `RelevantRings` refuses a graph that has any, and names the lowest-numbered. `Basis` still accepts it.

Counts are exact. One that's above 9,223,372,036,854,775,807 is refused as `:too_large`, and the graph's other answers still stand. A small graph can have billions of relevant rings, so give `list` a limit that you have the memory for.

## What's proved
These hold for every graph. The package doesn't check its own answers as it runs, except where this says so.

**Every basis**
- Its number of rings is the graph's edges, minus its nodes, plus its connected pieces. That's what `ring_count` returns.
- Its rings compose every loop of the graph, and none can be composed of the rings before it.
- Each ring is a real loop of the graph, which repeats no node or edge. Its `nodes` are those that its `edges` pass, starting from the lowest node, along the lower-numbered of its two edges there.
- A ring's `weight` is the total of its edges, and `basis.weight()` is the total of the rings.

**The minimum basis**
- No other loops that compose every loop weigh less in total. Its rings come lightest first.

**A basis that keeps your loops**
- Its first rings have exactly the edges of your loops, once pairs have canceled, and are in your order.
- No other way to complete your loops to a basis weighs less in total than the added rings. They come lightest first.

**Using a basis**
- The rings that `express` returns combine to give exactly the loop's edges, with parallel edges kept distinct. Their numbers are in ascending order.
- Both `combine` calls return exactly the edges that appear an odd number of times, in ascending order.
- Each ring is in one system, with exactly the rings that a chain of shared edges links it to. A system has just its rings' edges and nodes. Each list is in ascending order, and the systems are in the order of their first rings.
- `edges_around` returns the edge for each step of the route, in order.

**Relevant rings**

Which rings are relevant or essential, and all the counts, are only tested. This much is proved:
- `lightest_through_node` and `lightest_through_edge` give the weight of the lightest of all the graph's rings through it, or none exactly when there's no such ring.
- Each ring in `essential` is a real ring of the graph, written as a basis's are. For `list`, that's checked on every call, and a ring that failed the check would cause a panic.
- Both lists go lightest first, and rings of equal weight go by their edge numbers.

**Refusals**
- `Graph` fails exactly when an edge ends outside the graph, a weight is negative, the weights' total doesn't fit, or a count is out of range.
- `edges_around` fails exactly when a node isn't in the graph, or a step hasn't exactly one edge.
- `express` fails exactly when an edge isn't in the graph, or an odd number of the edges' ends meet at some node.
- When one of those three fails, its reason is true, and any edge or node that it names is at fault.
- `basis.combine` fails exactly when a number isn't a ring's, and names the first such number in your list.
- `Basis.of_tree` fails exactly when the edges aren't a spanning tree of each piece.
- `Basis.keeping` fails only if a loop can't be kept. It names the first such loop, with a true reason. For `:several_loops`, it's proved that the loop contains a smaller one, and only tested that its parts don't touch.
- `RelevantRings` fails exactly when an edge weighs nothing, and names the lowest-numbered one.
- A question about a node or an edge fails with `:no_such_node` or `:no_such_edge` exactly when it isn't in the graph.
- `list` fails exactly when `count` is above the limit or too large.

**Finishing**
- Every call in the table under Calls ends without a panic.
- `count`, and the four questions about a node or an edge, end without a panic. For `RelevantRings(graph)` and `list`, that's only tested.

### Where the proofs stop
They assume that memory doesn't run out, and say nothing about speed. They rely on what Stet's standard library and its `graph` package claim. One of those claims isn't proved itself: that a sort only asks for the keys of the list's own items.

The claims are at the top of each public function, and below `Graph`, `Basis` and `RelevantRings`. The words that they use are the `spec fn`s in core/, beside the code. The longer arguments are in core/proofs/, core/horton.stet and core/exchange.stet. To read a file without its proofs, run `stet doc FILE --code`.

## What's only tested
- That `list` gives exactly the relevant rings, once each, and `essential` exactly the essential ones. They're compared with trying every basis on generated graphs of up to 7 edges, with trying every ring on up to 34, and with known answers on up to 200,000.
- That each count is what the full list gives, and is too large only when it's above the largest Int. Counts beyond any list are compared with known answers, including on each side of that bound.
- That numbering a graph differently changes none of those answers.
- That `RelevantRings` and `list` end without a panic.
- That `Basis.of_tree` gives the rings of your tree in the order of the edges that it leaves out, and which reason and edge a `TreeError` names. Every set of edges is tried, on generated graphs of up to 7 edges.
- That the tree of `Basis.quick` is a breadth-first one, which is checked on one example.
- That the minimum basis's weightless rings have as few edges as they can, and so do those that `Basis.keeping` adds.
- That `Basis.keeping` gives the same rings as `Basis.minimum` when there are no loops to keep, and the same answer whatever order a loop's edges are in.
- Which reason a `KeepError` gives, if several are true of its loop.
- The text of each error.

The tests also check the proved rules against answers that are found in other ways, in case a claim says the wrong thing. The minimum basis is compared with trying every loop on up to 11 edges, with the textbook algorithm on weighted graphs of up to 1,770, and with known answers on up to a million. The rings that `Basis.keeping` adds are compared in the same three ways, on up to 11, about 2,400 and about 80,000 edges. test/speed.stet checks that hubs, scattered heavy edges and a graph of weightless ones don't make a call far slower, and that neither keeping loops nor asking about every node and edge is far slower than finding a basis. test/short_rings.stet, test/any_order.stet and test/random_graphs.stet give ten seconds to each of many dense graphs with short rings, the last two with the nodes and edges in three orders. slow/kept_order.stet does the same for the order of kept loops. It takes over a minute, so build and run it by hand.

## Speed
The search grows shortest-path trees out to about half the weight of the rings that are still missing. So it's fastest when rings are short and weights are of a similar size, as in molecules. These are rough times for `Basis.minimum` on one core, from bench/main.stet.

| Graph | Edges | Time | Memory |
|-|-:|-:|-:|
| A grid, 1,000 nodes a side | 2,000,000 | 2.5 s | 670 MB |
| A grid with random weights, 500 a side | 500,000 | 3 s | 190 MB |
| A grid with one edge in ten a million times heavier, 500 a side | 500,000 | 12 s | 195 MB |
| A complete graph of 300 nodes, with random weights | 45,000 | 1.5 s | 25 MB |
| 150 junctions, with a traverse of three legs between each two | 33,500 | 0.7 s | 20 MB |
| Three groups of 200 nodes, each joined to all of the others' | 120,000 | 2 s | 130 MB |
| A torus, 300 a side, which has two long rings | 180,000 | 22 s | 75 MB |
| A random graph of 3,000 nodes | 33,000 | 4 s | 250 MB |
| The same, with more edges | 36,000 | 2 s | 135 MB |
| The same, with more still | 72,000 | 3 s | 75 MB |
| A random graph of 4,000 nodes | 48,000 | 12 s | 650 MB |
| A random graph of 10,000 nodes | 20,000 | 2 s | 25 MB |
| A random graph of 20,000 nodes | 40,000 | 12 s | 90 MB |

The order of the nodes and edges makes little difference to a dense graph. Shuffling a large lattice can make it several times slower. A random graph is slowest when it has only just enough loops of some size to give its rings, or nearly enough, as with 33,000 or 48,000 edges above. The time for those grows with about the cube of their size. In such a basis a loop may need thousands of rings, and `express` can take seconds.

**The search may be slow where weights differ a hundredfold or more, or where some edges weigh nothing and others don't.** That includes a dense survey with real distances. Many heavy edges beside a large region of much lighter ones are slow, even if every ring has few edges. Unless a heavy edge has a lighter way round it, that region is searched again for each, and the time grows with the square of the graph's size or faster.

| Graph | Edges | Time | Memory |
|-|-:|-:|-:|
| A grid, 200 a side, with 2,000 edges of weight 100 between random nodes | 82,000 | 14 s | 35 MB |
| 800 scattered stations, with the distance between each two | 320,000 | 50 s | 280 MB |
| A ladder whose rungs are a million times heavier than its rails | 30,000 | 25 s | 15 MB |
| A grid whose weights are random powers of two up to 2^19, 200 a side | 80,000 | 45 s | 35 MB |
| A grid in which six edges in ten weigh nothing, 200 a side | 80,000 | 95 s | 230 MB |

`Basis.keeping` checks your loops, and then picks what's missing from a lightest basis. It usually takes up to twice as long as `Basis.minimum`, and is slow on the same graphs. A refusal takes no search, and nor does a request that leaves nothing to add. Loops that are tangled, such as random triangles of a complete graph, take longer to check, whatever their order, and a few times as long again to refuse. The time also grows with the total length of your loops, which shows when they have many more edges than the graph, as in the last two rows. These times are from bench/keeping.stet and test/short_rings.stet.

| Graph | Loops kept | `Basis.keeping` | `Basis.minimum` |
|-|-|-:|-:|
| A grid, 200 nodes a side | Its boundary | 0.1 s | 0.1 s |
| A grid, 200 nodes a side | All 39,601 squares | 0.08 s | 0.1 s |
| A grid, 1,000 nodes a side | The 800,000 rings from before a tenth of its edges were added | 5 s | 2.5 s |
| A ladder of a million squares | Its boundary | 5 s | 3 s |
| A complete graph of 200 nodes | 17,700 random triangles | 0.6 s | 0.1 s |
| A random graph of 3,000 nodes and 72,000 edges | All its lightest basis, last first | 0.4 s | 3 s |
| A random graph of 10,000 nodes | All its lightest basis, last first | 0.15 s | 2 s |
| A tube of 160,000 edges | 20 that keep crossing each other, with 1.2 million edges in all | 2 s | 0.3 s |
| A grid, 300 nodes a side | Half its quick basis, with 13 million edges in all | 4 s | 0.2 s |

`RelevantRings` finds a lightest basis and then searches again, which usually takes two or three times as long in all. So it's slow on the same graphs, and takes 50 s on that ladder. On a dense graph, whose rings tie in many different ways, its time grows as the nodes times the edges, however many rings there are. It's slowest on the hard random graphs, and takes about a minute on the one of 36,000 edges, against 6 s with 72,000. After that, a question about a node or an edge is a lookup. Each call of `list` repeats the second search, unless it's refused. These times are from bench/relevant.stet, and the memory includes the list.

| Graph | Edges | Relevant rings | `RelevantRings` | `list` | Memory |
|-|-:|-:|-:|-:|-:|
| A necklace of 20 squares | 80 | 1,048,596 | 0.2 ms | 5 s | 1.2 GB |
| A necklace of 40 squares | 160 | over 10^12 | 0.2 ms | refused | under 15 MB |
| A necklace of 100,000 squares | 400,000 | too large | 0.8 s | refused | 145 MB |
| A grid, 200 nodes a side | 80,000 | 39,601 | 0.2 s | 0.1 s | 30 MB |
| A grid, 1,000 nodes a side | 2,000,000 | 998,001 | 5 s | 2.5 s | 670 MB |
| A complete graph of 200 nodes | 20,000 | 1,313,400 | 0.8 s | 1.5 s | 270 MB |
| 200 stations that each see 200 targets | 40,000 | 396,010,000 | 2 s | refused | 40 MB |
| 300 stations that each see 300 targets | 90,000 | 2,011,522,500 | 6 s | refused | 90 MB |
| Three groups of 200 nodes | 120,000 | 8,000,000 | 8 s | refused | 130 MB |
| A torus, 300 a side | 180,000 | 90,600 | 40 s | 17 s | 80 MB |

`edges_around` looks through the edges of one node for each step, at whichever end has fewer.

A basis from a spanning tree takes time and memory in proportion to its rings' total length. On a large grid, that's far more than the minimum basis takes.
