# Reviews

## 2027-01-07, at e8a8315
No wrong answer or unexpected panic turned up. There are two bugs, both of speed.

### Bugs
The inputs use these draws: x starts at 1, and each draw sets x to x * 48271 % 2147483647 and gives x % n, where n is the number of nodes. Every edge weighs 1. The times are from `stet build`, with up to four runs at once on four cores.

**1. `Basis.keeping` takes minutes to keep short loops in a dense graph.**
- **Input:** the complete graph of 200 nodes, with an edge i-j for each i from 0 up, and for each j below i. Draw three nodes at a time, and skip them if two are the same or the earlier triangles compose theirs. Keep the first 17,700 triangles, as a survey whose stations all see each other might.
- **Right answer:** those triangles and 2,001 more, in seconds at most. The ticket says "It should take about as long as finding the lightest basis", which here takes 0.06 s. README.md allows for twice that, or for loops with many more edges than the graph, and gives 5 s for 13 million. These have 53,100. Plain elimination in Python checks and completes them in 4 s.
- **What it did:** it took **159 s** and 640 MB. The first 14,000 triangles take 3 s, and the first 10,000 take 0.25 s. With 150 nodes, 10,000 triangles take 27 s.
- **A graph's own lightest basis is slow too,** if it's kept last first, as in the ticket's case 7. Take 3,000 nodes and 72,000 edges, drawing each edge's two ends in turn. That request takes **57 s**, though there's nothing to add. The same rings in their own order take 0.15 s, and `Basis.minimum` takes 1.8 s. With 2,000 nodes and 30,000 edges, those times are 35 s, 0.05 s and 0.4 s.

**2. `Basis.minimum` takes minutes on a graph of 3,000 nodes whose rings are all short.**
- **Input:** 3,000 nodes and 36,000 edges, drawing each edge's two ends in turn.
- **Right answer:** 33,001 rings that weigh 130,258 in all, in seconds. None has over five edges, and README.md says that the search is "fastest when rings are short and weights are of a similar size". The owner has only accepted slowness where weights differ a thousandfold. A plain Python script that tries the loops of up to five edges gets the same total in 12 s.
- **What it did:** it gave that answer after **138 s**, using 675 MB. Drawing twice as many edges brings it down to 1.8 s. README.md's 52 s for a random graph of 20,000 nodes is a hint, but wouldn't warn anyone about this one.

### For the owner to decide
README.md names each of these gaps, and each could hurt a user.
- **Weightless edges can be slow.** A grid of 200 a side, in which six edges in ten weigh nothing, took 87 s. Does your allowance for weights that differ a thousandfold cover weights of 0 and 1?
- **`basis.combine` panics** on a number that isn't a ring's. Every other call refuses a bad number with the reason, and lets the program go on. Should this one?
- **`Basis.quick` can be the slow one.** On a grid of 500 a side it took 3.8 s and 2 GB, where `Basis.minimum` took 0.3 s. Should the table of calls warn of that?
- **The limit of `list` counts rings, and not memory.** A necklace of 22 squares has just 88 edges, but its 4.2 million rings took 5.5 GB. Is it enough that README.md says to choose the limit with care?

### What was tried
All of it went through a separate program that imports the package, and the answers were compared with ones worked out in Python.
- 260,000 graphs that are small enough to try every ring, with ties, parallel edges, edges from a node to itself, weightless edges, and weights that add up to the largest Int. That covered the lightest basis, kept loops and the reason for each refusal, `express`, and every answer of `RelevantRings`.
- 22,000 shuffled lattices, tubes, necklaces and random graphs of up to a few hundred edges, for the essential rings and all the counts. In 910 of them the total was too large for an Int.
- `Basis.of_tree` on 20,000 random trees, the empty graph, the largest and smallest Int as an edge's number, and README.md's three examples.
- Times on 36 shapes of about 100,000 edges, both in order and shuffled, each with ten lists of loops to keep. None took over 5 s. Then some denser graphs, a few of over a million edges, and kept strips, blocks and nested loops.
- Two lesser slowdowns, which aren't counted as bugs. Shuffling a cubic lattice of 70 a side takes `Basis.minimum` from 1.3 s to 12 s. On a shuffled ladder of 99,000 edges whose rungs weigh 500, `RelevantRings` takes 10 s, against 0.5 s for `Basis.minimum`.

## 2027-01-07, a second review, at 8772431
No wrong answer or panic turned up. There are two more bugs, both of speed. The code hasn't changed, so the two above are still open.

### Bugs
Every edge weighs 1 unless this says otherwise. The times are from `stet build`, with up to five runs at once on four cores.

**1. `RelevantRings` takes eight minutes on a graph of 400 nodes, and under 3 s with one edge fewer.**
- **Input:** 400 nodes, with an edge from i to 200 + j, for each i from 0 to 199, and for each j from 0 to 199. That's 200 stations that each see all of 200 targets.
- **Right answer:** 396,010,000 relevant rings and no essential ones, in seconds. NOTES.md says "Only the full list takes longer as the relevant rings run into billions", and README.md that it "never goes through the rings one by one". README.md does allow longer on a dense graph, but its example takes 0.6 s, and these are just as dense: without the last edge it takes 2.6 s, with 200 and 201 nodes a side 2.6 s, and with 300 and 301, which have two billion rings, 10 s.
- **What it did:** it gave that answer after **486 s**, with no call of `list`. `Basis.minimum` takes 0.3 s. The time grows about as the number of rings does: 70 nodes a side take 3.6 s for 5.8 million, and 100 a side take 18 s for 24.5 million.

**2. `Basis.minimum` takes minutes on a dense network whose edges are listed in their natural order, and seconds if it's shuffled.**
- **Input:** 150 junctions, with a traverse of three legs between each two. For each i from 0 to 149, and for each j below i, take the next two unused nodes p and q, counting from 150, and add the edges i-p, p-q and q-j. That's 22,500 nodes and 33,525 edges.
- **Right answer:** 11,026 rings of nine edges, which weigh 99,234 in all, in seconds. The rings are short and the weights are equal, which README.md calls the fastest case. The same graph takes 3.2 s with its nodes and edges shuffled. With each traverse as one edge of weight 3, it gives the same total in 0.2 s.
- **What it did:** it gave that answer after **187 s**. Unlike the first review's bug 2, it used little memory, 19 MB. With 60 junctions and 50 legs to a traverse, it takes 129 s for just 1,711 rings.
- **It doesn't need traverses.** Take 600 nodes in three groups of 200. For each group g from 0 to 2, each i and then each j from 0 to 199, add an edge from 200g + i to 200((g + 1) % 3) + j. Its 119,401 triangles take **119 s**, against 4.8 s shuffled, and 5.3 s for the whole complete graph of 600 nodes.

### For the owner to decide
These could hurt a user, but I didn't count them as bugs.
- **Real distances in a dense survey are slow.** Scatter 800 stations over a square, and join each two by their rounded distance. `Basis.minimum` took 151 s, though no ring has over six edges. The weights differ 800-fold at the extremes. Is that within your allowance for a thousandfold? README.md's only weighted complete graph has 300 nodes, and takes 1.5 s.
- **Weights that differ a hundredfold can be slow too.** A grid of 200 a side, plus 2,000 edges of weight 100 between random nodes, took 25 s, against 0.1 s without them. README.md does say that long rings are slower.
- **Unused node numbers cost time and memory,** which matters to a caller who uses station ids as node numbers. One triangle among 50 million nodes took 6 s and 3 GB. A grid of 1,740 edges that weigh about 10^12 took 21 s among 10 million nodes, and 3 ms among its own 900. README.md allows 2^30 nodes, which at that rate would need over 60 GB. Should it tell callers to number their nodes without gaps?

### What was tried
It all went through a separate program that added the package by `stet add`, and looked where the first review didn't.
- 21,900 shuffled graphs of up to about 100 edges, most with hubs, traverses or parallel edges, against listing their light rings in Python. That covered the whole of `list` and its order, the essential rings, the counts through each node and edge, `edges_around`, and the rings and systems of a basis that keeps half the quick one. A quarter had weightless edges, to check that those rings have as few edges as they can. A third had their weights scaled to add up to nearly the largest Int.
- Loops made of bundles of up to 92,737 parallel edges, whose counts are known, on each side of the largest Int.
- Times on about 100 large graphs: surveys with real distances, traverses, bipartite graphs, hypercubes, periodic lattices and many hubs. Some were run again with every weight multiplied, which made little difference.
- 24 large requests to keep loops, such as a survey's earlier basis, or the lightest basis under other weights. None took over 2 s.
- `systems`, and `express` on each ring and on the sum of them all, for about 65 large bases, including quick ones and ones with kept loops. Each answer of `express` was right, and none of these was slow.

README.md's "What's proved" wasn't checked again, as the issue asked.
