# Reviews

## 2027-01-07, at e8a8315
No wrong answer or unexpected panic turned up. There are two bugs, both of speed.

### Bugs
The inputs use these draws: x starts at 1, and each draw sets x to x * 48271 % 2147483647 and gives x % n, where n is the number of nodes. Every edge weighs 1. The times are from `stet build`, with up to four runs at once on four cores.

**1. `Basis.keeping` takes minutes to keep short loops in a dense graph.**
- **Input:** the complete graph of 200 nodes, with an edge i-j for each i from 0 up, and for each j below i. Draw three nodes at a time, and skip them if two are the same or the earlier triangles compose theirs. Keep the first 17,700 triangles, as a survey whose stations all see each other might.
- **Right answer:** those triangles and 2,001 more, in seconds at most. The ticket says "It should take about as long as finding the lightest basis", which here takes 0.06 s. README.md allows for twice that, or for loops with many more edges than the graph, and gives 5 s for 13 million. These have 53,100. Plain elimination in Python checks and completes them in 4 s.
- **What it did:** it took **159 s** and 640 MB. The first 14,000 triangles take 3 s, and the first 10,000 take 0.25 s. With 150 nodes, 10,000 triangles take 27 s.
- **A graph's own lightest basis is slow too,** if it's kept last first, as in the ticket's case 7. Take 3,000 nodes and 72,000 edges, drawing each edge's two ends in turn. That request takes **57 s**, though there's nothing to add. The same rings in their own order take 0.15 s, and `Basis.minimum` takes 1.8 s. With 2,000 nodes and 30,000 edges, those times are 35 s, 0.05 s and 0.4 s.

**2. `Basis.minimum` takes minutes on a graph of 3,000 nodes whose rings are all short.**
- **Input:** 3,000 nodes and 36,000 edges, drawing each edge's two ends in turn.
- **Right answer:** 33,001 rings that weigh 130,258 in all, in seconds. None has over five edges, and README.md says that the search is "fastest when rings are short and weights are of a similar size". The owner has only accepted slowness where weights differ a thousandfold. A plain Python script that tries the loops of up to five edges gets the same total in 12 s.
- **What it did:** it gave that answer after **138 s**, using 675 MB. Drawing twice as many edges brings it down to 1.8 s. README.md's 52 s for a random graph of 20,000 nodes is a hint, but wouldn't warn anyone about this one.

### For the owner to decide
README.md names each of these gaps, and each could hurt a user.
- **Weightless edges can be slow.** A grid of 200 a side, in which six edges in ten weigh nothing, took 87 s. Does your allowance for weights that differ a thousandfold cover weights of 0 and 1?
- **`basis.combine` panics** on a number that isn't a ring's. Every other call refuses a bad number with the reason, and lets the program go on. Should this one?
- **`Basis.quick` can be the slow one.** On a grid of 500 a side it took 3.8 s and 2 GB, where `Basis.minimum` took 0.3 s. Should the table of calls warn of that?
- **The limit of `list` counts rings, and not memory.** A necklace of 22 squares has just 88 edges, but its 4.2 million rings took 5.5 GB. Is it enough that README.md says to choose the limit with care?

### What was tried
All of it went through a separate program that imports the package, and the answers were compared with ones worked out in Python.
- 260,000 graphs that are small enough to try every ring, with ties, parallel edges, edges from a node to itself, weightless edges, and weights that add up to the largest Int. That covered the lightest basis, kept loops and the reason for each refusal, `express`, and every answer of `RelevantRings`.
- 22,000 shuffled lattices, tubes, necklaces and random graphs of up to a few hundred edges, for the essential rings and all the counts. In 910 of them the total was too large for an Int.
- `Basis.of_tree` on 20,000 random trees, the empty graph, the largest and smallest Int as an edge's number, and README.md's three examples.
- Times on 36 shapes of about 100,000 edges, both in order and shuffled, each with ten lists of loops to keep. None took over 5 s. Then some denser graphs, a few of over a million edges, and kept strips, blocks and nested loops.
- Two lesser slowdowns, which aren't counted as bugs. Shuffling a cubic lattice of 70 a side takes `Basis.minimum` from 1.3 s to 12 s. On a shuffled ladder of 99,000 edges whose rungs weigh 500, `RelevantRings` takes 10 s, against 0.5 s for `Basis.minimum`.
