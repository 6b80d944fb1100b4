# Notes

## Open questions
- **What are a loop's edges if it lists one twice?** The spec doesn't say. They cancel in pairs, as they do when loops combine, so a traverse that goes out along a spur and comes back is accepted, and the spur isn't part of it.
- **What may a weight be?** The spec doesn't say. It's a whole number, so that sums and ties are exact. Zero is allowed. A negative weight is refused, since shortest paths can't find the lightest rings then.
- **Does `Basis.minimum` have to be fast when weights differ a thousandfold or more?** The spec gives no sizes or times. It's slow where many heavy edges lie beside a large light region, as README.md's Speed shows. Curing that would probably take a different search, with a new proof.

## Rules that must always hold
1. I get as many rings as my graph has edges, minus nodes, plus connected pieces.
2. No ring is redundant: the rings before it can't compose it.
3. Combining the rings that I get for a loop gives exactly that loop's edges, and one parallel edge never stands in for another.
4. No other set of rings that composes every loop is lighter than the minimum basis.
5. Every ring is a real loop of my graph, which visits no node twice, and its nodes and weight are those of its edges.
6. Two rings are in the same system exactly when a chain of shared edges links them.
7. A graph, a tree or a loop that makes no sense is refused with the reason, and never answered with a guess.
8. One that does make sense always gets an answer, if there's the memory for it.

## Other rules
- A ring is written from its lowest node, leaving along the lower-numbered of its two edges there.
- An edge from a node to itself is a ring of one edge, and a system by itself. Two parallel edges make a ring of two.
- A node that has no edges counts as a connected piece.
- Only weight decides which basis is lightest. Rings that weigh nothing have as few edges as they can. Among other rings of equal weight, fewer edges get no preference.
- A loop may cross itself, be several loops at once, or be empty. The ring numbers that come back are in ascending order.
- A route for `edges_around` may end by repeating its first node, or not.
- A spanning tree has to span every piece, and an edge that it lists twice counts once. Its rings are in the order of the edges that it leaves out.
- Systems are in the order of their first rings, and each lists its rings, edges and nodes in ascending order.
