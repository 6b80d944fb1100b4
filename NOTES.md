# Notes

## Open questions
There are none.

## Rules that must always hold
1. I get as many rings as my graph has edges, minus nodes, plus connected pieces.
2. No ring is redundant: the rings before it can't compose it.
3. Combining the rings that I get for a loop gives exactly that loop's edges, and one parallel edge never stands in for another.
4. No other set of rings that composes every loop is lighter than the minimum basis.
5. Every ring is a real loop of my graph, which visits no node twice, and its nodes and weight are those of its edges.
6. Two rings are in the same system exactly when a chain of shared edges links them.
7. A graph, a tree or a loop that makes no sense is refused with the reason, and never answered with a guess.
8. One that does make sense always gets an answer, if there's the memory for it. Only two things may be refused all the same. One is a question about relevant rings: for a graph that has a weightless edge, a list that's longer than my limit, or a count that's too large for an Int. The other is a request to keep a loop that would break rule 2 or 5.
9. The relevant rings are exactly those that are in some lightest basis, and the essential rings are exactly those that are in all of them.
10. Renumbering the nodes, reordering the edges or swapping an edge's ends gives me the same relevant and essential rings, counts and weights, under their new numbers.
11. Every count is exactly what I'd get by counting in the full list of relevant rings. It's never wrapped or rounded, and one that's too large doesn't spoil the graph's other answers.
12. I get all the relevant rings or none of them, and each just once.
13. When I get a basis that keeps my loops, its first rings are exactly the loops that I gave, in my order.
14. No other rings that complete my loops to a basis weigh less in total than the added ones.
15. Combining a basis's rings is refused, with the reason, exactly when a number isn't a ring's. It never stops my program.
16. The order of my nodes, edges or kept loops doesn't turn seconds into minutes on a dense graph whose edges weigh the same and whose rings are short.

## Other rules
- A ring is written from its lowest node, leaving along the lower-numbered of its two edges there.
- An edge from a node to itself is a ring of one edge, and a system by itself. Two parallel edges make a ring of two.
- A node that has no edges counts as a connected piece.
- Only weight decides which basis is lightest. Rings that weigh nothing have as few edges as they can, unless they're loops that I keep. Among other rings of equal weight, fewer edges get no preference.
- A loop to express may cross itself, be several loops at once, or be empty. An edge that it lists twice cancels. The ring numbers that come back are in ascending order.
- A loop to keep has to be one ring, once the edges that it lists twice have canceled, and the loops before it mustn't compose it. Otherwise the whole request is refused, by the first such loop. It's never split, trimmed or skipped.
- If a loop to keep has several faults, the reason is the first of these: an edge that isn't in the graph, a loose end, no edges, a node that it visits twice, several loops at once, being composed of the loops before it.
- A route for `edges_around` may end by repeating its first node, or not.
- A spanning tree has to span every piece, and an edge that it lists twice counts once. Its rings are in the order of the edges that it leaves out.
- Systems are in the order of their first rings, and each lists its rings, edges and nodes in ascending order.
- Relevant and essential rings are listed lightest first. Rings of equal weight are compared by their edge numbers in ascending order, and the one with the lower number at the first difference goes first.
- A graph that has weightless edges is refused for all the questions about relevant rings at once, by its lowest-numbered such edge.
- A list of relevant rings is refused as over the limit even if their count is too large to give. A negative limit refuses every list, even an empty one.
- Only the full list takes longer as the relevant rings run into billions. Asking about a node or an edge takes no search.
- A search may be slow where weights differ a hundredfold or more, or where some edges weigh nothing and others don't, so long as README.md says so.
- Time and memory may grow with the number of nodes, used or not, so long as README.md tells callers to number them without gaps.
- The quick basis may cost more than the lightest, and the limit on a list counts rings and not memory.
