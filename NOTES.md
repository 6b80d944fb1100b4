# Notes

## Open questions
- **What are a loop's edges if it lists one twice?** The spec doesn't say. They cancel in pairs, as they do when loops combine, so a traverse that goes out along a spur and comes back is accepted, and the spur isn't part of it.
- **What may a weight be?** The spec doesn't say. It's a whole number, so that sums and ties are exact. Zero is allowed. A negative weight is refused, since shortest paths can't find the lightest rings then.

## Rules that must always hold
1. I get as many rings as my graph has edges, minus nodes, plus connected pieces.
2. No ring is redundant: the rings before it can't compose it.
3. Combining the rings that I get for a loop gives exactly that loop's edges, and one parallel edge never stands in for another.
4. No other set of rings that composes every loop is lighter than the minimum basis.
5. Every ring is a real loop of my graph, which visits no node twice.
6. Two rings are in the same system exactly when a chain of shared edges links them.
7. A graph, a tree or a loop that makes no sense is refused with the reason, and never answered with a guess.
