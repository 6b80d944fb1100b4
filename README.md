# rings
A Stet package that finds a lightest set of loops from which every loop in an undirected graph can be composed. SPEC.md describes it.
