// Why joining each ring's edges into one set finds the systems. None of this is compiled.

part of systems

spec fn are_in_one_set(sets: UnionFind, edges: [Int]) -> Bool {
  every edge in edges { sets.smallest_in_set(edge) == sets.smallest_in_set(edges[0]) }
}

// Whether rings that have edges in the same set are always linked.
spec fn joins_only_linked(rings: [Ring], sets: UnionFind) -> Bool {
  opaque
  every a in 0..rings.size {
    every b in 0..rings.size {
      if share_set(rings, sets, a, b) { are_linked(rings, a, b) }
    }
  }
}

spec fn share_set(rings: [Ring], sets: UnionFind, a: Int, b: Int) -> Bool {
  0 <= a < rings.size and 0 <= b < rings.size and any x in rings[a].edges {
    any y in rings[b].edges { sets.smallest_in_set(x) == sets.smallest_in_set(y) }
  }
}

// Whether the map lists each position under its label, with the labels in the order that they came.
spec fn are_members(members: Map<Int, List<Int>>, labels: [Int]) -> Bool {
  (every number, label in labels { members.get(label) is some(numbers) and numbers.has(number) })
    and (every label, numbers in members {
      numbers.size > 0
        and is_ascending(numbers)
        and every number in numbers { 0 <= number < labels.size and labels[number] == label }
    })
    and every j in 0..members.size {
      every i in 0..j {
        members.entry_list()[i].value[0] < members.entry_list()[j].value[0]
      }
    }
}

proof fn name_chain(rings: [Ring], from: Int, chain: Chain, to: Int) {
  require is_chain(rings, from, chain.rings, to)
  claim are_linked(rings, from, to)
}

proof fn chains_join(rings: [Ring], from: Int, first: [Int], via: Int, second: [Int], to: Int) {
  require is_chain(rings, from, first, via), is_chain(rings, via, second, to)
  claim is_chain(rings, from, first + second, to)

  if first.size > 0 { chains_join(rings, first[0], first[1..], via, second, to) }
}

proof fn link_on(rings: [Ring], from: Int, via: Int, to: Int) {
  require are_linked(rings, from, via), are_linked(rings, via, to)
  claim are_linked(rings, from, to)

  prove every first: Chain {
    every second: Chain {
      if is_chain(rings, from, first.rings, via) and is_chain(rings, via, second.rings, to) {
        are_linked(rings, from, to)
      }
    }
  } by {
    chains_join(rings, from, first.rings, via, second.rings, to)
  }
}

proof fn link_by_one_edge(rings: [Ring], sets: UnionFind) {
  require every edge: Int { sets.smallest_in_set(edge) == edge }
  claim joins_only_linked(rings, sets)

  prove every a in 0..rings.size {
    every b in 0..rings.size {
      if share_edge(rings, a, b) { are_linked(rings, a, b) }
    }
  } by {
    name_chain(rings, a, Chain { rings: [b] }, b)
  }
}

// Joining two of a ring's edges only brings together rings that are linked through it.
proof fn link_through(rings: [Ring], before: UnionFind, after: UnionFind, number: Int, edge: Int) {
  require joins_only_linked(rings, before), 0 <= number < rings.size, rings[number].edges.has(edge)

  spec (first, second) =
    (before.smallest_in_set(rings[number].edges[0]), before.smallest_in_set(edge))

  require every other: Int {
    after.smallest_in_set(other)
      == if before.smallest_in_set(other) == max(first, second) {
        min(first, second)
      } else {
        before.smallest_in_set(other)
      }
  }

  claim joins_only_linked(rings, after)

  prove every a in 0..rings.size {
    every b in 0..rings.size {
      if share_set(rings, after, a, b) { are_linked(rings, a, b) }
    }
  } by {
    if not share_set(rings, before, a, b) { link_on(rings, a, number, b) }
  }
}

proof fn chain_stays_in_set(rings: [Ring], sets: UnionFind, from: Int, steps: [Int], to: Int) {
  require every ring in rings { ring.edges.size > 0 and are_in_one_set(sets, ring.edges) }
  require 0 <= from < rings.size, 0 <= to < rings.size, is_chain(rings, from, steps, to)
  claim sets.smallest_in_set(rings[from].edges[0]) == sets.smallest_in_set(rings[to].edges[0])

  if steps.size > 0 { chain_stays_in_set(rings, sets, steps[0], steps[1..], to) }
}

proof fn sets_are_systems(rings: [Ring], sets: UnionFind) {
  require every ring in rings { ring.edges.size > 0 and are_in_one_set(sets, ring.edges) }
  require joins_only_linked(rings, sets)
  claim every a in 0..rings.size {
    every b in 0..rings.size {
      are_linked(rings, a, b)
        == (sets.smallest_in_set(rings[a].edges[0]) == sets.smallest_in_set(rings[b].edges[0]))
    }
  }

  prove every a in 0..rings.size {
    every b in 0..rings.size {
      every chain: Chain {
        if is_chain(rings, a, chain.rings, b) {
          sets.smallest_in_set(rings[a].edges[0]) == sets.smallest_in_set(rings[b].edges[0])
        }
      }
    }
  } by {
    chain_stays_in_set(rings, sets, a, chain.rings, b)
  }
}
