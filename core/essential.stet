// Finds the rings of a lightest basis that are in every other one too.
//
// A relevant ring can take the place of any basis ring of its own weight that's needed to compose
// it. Each basis ring is needed for itself, so it's essential if no other such ring needs it.

import ./fans { Family }
import ./parity
import ./ring { Ring }
import ./witnesses { Witnesses }

// How many relevant rings of its own weight are known to need a basis ring, counting itself.
type NeededBy = none_yet | one | several

// Each list has an item for each ring of the basis.
internal type Needs {
  // The heavy witnesses that it crosses, apart from its own, or what `past_known` made of them.
  crossed: List<List<Int>>,
  needed_by: List<NeededBy>,
}

internal fn Needs.new(rings: [Ring], witnesses: Witnesses) -> Needs {
  var crossed = rings.map(ring => witnesses.crossed_by(ring))
  for edit numbers in crossed { _ = numbers.pop() }
  Needs { crossed, needed_by: List.filled(rings.size, :none_yet) }
}

// It's enough to pair the first side with each other one, since two such pairs compose any other.
// And if a family has several rings, then any basis ring that one of them needs, another needs too.
internal fn Needs.add(edit self, family: Family) {
  is_one_ring = family.ring_count() == 1
  for side in family.sides[1..] {
    needed = @solve(parity.add(family.sides[0].crossed, side.crossed))
    may_be_itself = is_one_ring and needed.size == 1
    for number in reverse needed {
      is_first = may_be_itself and @needed_by[number] is :none_yet
      @needed_by[number] = if is_first { :one } else { :several }
      @crossed[number] = @past_known(@crossed[number])
    }
  }
}

// Replaces each ring that's known not to be essential with the witnesses that it crosses, as
// `solve` would have to each time. That leaves it needing the same rings of the rest.
fn Needs.past_known(self, crossed: [Int]) -> List<Int> {
  parity.odd_items(crossed.flat_map(number => {
    if @needed_by[number] is :several { @crossed[number] } else { [number] }
  }))
}

// The basis rings that are needed for a loop that crosses these witnesses, last first, apart from
// some that are known not to be essential. As in `Turns.solve`, the last witness that's crossed
// gives the next ring.
fn Needs.solve(self, take crossed: List<Int>) -> List<Int> {
  var needed = List<Int>()
  while crossed.pop() is some(number) {
    if @is_spent(number) { continue }
    needed.push(number)
    crossed = parity.add(crossed, @crossed[number])
  }

  needed
}

// Whether a ring isn't essential, and nor is any that `solve` could reach from it. Skipping those
// saves going the whole length of a tube again for each ring round it.
fn Needs.is_spent(self, number: Int) -> Bool {
  @needed_by[number] is :several and @crossed[number].is_empty()
}

// Picks from the basis's rings, once every family has been added.
internal fn Needs.essential_among(self, take rings: List<Ring>) -> List<Ring> {
  claim every ring in result { (old rings).has(ring) }

  var essential = List<Ring>()
  for number, ring in take rings {
    if @needed_by[number] is :one { essential.push(ring) }
  }

  essential
}
