// Finds the rings of a lightest basis that are in every other one too.
//
// A relevant ring can take the place of any basis ring of its own weight that's needed to compose
// it. Each basis ring is needed for itself, so it's essential if no other such ring needs it.

import ./fans { Family }
import ./parity
import ./ring { Ring }
import ./witnesses { Witnesses }

// Which relevant rings of its own weight need a basis ring.
type NeededBy = none_yet | one | several

// Each list has an item for each ring of the basis.
internal type Needs {
  // The heavy witnesses that it crosses. The last is its own.
  crossed: List<List<Int>>,
  needed_by: List<NeededBy>,
}

internal fn Needs.new(rings: [Ring], witnesses: Witnesses) -> Needs {
  Needs {
    crossed: rings.map(ring => witnesses.crossed_by(ring)),
    needed_by: List.filled(rings.size, :none_yet),
  }
}

// It's enough to pair the first side with each other one, since two such pairs compose any other.
// And if a family has several rings, then any basis ring that one of them needs, another needs too.
internal fn Needs.add(edit self, family: Family) {
  is_alone = family.ring_count() == 1
  for side in family.sides[1..] {
    // As in `Basis.solve`, the last witness that's crossed belongs to a ring that's needed.
    var rest = parity.add(family.sides[0].crossed, side.crossed)
    while rest.last() is some(number) {
      is_first = is_alone and @needed_by[number] is :none_yet
      @needed_by[number] = if is_first { :one } else { :several }
      rest = parity.add(rest, @crossed[number])
    }
  }
}

// Picks from the basis's rings, once every family has been added.
internal fn Needs.essential_among(self, take rings: List<Ring>) -> List<Ring> {
  var essential = List<Ring>()
  for number, ring in take rings {
    if @needed_by[number] is :one { essential.push(ring) }
  }

  essential
}
