import random
import ./model

// With 60 edges, a witness becomes large at about 8, so the additions mix both kinds.
test "witnesses have the same edges as plain masks do, small or large" (seed: u64) {
  var rng = random.new(seed)
  chords = List.filled_by(40, at => 59 - at)
  var open = OpenWitnesses(60, chords), masks = chords.map(chord => 1 << chord)
  numbers = List.filled_by(chords.size, witness => Int(witness))
  for _ in 0..30 {
    source = rng.below(chords.size)
    targets = numbers.filter(_ => rng.below(4) == 0).reversed()
    added = masks[source]
    expect open.add_to_each(source, targets).sorted() == model.edges_of(added)
    for target in targets { masks[target] ^= added }

    edges = List.filled_by(rng.below(6), _ => rng.below(60))
    expect open.crossed_by(edges).sorted()
      == numbers.filter(witness => (masks[witness] & model.mask_of(edges)).count_ones() % 2 == 1)
  }

  expect open.list_by_edge()
    == List.filled_by(60, edge => numbers.filter(witness => (masks[witness] >> edge) & 1 == 1))
}

test "a witness that outgrows its list becomes large, and can still be closed" {
  all = List.filled_by(20, edge => Int(edge))
  var open = OpenWitnesses(20, all)
  for source in 1..20 { open.add_to_each(source, [source, 0]) }
  expect open.large == [0] and open.crossed_by([7]) == [0]
  expect open.add_to_each(0, [0]) == all
  expect open.list_by_edge().all(witnesses => witnesses.is_empty())
}
