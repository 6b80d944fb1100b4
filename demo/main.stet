// Counts the rings of a molecule, and breaks a surveyor's traverse into short loops.

import rings { Basis, Edge, Graph }

// 2-Phenylnaphthalene: two fused rings, and a third that hangs from them by one bond.
fn count_rings() {
  naphthalene = [
    (0, 1),
    (1, 2),
    (2, 3),
    (3, 4),
    (4, 5),
    (5, 6),
    (6, 7),
    (7, 8),
    (8, 9),
    (9, 0),
    (4, 9),
  ]
  phenyl = [(1, 10), (10, 11), (11, 12), (12, 13), (13, 14), (14, 15), (15, 10)]
  molecule = Graph(16, (naphthalene[..] + phenyl).map(((a, b)) => Edge { a, b }))

  basis = Basis.minimum(molecule)
  Console.print("2-phenylnaphthalene has {basis.rings.size} rings")
  for system in basis.systems() {
    Console.print("  one system has {system.rings.map(number => basis.rings[number].nodes)}")
  }
}

const stations: List<Text> = ["Church", "Mill", "Ford", "Barn", "Cairn"]

fn check_traverse() {
  // The weights are in metres. The leg from the barn to the cairn was measured by two routes.
  survey = Graph(stations.size, [
    Edge { a: 0, b: 1, weight: 410 },
    Edge { a: 1, b: 2, weight: 380 },
    Edge { a: 2, b: 3, weight: 450 },
    Edge { a: 3, b: 0, weight: 390 },
    Edge { a: 1, b: 3, weight: 520 },
    Edge { a: 3, b: 4, weight: 200 },
    Edge { a: 3, b: 4, weight: 260 },
  ])

  basis = Basis.minimum(survey)
  Console.print("The survey has {basis.rings.size} loops to close, {basis.weight()} m in all")
  Console.print("The traverse Church, Mill, Ford, Barn is made of")
  for number in basis.express(survey.edges_around([0, 1, 2, 3])) {
    ring = basis.rings[number]
    Console.print("  {ring.nodes.map(node => stations[node]).join(", ")} ({ring.weight} m)")
  }
}

fn main() {
  count_rings()
  check_traverse()
}
