// Times the package on large graphs of several shapes. Build it, and pass it a shape and a size, as
// in `grid 1000`.

import rings { Basis }
import ./shapes { Shape }

fn main() -> u8 {
  [name, size] = Env.args() else return usage()
  shape = Shape.from_name(name.utf8_lossy()) else return usage()
  graph = shapes.build(shape, size.to_int() else return usage())

  start = Clock.monotonic()
  basis = Basis.minimum(graph)
  Console.print(
    "{shape.name}: {graph.edges.size} edges, {basis.rings.size} rings, weight {basis.weight()}"
  )
  found = Clock.monotonic()

  // The rings' sum is a loop that needs every one of them.
  all: List<Int> = List.filled_by(basis.rings.size, number => number)
  if basis.express(basis.combine(all)) != all { return 1 }
  systems = basis.systems()
  Log.line(
    "found in {found - start}, and used in {Clock.monotonic() - found}, with {systems.size} systems"
  )
  0
}

fn usage() -> u8 {
  Log.line("expected a size after one of these shapes: {Shape.all}")
  2
}
