// Times keeping some loops, beside finding the lightest basis. It takes a shape and a size, as
// main.stet does, and then the loops to keep, as in `grid 1000 outline`.

import rings { Basis }
import ./kept { Kept }
import ./shapes { Shape }

fn main() -> u8 {
  [name, size, choice] = Env.args() else return usage()
  shape = Shape.from_name(name.utf8_lossy()) else return usage()
  graph = shapes.build(shape, size.to_int() else return usage())
  loops = kept.build(Kept.from_name(choice.utf8_lossy()) else return usage(), graph)

  start = Clock.monotonic()
  _ = Basis.minimum(graph)
  usual = Clock.monotonic() - start
  basis = Basis.keeping(graph, loops)
  time = Clock.monotonic() - start - usual
  Console.print(
    "{shape.name}: {graph.edges.size} edges, {loops.size} of {basis.rings.size} rings kept"
  )
  Log.line("found in {time}, where the lightest basis takes {usual}")
  0
}

fn usage() -> u8 {
  Log.line("expected one of {Shape.all}, a size, and one of {Kept.all}")
  2
}
