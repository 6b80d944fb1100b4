// Times the search for relevant rings. It takes a shape and a size, as main.stet does.

import rings { RelevantRings }
import ./shapes { Shape }

const most_listed = 2_000_000

fn main() -> u8 {
  [name, size] = Env.args() else return usage()
  shape = Shape.from_name(name.utf8_lossy()) else return usage()
  graph = shapes.build(shape, size.to_int() else return usage())

  start = Clock.monotonic()
  relevant = RelevantRings(graph)
  found = Clock.monotonic()
  Console.print("{shape.name}: {graph.edges.size} edges, {relevant.essential.size} essential rings")
  Log.line("found in {found - start}")

  listed = relevant.list(most_listed) catch e {
    Log.line("{e}")
    return 0
  }

  Log.line("listed {listed.size} relevant rings in {Clock.monotonic() - found}")
  0
}

fn usage() -> u8 {
  Log.line("expected a size after one of these shapes: {Shape.all}")
  2
}
