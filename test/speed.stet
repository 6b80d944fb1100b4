// Checks that a call isn't far slower on one input than on a similar one. The machine's speed
// cancels out, and the margin is wide, since these look for work that grows with the square of the
// input.

import rings { Edge, Graph }

fn time_of(work: fn()) -> Duration {
  start = Clock.monotonic()
  work()
  Clock.monotonic() - start
}

// Returns false, and says why, if the work took too long beside the usual time.
fn is_in_time(name: Str, time: Duration, usual: Duration) -> Bool {
  is_fast = time <= 1s + usual * 50
  if not is_fast { Log.line("{name} took {time}, where {usual} is usual") }
  is_fast
}

// Node 0 is a base station, and each triangle is a traverse that starts and ends there.
fn check_route_through_hub() -> Bool {
  count = 50_000
  route = List.filled_by(3 * count, at => if at % 3 == 0 { 0 } else { Int(at) })
  edges = List.filled_by(route.size, at => Edge { a: route[at], b: route[(at + 1) % route.size] })
  graph = Graph(route.size, edges)
  usual = time_of(() => {
    _ = Graph(route.size, edges) catch e { panic("{e}") }
  })

  time = time_of(() => {
    found = graph.edges_around(route) catch e { panic("{e}") }
    if found != List.filled_by(route.size, at => Int(at)) { panic("the route has the wrong edges") }
  })

  is_in_time("a route through a hub", time, usual)
}

fn main() -> u8 {
  if check_route_through_hub() { 0 } else { 1 }
}
