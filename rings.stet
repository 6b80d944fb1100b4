// Finds a lightest set of loops from which every loop in an undirected graph can be composed, and
// expresses any given loop in those terms.

pub module

import ./core/basis
import ./core/forest
import ./core/graphs
import ./core/keeping
import ./core/loops
import ./core/parity
import ./core/relevant
import ./core/ring
import ./core/systems

pub type Edge = graphs.Edge
pub type Graph = graphs.Graph
pub type GraphError = graphs.GraphError
pub type RouteError = graphs.RouteError
pub type Ring = ring.Ring
pub type Basis = basis.Basis
pub type RingSystem = systems.RingSystem
pub type TreeError = forest.TreeError
pub type LoopError = loops.LoopError
pub type CombineError = basis.CombineError
pub type KeepError = keeping.KeepError
pub type KeepReason = loops.KeepReason
pub type RelevantRings = relevant.RelevantRings
pub type RelevanceError = relevant.RelevanceError

// Combines loops, each given by its edges' numbers. It returns the edges that appear an odd number
// of times, in ascending order.
pub fn combine(loops: [List<Int>]) -> List<Int> {
  claim never panics
  claim terminates
  claim parity.is_ascending(result)
  claim every edge: Int {
    result.has(edge) == (loops.sum(each => each.count_of(edge)) % 2 == 1)
  }

  var edges = List<Int>()
  for at, part in loops {
    invariant every edge: Int {
      edges.count_of(edge) == loops[..at].sum(each => each.count_of(edge))
    }

    edges.extend(part)
  }

  parity.odd_items(edges)
}
