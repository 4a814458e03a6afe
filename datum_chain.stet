// Finds the most accurate chain of datum transformations between two coordinate systems, for a
// given point.

pub module

import ./area
import ./chain
import ./rules { connects, is_listed, never_revisits, suits, summed_error }
import ./search { Search }

must only panic explicitly

pub type Latitude = area.Latitude
pub type Longitude = area.Longitude
pub type Point = area.Point
pub type Area = area.Area
pub type Direction = area.Direction
pub type Millimetres = chain.Millimetres
pub type Transformation = chain.Transformation
pub type Hop = chain.Hop
pub type Chain = chain.Chain
pub type Rejection = chain.Rejection
pub type NoChain = chain.NoChain

// Returns the chain from `source` to `target` with the smallest summed error, and then the fewest
// hops, among those whose every hop's area of use includes the point. If there is none, it fails
// with a NoChain, which says which hops were rejected and why.
//
// `leaving` lists the transformations that leave a system. It's asked about each system at most
// once, and if it fails, so does this call, with the same failure.
pub fn plan<E>(
  source: Str,
  target: Str,
  point: Point,
  leaving: readonly fn(Str) -> List<Transformation> fails E,
) -> Chain fails NoChain | E {
  claim if succeeds {
    every hop in result.hops { suits(hop, point) }
  }

  claim if succeeds {
    every hop in result.hops { is_listed(hop, leaving) }
  }

  claim if succeeds { connects(result.hops, source, target) }
  claim if succeeds { never_revisits(result.hops, source) }
  claim if succeeds { result.accuracy_mm == summed_error(result.hops) }

  var search = Search.new(source, point)
  while search.current != target {
    invariant search.is_sound() and search.source == source and search.point == point
    invariant every hop in search.seen { is_listed(hop, leaving) }

    search.expand(leaving(search.current))
    if not search.advance() { fail NoChain { source, target, rejected: search.rejected } }
  }

  search.chain()
}
