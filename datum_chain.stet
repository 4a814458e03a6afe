// Finds the most accurate chain of datum transformations between two coordinate systems, for a
// given point.

pub module

import ./area
import ./chain
import ./rules {
  connects, is_listed, is_no_worse, is_route, is_tie, never_revisits, suits, summed_error, wins_tie,
}
import ./search { Search }

must not panic

pub type Latitude = area.Latitude
pub type Longitude = area.Longitude
pub type Point = area.Point
pub type Area = area.Area
pub type Direction = area.Direction
pub type Millimetres = chain.Millimetres
pub type Transformation = chain.Transformation
pub type Hop = chain.Hop
pub type Chain = chain.Chain
pub type Rejection = chain.Rejection
pub type NoChain = chain.NoChain

// Returns the chain from `source` to `target` with the smallest summed error, and then the fewest
// hops, among those whose every hop's area of use includes the point. If there is none, it fails
// with a NoChain, which says which hops were rejected and why.
//
// `leaving` lists the transformations that leave a system. It's asked about each system at most
// once, and if it fails, so does this call, with the same failure. So a lookup that calls `plan`
// itself has to catch that call's NoChain, or it will pass for this one's.
pub fn plan<E>(
  source: Str,
  target: Str,
  point: Point,
  leaving: readonly fn(Str) -> List<Transformation> fails E,
) -> Chain fails NoChain | E {
  claim if succeeds {
    every hop in result.hops { suits(hop, point) }
  }

  claim if succeeds {
    every hop in result.hops { is_listed(hop, leaving) }
  }

  claim if succeeds { connects(result.hops, source, target) }
  claim if succeeds { never_revisits(result.hops, source) }
  claim if succeeds { result.accuracy_mm == summed_error(result.hops) }

  claim if succeeds {
    every other: List<Hop> {
      if is_route(other, source, target, point, leaving) { is_no_worse(result.hops, other) }
    }
  }

  claim if succeeds {
    every other: List<Hop> {
      if is_route(other, source, target, point, leaving) and is_tie(result.hops, other) {
        wins_tie(result.hops, other)
      }
    }
  }

  claim if fails NoChain(_) {
    every hops: List<Hop> { not is_route(hops, source, target, point, leaving) }
  }

  claim if fails NoChain(problem) { problem.source == source and problem.target == target }

  // Each reason that's given is true.
  claim if fails NoChain(problem) {
    every rejection in problem.rejected {
      is_listed(rejection.hop, leaving)
        and rejection.hop.transformation.area.direction_to(point) == rejection.direction
    }
  }

  // No hop is blamed that the point couldn't have got to.
  claim if fails NoChain(problem) {
    every rejection in problem.rejected {
      any hops: List<Hop> { is_route(hops, source, rejection.hop.from, point, leaving) }
    }
  }

  // Wherever the point can be moved to, no hop that turns it away goes unreported.
  claim if fails NoChain(problem) {
    every hop: Hop {
      every hops: List<Hop> {
        if is_route(hops, source, hop.from, point, leaving) and is_listed(hop, leaving) {
          suits(hop, point) or any rejection in problem.rejected { rejection.hop == hop }
        }
      }
    }
  }

  claim before ask(system, _) { ask(system) never called }

  // A lookup's failure is never passed off as a worse chain, or as there being none.
  claim if succeeds or fails NoChain(_) { ask never failed }

  var search = Search.new(source, point)
  while search.current != target {
    invariant search.is_sound() and search.source == source and search.point == point
    invariant every hop in search.seen { is_listed(hop, leaving) }
    invariant search.is_in_order() and search.has_noted_rejections() and search.has_broken_ties()
    invariant ask never failed
    invariant every ask(system, _) returned _ {
      search.has_settled(system) and system != search.current
    }

    invariant search.current == target or not search.has_settled(target)
    invariant every hop: Hop {
      if search.has_settled(hop.from) and hop.from != search.current and is_listed(hop, leaving) {
        search.seen.has(hop)
      }
    }

    search.expand(ask(search.current, leaving))
    if not search.advance() {
      prove every end: Text {
        every hops: List<Hop> {
          if is_route(hops, source, end, point, leaving) { search.has_settled(end) }
        }
      } by {
        search.routes_end_settled(hops, end)
      }

      prove every rejection in search.rejected {
        any hops: List<Hop> { is_route(hops, source, rejection.hop.from, point, leaving) }
      } by {
        search.settled_is_reached(rejection.hop.from)
        prove is_route(
          search.route_to(rejection.hop.from),
          source,
          rejection.hop.from,
          point,
          leaving,
        )
      }

      fail NoChain { source, target, rejected: search.rejected }
    }
  }

  prove every hops: List<Hop> {
    if is_route(hops, source, target, point, leaving) { search.has_considered(hops) }
  }

  search.chain()
}

// Every call of the lookup goes through here, since a claim can count a named function's calls, but
// not a parameter's.
fn ask<E>(system: Str, leaving: fn(Str) -> List<Transformation> fails E) -> List<Transformation>
    fails E {
  // `plan`'s claims wouldn't see a failure that was hidden here. The prover calls this claim empty
  // where the lookup can't fail, but proved.stet's can.
  claim succeeds == (leaving(system) succeeds)

  leaving(system)
}
