// The words that the planner's claims are written in. None of this is compiled.

import ./area { Point }
import ./chain { Hop, Transformation }

// The lookup lists the hop under the system that it leaves.
pub spec fn is_listed<E>(
  hop: Hop,
  leaving: readonly fn(Str) -> List<Transformation> fails E,
) -> Bool {
  leaving(hop.from) returns listed and listed.has(hop.transformation)
}

pub spec fn suits(hop: Hop, point: Point) -> Bool { hop.transformation.area.includes(point) }

// The first hop leaves the source, each other one leaves where the one before it arrived, and the
// last one arrives at the target.
pub spec fn connects(hops: [Hop], source: Str, target: Str) -> Bool {
  if hops.size == 0 { return source == target }
  hops[0].from == source
    and hops[hops.size - 1].transformation.to == target
    and every i in 1..hops.size { hops[i].from == hops[i - 1].transformation.to }
}

pub spec fn never_revisits(hops: [Hop], source: Str) -> Bool {
  every i in 0..hops.size {
    hops[i].transformation.to != source
      and every j in 0..i { hops[j].transformation.to != hops[i].transformation.to }
  }
}

pub spec fn summed_error(hops: [Hop]) -> Int { hops.sum(hop => hop.transformation.accuracy_mm) }

// The hops could take the point from the source to the target. Such a route may revisit a system,
// so what's claimed of all routes is true of all valid chains.
pub spec fn is_route<E>(
  hops: [Hop],
  source: Str,
  target: Str,
  point: Point,
  leaving: readonly fn(Str) -> List<Transformation> fails E,
) -> Bool {
  connects(hops, source, target)
    and every hop in hops { suits(hop, point) and is_listed(hop, leaving) }
}

pub spec fn is_no_worse(hops: [Hop], other: [Hop]) -> Bool {
  summed_error(hops) < summed_error(other)
    or (summed_error(hops) == summed_error(other) and hops.size <= other.size)
}
