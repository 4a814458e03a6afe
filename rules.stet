// The words that the planner's claims are written in. None of this is compiled.

import ./area { Point }
import ./chain { Hop, Transformation }

// The lookup lists the hop under the system that it leaves.
pub spec fn is_listed<E>(
  hop: Hop,
  leaving: readonly fn(Str) -> List<Transformation> fails E,
) -> Bool {
  leaving(hop.from) returns listed and listed.has(hop.transformation)
}

pub spec fn suits(hop: Hop, point: Point) -> Bool { hop.transformation.area.includes(point) }

// The first hop leaves the source, each other one leaves where the one before it arrived, and the
// last one arrives at the target.
pub spec fn connects(hops: [Hop], source: Str, target: Str) -> Bool {
  if hops.size == 0 { return source == target }
  hops[0].from == source
    and hops[hops.size - 1].transformation.to == target
    and every i in 1..hops.size { hops[i].from == hops[i - 1].transformation.to }
}

pub spec fn never_revisits(hops: [Hop], source: Str) -> Bool {
  every i in 0..hops.size {
    hops[i].transformation.to != source
      and every j in 0..i { hops[j].transformation.to != hops[i].transformation.to }
  }
}

pub spec fn summed_error(hops: [Hop]) -> Int { hops.sum(hop => hop.transformation.accuracy_mm) }

// The hops could take the point from the source to the target. Such a route may revisit a system,
// so what's claimed of all routes is true of all valid chains.
pub spec fn is_route<E>(
  hops: [Hop],
  source: Str,
  target: Str,
  point: Point,
  leaving: readonly fn(Str) -> List<Transformation> fails E,
) -> Bool {
  connects(hops, source, target)
    and every hop in hops { suits(hop, point) and is_listed(hop, leaving) }
}

pub spec fn is_no_worse(hops: [Hop], other: [Hop]) -> Bool {
  summed_error(hops) < summed_error(other)
    or (summed_error(hops) == summed_error(other) and hops.size <= other.size)
}

pub spec fn is_tie(hops: [Hop], other: [Hop]) -> Bool {
  summed_error(hops) == summed_error(other) and hops.size == other.size
}

// The last place where the two differ decides. Hops that are the same throughout count as a win.
pub spec fn wins_tie(hops: [Hop], other: [Hop]) -> Bool {
  last = hops.last() else return true
  other_last = other.last() else return true
  if last != other_last { return ranks_before(last, other_last) }
  wins_tie(hops[..hops.size - 1], other[..other.size - 1])
}

// The order that NOTES.md gives for two hops into the same system.
pub spec fn ranks_before(a: Hop, b: Hop) -> Bool {
  x = a.transformation
  y = b.transformation
  if x.code != y.code { return x.code < y.code }
  if a.from != b.from { return a.from < b.from }
  if x.area.south != y.area.south { return x.area.south < y.area.south }
  if x.area.north != y.area.north { return x.area.north < y.area.north }
  if x.area.west != y.area.west { return x.area.west < y.area.west }
  if x.area.east != y.area.east { return x.area.east < y.area.east }
  unused_mm = x.backward_accuracy_mm else return false
  other_unused_mm = y.backward_accuracy_mm else return true
  unused_mm < other_unused_mm
}
