// The words that the planner's claims are written in. None of this is compiled.

import ./area { Point }
import ./chain { Gap, Hop, Misfiled, NoChain, OneWay, Published, Transformation }

// The lookup for the hop's direction lists it under the system where it starts. It's opaque so that
// proofs about whole routes stay out of the lookups' code, which can be long.
pub spec fn is_listed<E>(
  hop: Hop,
  leaving: readonly fn(Str) -> List<Transformation> fails E,
  arriving: readonly fn(Str) -> List<Published> fails E,
) -> Bool {
  opaque
  if hop.is_backward {
    arriving(hop.from) returns listed and undoes_one_of(hop, listed)
  } else {
    leaving(hop.from) returns listed and listed.has(hop.transformation)
  }
}

// Stands for the second lookup where there is none.
pub spec fn no_arrivals(_system: Str) -> List<Published> { [] }

// One of these goes the other way, and gives the hop's accuracy as its backward one.
pub spec fn undoes_one_of(hop: Hop, listed: [Published]) -> Bool {
  travelled = hop.transformation
  forward_mm = travelled.backward_accuracy_mm else return false
  transformation = Transformation {
    code: travelled.code,
    to: hop.from,
    accuracy_mm: forward_mm,
    area: travelled.area,
    backward_accuracy_mm: travelled.accuracy_mm,
  }

  listed.has(Published { from: travelled.to, transformation })
}

pub spec fn suits(hop: Hop, point: Point) -> Bool { hop.transformation.area.includes(point) }

// The transformation suits the point, but can't be run backward.
pub spec fn is_one_way_for(published: Published, point: Point) -> Bool {
  published.transformation.backward_accuracy_mm is none
    and published.transformation.area.includes(point)
}

// The second lookup lists it under the system where it arrives.
pub spec fn is_listed_arriving<E>(
  published: Published,
  arriving: readonly fn(Str) -> List<Published> fails E,
) -> Bool {
  arriving(published.transformation.to) returns listed and listed.has(published)
}

pub spec fn all_arrive_at(listed: [Published], system: Str) -> Bool {
  every published in listed { published.transformation.to == system }
}

// The failure's entry is the first in the list that arrives somewhere other than its system.
pub spec fn is_first_misfiled(problem: Misfiled, listed: [Published]) -> Bool {
  problem.published.transformation.to != problem.system and any at in 0..listed.size {
    listed[at] == problem.published and all_arrive_at(listed[..at], problem.system)
  }
}

// The first hop leaves the source, and the last one arrives at the target, with no gap between.
pub spec fn connects(hops: [Hop], source: Str, target: Str) -> Bool {
  if hops.size == 0 { return source == target }
  hops[0].from == source and hops[hops.size - 1].transformation.to == target and has_no_gap(hops)
}

// Each hop starts where the one before it ends.
pub spec fn has_no_gap(hops: [Hop]) -> Bool {
  every i in 1..hops.size { hops[i].from == hops[i - 1].transformation.to }
}

// The hops meet up to that one, and the gap says how the next one fails to.
pub spec fn is_first_gap(gap: Gap, hops: [Hop]) -> Bool {
  1 <= gap.after_hop < hops.size
    and has_no_gap(hops[..gap.after_hop])
    and gap.from == hops[gap.after_hop - 1].transformation.to
    and gap.to == hops[gap.after_hop].from
    and gap.from != gap.to
}

pub spec fn never_revisits(hops: [Hop], source: Str) -> Bool {
  every i in 0..hops.size {
    hops[i].transformation.to != source
      and every j in 0..i { hops[j].transformation.to != hops[i].transformation.to }
  }
}

pub spec fn summed_error(hops: [Hop]) -> Int { hops.sum(hop => hop.transformation.accuracy_mm) }

pub spec fn one_way_count(hops: [Hop]) -> Int { hops.count(hop => is_one_way(hop)) }

// The hops could take the point from the source to the target. Such a route may revisit a system,
// so what's claimed of all routes is true of all valid chains.
pub spec fn is_route<E>(
  hops: [Hop],
  source: Str,
  target: Str,
  point: Point,
  leaving: readonly fn(Str) -> List<Transformation> fails E,
  arriving: readonly fn(Str) -> List<Published> fails E,
) -> Bool {
  connects(hops, source, target)
    and every hop in hops { suits(hop, point) and is_listed(hop, leaving, arriving) }
}

pub spec fn can_reach<E>(
  source: Str,
  end: Str,
  point: Point,
  leaving: readonly fn(Str) -> List<Transformation> fails E,
  arriving: readonly fn(Str) -> List<Published> fails E,
) -> Bool {
  any hops: List<Hop> { is_route(hops, source, end, point, leaving, arriving) }
}

// No route costs less than these hops, and none of the same cost ranks ahead of them.
pub spec fn beats_every_route<E>(
  hops: [Hop],
  source: Str,
  target: Str,
  point: Point,
  leaving: readonly fn(Str) -> List<Transformation> fails E,
  arriving: readonly fn(Str) -> List<Published> fails E,
) -> Bool {
  every other: List<Hop> {
    if is_route(other, source, target, point, leaving, arriving) {
      cost_of(hops).is_at_most(cost_of(other))
        and if cost_of(hops) == cost_of(other) { wins_hop_by_hop(hops, other) }
    }
  }
}

// What chains are ranked by first. It has no limits, so any list of hops has one.
pub spec data ExactCost { error_mm: Int, hops: Int, one_way_hops: Int, backward_hops: Int }

pub spec fn cost_of(hops: [Hop]) -> ExactCost {
  ExactCost {
    error_mm: summed_error(hops),
    hops: hops.size,
    one_way_hops: one_way_count(hops),
    backward_hops: hops.count(hop => hop.is_backward),
  }
}

pub spec fn ExactCost.is_at_most(self, other: ExactCost) -> Bool {
  if @error_mm != other.error_mm { return @error_mm < other.error_mm }
  if @hops != other.hops { return @hops < other.hops }
  if @one_way_hops != other.one_way_hops { return @one_way_hops < other.one_way_hops }
  @backward_hops <= other.backward_hops
}

// How chains of the same cost are ranked: the last place where they differ decides. Hops that are
// the same throughout count as a win.
pub spec fn wins_hop_by_hop(hops: [Hop], other: [Hop]) -> Bool {
  last = hops.last() else return true
  other_last = other.last() else return true
  if last != other_last { return ranks_before(last, other_last) }
  wins_hop_by_hop(hops[..hops.size - 1], other[..other.size - 1])
}

// The order that NOTES.md gives for two hops into the same system.
pub spec fn ranks_before(a: Hop, b: Hop) -> Bool {
  x = a.transformation
  y = b.transformation
  if x.code != y.code { return x.code < y.code }
  if a.from != b.from { return a.from < b.from }
  if x.area.south != y.area.south { return x.area.south < y.area.south }
  if x.area.north != y.area.north { return x.area.north < y.area.north }
  if x.area.west != y.area.west { return x.area.west < y.area.west }
  if x.area.east != y.area.east { return x.area.east < y.area.east }
  x.backward_accuracy_mm is some(unused_mm)
    and y.backward_accuracy_mm is some(other_unused_mm)
    and unused_mm < other_unused_mm
}

// `rejected` has just the listed hops that leave a system in reach and don't suit the point, each
// with its true reason.
pub spec fn reports_rejections<E>(
  problem: NoChain,
  point: Point,
  leaving: readonly fn(Str) -> List<Transformation> fails E,
  arriving: readonly fn(Str) -> List<Published> fails E,
) -> Bool {
  (every rejection in problem.rejected {
    is_listed(rejection.hop, leaving, arriving)
      and can_reach(problem.source, rejection.hop.from, point, leaving, arriving)
      and rejection.hop.transformation.area.direction_to(point) == rejection.direction
  })
    and every hop: Hop {
      if is_listed(hop, leaving, arriving)
          and can_reach(problem.source, hop.from, point, leaving, arriving) {
        suits(hop, point) or any rejection in problem.rejected { rejection.hop == hop }
      }
    }
}

// `one_way` has just the listed one-way transformations that suit the point, and go from a system
// out of reach to one in reach.
pub spec fn reports_one_way<E>(
  problem: NoChain,
  point: Point,
  leaving: readonly fn(Str) -> List<Transformation> fails E,
  arriving: readonly fn(Str) -> List<Published> fails E,
) -> Bool {
  every published: Published {
    problem.one_way.has(OneWay { published })
      == (is_listed_arriving(published, arriving)
        and is_one_way_for(published, point)
        and can_reach(problem.source, published.transformation.to, point, leaving, arriving)
        and not can_reach(problem.source, published.from, point, leaving, arriving))
  }
}

// Neither lookup lists anything for the target, and no reported hop ends there.
pub spec fn nothing_names_target<E>(
  problem: NoChain,
  leaving: readonly fn(Str) -> List<Transformation> fails E,
  arriving: readonly fn(Str) -> List<Published> fails E,
) -> Bool {
  leaving(problem.target) returns []
    and arriving(problem.target) returns []
    and (every rejection in problem.rejected { rejection.hop.transformation.to != problem.target })
    and every one_way in problem.one_way { one_way.published.from != problem.target }
}

// One hop is the other's transformation, run the other way.
pub spec fn undoes(back: Hop, hop: Hop) -> Bool {
  back.transformation.code == hop.transformation.code
    and back.transformation.area == hop.transformation.area
    and back.from == hop.transformation.to
    and back.transformation.to == hop.from
    and back.is_backward != hop.is_backward
    and hop.transformation.backward_accuracy_mm == back.transformation.accuracy_mm
    and back.transformation.backward_accuracy_mm == hop.transformation.accuracy_mm
}

// The first hop home undoes the last hop out, and so on.
pub spec fn retraces(home: [Hop], outward: [Hop]) -> Bool {
  home.size == outward.size
    and every i in 0..home.size { undoes(home[i], outward[outward.size - 1 - i]) }
}

pub spec fn is_one_way(hop: Hop) -> Bool { hop.transformation.backward_accuracy_mm is none }
