// Finds the most accurate chain of datum transformations between two coordinate systems, for a
// given point, and retraces a chain for the way home. rules.stet defines the words of the claims.

pub module

import ./area
import ./chain
import ./rules {
  all_arrive_at, beats_every_route, can_reach, connects, has_no_gap, is_first_gap,
  is_first_misfiled, is_listed, is_listed_arriving, is_one_way, is_one_way_for, is_route,
  never_revisits, no_arrivals, nothing_names_target, reports_one_way, reports_rejections, retraces,
  suits, summed_error,
}
import ./search { Search }

part proofs/planning

must not panic

pub type Latitude = area.Latitude
pub type Longitude = area.Longitude
pub type Point = area.Point
pub type Area = area.Area
pub type Direction = area.Direction
pub type Millimetres = chain.Millimetres
pub type Transformation = chain.Transformation
pub type Published = chain.Published
pub type Hop = chain.Hop
pub type Chain = chain.Chain
pub type Rejection = chain.Rejection
pub type OneWay = chain.OneWay
pub type NoChain = chain.NoChain
pub type Misfiled = chain.Misfiled
pub type Gap = chain.Gap
pub type NoWayHome = chain.NoWayHome

// Returns the chain from `source` to `target` with the smallest summed error, then the fewest hops,
// and then the fewest one-way ones, among those whose every hop's area of use includes the point.
// If there is none, it fails with a NoChain, which says which hops were rejected and why.
//
// `leaving` lists the transformations that leave a system. None of them is run backward.
//
// The lookup is asked about each system at most once, and if it fails, so does this call, with the
// same failure. So a lookup that plans for itself has to catch that call's NoChain, or it will pass
// for this one's.
pub fn plan<E>(
  source: Str,
  target: Str,
  point: Point,
  leaving: readonly fn(Str) -> List<Transformation> fails E,
) -> Chain fails NoChain | E {
  claim if succeeds {
    every hop in result.hops { suits(hop, point) }
  }

  claim if succeeds {
    every hop in result.hops { is_listed(hop, leaving, no_arrivals) }
  }

  claim if succeeds {
    connects(result.hops, source, target) and never_revisits(result.hops, source)
  }

  claim if succeeds { result.accuracy_mm == summed_error(result.hops) }
  claim if succeeds {
    beats_every_route(result.hops, source, target, point, leaving, no_arrivals)
  }

  claim if fails NoChain(_) { not can_reach(source, target, point, leaving, no_arrivals) }
  claim if fails NoChain(problem) { problem.source == source and problem.target == target }
  claim if fails NoChain(problem) { reports_rejections(problem, point, leaving, no_arrivals) }
  claim if fails NoChain(problem) { problem.one_way.is_empty() and not problem.is_target_unknown }

  claim before ask(system, _) { ask(system) never called }

  // The lookup's failure is never passed off as a worse chain, or as there being none.
  claim if succeeds or fails NoChain(_) { ask never failed }

  var search = Search.new(source, point)
  while search.current != target {
    invariant is_looking_for(search, source, target, point)
    invariant has_asked_first_lookup(search)
    invariant has_read(search, leaving, no_arrivals, including_current: false)

    search.expand(ask(search.current, leaving))
    if not search.advance() { break }
  }

  if search.current == target {
    proof has_considered_every_route(search, leaving, no_arrivals)
    return search.chain()
  }

  proof has_settled_all_in_reach(search, leaving, no_arrivals)
  fail search.no_chain(target)
}

// Like `plan`, but it may also run backward the transformations that `arriving` lists, which are
// those that arrive at a system. A tie that's left goes to the chain with fewer backward hops, and
// a NoChain also says whether the catalogue knows the target at all.
//
// If `arriving` lists an entry under a system where it doesn't arrive, it fails with a Misfiled.
pub fn plan_both_ways<E>(
  source: Str,
  target: Str,
  point: Point,
  leaving: readonly fn(Str) -> List<Transformation> fails E,
  arriving: readonly fn(Str) -> List<Published> fails E,
) -> Chain fails NoChain | Misfiled | E {
  claim if succeeds {
    every hop in result.hops { suits(hop, point) }
  }

  claim if succeeds {
    every hop in result.hops { is_listed(hop, leaving, arriving) }
  }

  claim if succeeds {
    connects(result.hops, source, target) and never_revisits(result.hops, source)
  }

  claim if succeeds { result.accuracy_mm == summed_error(result.hops) }
  claim if succeeds {
    beats_every_route(result.hops, source, target, point, leaving, arriving)
  }

  claim if fails NoChain(_) { not can_reach(source, target, point, leaving, arriving) }
  claim if fails NoChain(problem) { problem.source == source and problem.target == target }
  claim if fails NoChain(problem) { reports_rejections(problem, point, leaving, arriving) }
  claim if fails NoChain(problem) { reports_one_way(problem, point, leaving, arriving) }
  claim if fails NoChain(problem) {
    problem.is_target_unknown == nothing_names_target(problem, leaving, arriving)
  }

  claim if fails Misfiled(problem) {
    arriving(problem.system) returns listed and is_first_misfiled(problem, listed)
  }

  claim before ask(system, _) { ask(system) never called }
  claim before ask_second(system, _) { ask_second(system) never called and ask(system) returned _ }

  // Neither a failure nor a misfiled entry is passed off as a worse chain, or as there being none.
  claim if succeeds or fails NoChain(_) { ask never failed and ask_second never failed }
  claim if succeeds or fails NoChain(_) {
    every ask_second(system, _) returned listed { all_arrive_at(listed, system) }
  }

  var search = Search.new(source, point)
  while search.current != target {
    invariant is_looking_for(search, source, target, point)
    invariant has_asked_first_lookup(search) and has_asked_second_lookup(search)
    invariant has_read(search, leaving, arriving, including_current: false)

    search.expand(ask(search.current, leaving))
    search.expand_backward(ask_second(search.current, arriving))
    if not search.advance() { break }
  }

  if search.current == target {
    proof has_considered_every_route(search, leaving, arriving)
    return search.chain()
  }

  proof has_settled_all_in_reach(search, leaving, arriving)
  var problem = search.no_chain(target)

  // The first lookup alone can't tell a mistyped target from one that nothing leaves.
  from_target = ask(target, leaving)
  to_target = ask_second(target, arriving)
  problem.is_target_unknown =
    from_target.is_empty() and to_target.is_empty() and not problem.reports_hop_to_target()
  fail problem
}

// Returns the way home for a chain: the same transformations in the opposite order, each run the
// other way. Planning the return may give others instead.
//
// It fails with a NoWayHome if a hop doesn't start where the one before it ends, or else if any of
// them is one-way. Nothing else about the chain is checked.
pub fn retrace(outward: Chain) -> Chain fails NoWayHome {
  claim fails == (not has_no_gap(outward.hops) or any hop in outward.hops { is_one_way(hop) })
  claim if succeeds { retraces(result.hops, outward.hops) }
  claim if succeeds { result.accuracy_mm == summed_error(result.hops) }
  claim terminates

  // Whatever chain it's given, each hop home gets the point in the system that it's meant for.
  claim if succeeds { has_no_gap(result.hops) }

  // It names the first gap, and then nothing else.
  claim if fails NoWayHome(problem) {
    if problem.gap is some(gap) {
      is_first_gap(gap, outward.hops) and problem.one_way.is_empty()
    } else {
      has_no_gap(outward.hops)
    }
  }

  // Otherwise it names just the chain's one-way transformations.
  claim if fails NoWayHome(problem) and problem.gap is none {
    every published: Published {
      problem.one_way.has(OneWay { published }) == any hop in outward.hops {
        is_one_way(hop)
          and published == Published { from: hop.from, transformation: hop.transformation }
      }
    }
  }

  if outward.first_gap() is some(gap) { fail NoWayHome { one_way: [], gap } }

  var hops = List<Hop>(), accuracy_mm: i128 = 0, one_way = List<OneWay>()
  for hop in reverse outward.hops {
    if hop.reversed() is some(back) {
      accuracy_mm += back.transformation.accuracy_mm
      hops.push(back)
    } else {
      published = Published { from: hop.from, transformation: hop.transformation }
      one_way.push(OneWay { published })
    }
  }

  if not one_way.is_empty() { fail NoWayHome { one_way } }
  Chain { hops, accuracy_mm }
}

// Every call of the first lookup goes through here, since a claim can count a named function's
// calls, but not a parameter's.
fn ask<E>(system: Str, leaving: fn(Str) -> List<Transformation> fails E) -> List<Transformation>
    fails E {
  // The claims on planning wouldn't see a failure that was hidden here. The prover calls this claim
  // empty where the lookup can't fail, but proved.stet's can.
  claim succeeds == (leaving(system) succeeds)

  leaving(system)
}

// The same for the second lookup, whose answer has to be about the system that it was asked about.
fn ask_second<E>(system: Str, arriving: fn(Str) -> List<Published> fails E) -> List<Published>
    fails Misfiled | E {
  claim succeeds == (arriving(system) returns listed and all_arrive_at(listed, system))
  claim if succeeds { arriving(system) returns listed and result == listed }
  claim if fails Misfiled(problem) {
    problem.system == system
      and arriving(system) returns listed
      and is_first_misfiled(problem, listed)
  }

  answer = arriving(system)
  if answer.first_where(entry => entry.transformation.to != system) is some(published) {
    fail Misfiled { system, published }
  }

  answer
}
