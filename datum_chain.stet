// Finds the most accurate chain of datum transformations between two coordinate systems, for a
// given point, and retraces a chain for the way home.

pub module

import ./area
import ./chain
import ./rules {
  all_arrive_at, connects, cost_of, has_no_gap, is_first_gap, is_first_misfiled, is_listed,
  is_listed_arriving, is_one_way, is_one_way_for, is_route, never_revisits, retraces, suits,
  summed_error, wins_hop_by_hop,
}
import ./search { Search }

must not panic

pub type Latitude = area.Latitude
pub type Longitude = area.Longitude
pub type Point = area.Point
pub type Area = area.Area
pub type Direction = area.Direction
pub type Millimetres = chain.Millimetres
pub type Transformation = chain.Transformation
pub type Published = chain.Published
pub type Hop = chain.Hop
pub type Chain = chain.Chain
pub type Rejection = chain.Rejection
pub type OneWay = chain.OneWay
pub type NoChain = chain.NoChain
pub type Misfiled = chain.Misfiled
pub type Gap = chain.Gap
pub type NoWayHome = chain.NoWayHome

// Returns the chain from `source` to `target` with the smallest summed error, then the fewest hops,
// and then the fewest one-way ones, among those whose every hop's area of use includes the point.
// If there is none, it fails with a NoChain, which says which hops were rejected and why.
//
// `leaving` lists the transformations that leave a system. None of them is run backward.
//
// The lookup is asked about each system at most once, and if it fails, so does this call, with the
// same failure. So a lookup that plans for itself has to catch that call's NoChain, or it will pass
// for this one's.
pub fn plan<E>(
  source: Str,
  target: Str,
  point: Point,
  leaving: readonly fn(Str) -> List<Transformation> fails E,
) -> Chain fails NoChain | E {
  best_chain(source, target, point, leaving, _ => [], (_, _) => {}, has_second_lookup: false)
}

// Like `plan`, but it may also run backward the transformations that `arriving` lists, which are
// those that arrive at a system. A tie that's left goes to the chain with fewer backward hops, and
// a NoChain also says whether the catalogue knows the target at all.
//
// If `arriving` lists an entry under a system where it doesn't arrive, it fails with a Misfiled.
pub fn plan_both_ways<E>(
  source: Str,
  target: Str,
  point: Point,
  leaving: readonly fn(Str) -> List<Transformation> fails E,
  arriving: readonly fn(Str) -> List<Published> fails E,
) -> Chain fails NoChain | Misfiled | E {
  claim if fails Misfiled(problem) {
    arriving(problem.system) returns listed and is_first_misfiled(problem, listed)
  }

  best_chain(source, target, point, leaving, arriving, refuse_misfiled, has_second_lookup: true)
}

// Does the work of both. If the caller has no second lookup, `arriving` lists nothing. `check`
// is given each of its answers, and is a parameter so that `plan` can't fail with a Misfiled.
fn best_chain<E>(
  source: Str,
  target: Str,
  point: Point,
  leaving: readonly fn(Str) -> List<Transformation> fails E,
  arriving: readonly fn(Str) -> List<Published> fails E,
  check: readonly fn(Str, [Published]) fails E,
  has_second_lookup: Bool,
) -> Chain fails NoChain | E {
  claim if succeeds {
    every hop in result.hops { suits(hop, point) }
  }

  claim if succeeds {
    every hop in result.hops { is_listed(hop, leaving, arriving) }
  }

  claim if succeeds { connects(result.hops, source, target) }
  claim if succeeds { never_revisits(result.hops, source) }
  claim if succeeds { result.accuracy_mm == summed_error(result.hops) }

  claim if succeeds {
    every other: List<Hop> {
      if is_route(other, source, target, point, leaving, arriving) {
        cost_of(result.hops).is_at_most(cost_of(other))
      }
    }
  }

  claim if succeeds {
    every other: List<Hop> {
      if is_route(other, source, target, point, leaving, arriving)
          and cost_of(result.hops) == cost_of(other) {
        wins_hop_by_hop(result.hops, other)
      }
    }
  }

  claim if fails NoChain(_) {
    every hops: List<Hop> { not is_route(hops, source, target, point, leaving, arriving) }
  }

  claim if fails NoChain(problem) { problem.source == source and problem.target == target }

  // Each reason that's given is true.
  claim if fails NoChain(problem) {
    every rejection in problem.rejected {
      is_listed(rejection.hop, leaving, arriving)
        and rejection.hop.transformation.area.direction_to(point) == rejection.direction
    }
  }

  // No hop is blamed that the point couldn't have got to.
  claim if fails NoChain(problem) {
    every rejection in problem.rejected {
      any hops: List<Hop> {
        is_route(hops, source, rejection.hop.from, point, leaving, arriving)
      }
    }
  }

  // Wherever the point can be moved to, no hop that turns it away goes unreported.
  claim if fails NoChain(problem) {
    every hop: Hop {
      every hops: List<Hop> {
        if is_route(hops, source, hop.from, point, leaving, arriving)
            and is_listed(hop, leaving, arriving) {
          suits(hop, point) or any rejection in problem.rejected { rejection.hop == hop }
        }
      }
    }
  }

  // A transformation is only called one-way if it is, and leads here from somewhere out of reach.
  claim if fails NoChain(problem) {
    every one_way in problem.one_way {
      is_listed_arriving(one_way.published, arriving)
        and is_one_way_for(one_way.published, point)
        and every hops: List<Hop> {
          not is_route(hops, source, one_way.published.from, point, leaving, arriving)
        }
    }
  }

  claim if fails NoChain(problem) {
    every one_way in problem.one_way {
      any hops: List<Hop> {
        is_route(hops, source, one_way.published.transformation.to, point, leaving, arriving)
      }
    }
  }

  // None of those goes unreported.
  claim if fails NoChain(problem) {
    every published: Published {
      every hops: List<Hop> {
        if is_route(hops, source, published.transformation.to, point, leaving, arriving)
            and is_listed_arriving(published, arriving)
            and is_one_way_for(published, point) {
          problem.one_way.has(OneWay { published }) or any other: List<Hop> {
            is_route(other, source, published.from, point, leaving, arriving)
          }
        }
      }
    }
  }

  // Only a second lookup can show that the target is unknown.
  claim if fails NoChain(problem) {
    problem.is_target_unknown
      == (has_second_lookup
        and leaving(target) returns []
        and arriving(target) returns []
        and (every rejection in problem.rejected { rejection.hop.transformation.to != target })
        and every one_way in problem.one_way { one_way.published.from != target })
  }

  claim before ask(system, _) { ask(system) never called }
  claim before ask_second(system, _, _) {
    ask_second(system) never called and ask(system) returned _
  }

  // A lookup's failure is never passed off as a worse chain, or as there being none.
  claim if succeeds or fails NoChain(_) { ask never failed and ask_second never failed }

  // Nor is an entry that the second lookup lists under a system where it doesn't arrive.
  claim if succeeds or fails NoChain(_) {
    every ask_second(system, _, _) returned listed { all_arrive_at(listed, system) }
  }

  var search = Search.new(source, point)
  while search.current != target {
    invariant search.is_valid() and search.source == source and search.point == point
    invariant every hop in search.seen { is_listed(hop, leaving, arriving) }
    invariant ask never failed and ask_second never failed
    invariant every ask(system, _) returned _ {
      search.has_settled(system) and system != search.current
    }

    invariant every ask_second(system, _, _) returned listed {
      search.has_settled(system) and system != search.current and all_arrive_at(listed, system)
    }

    invariant search.current == target or not search.has_settled(target)
    invariant every hop: Hop {
      if search.has_settled(hop.from)
          and hop.from != search.current
          and is_listed(hop, leaving, arriving) {
        search.seen.has(hop)
      }
    }

    invariant every one_way in search.one_way {
      search.has_settled(one_way.published.transformation.to)
        and is_listed_arriving(one_way.published, arriving)
        and is_one_way_for(one_way.published, point)
    }

    invariant every published: Published {
      if search.has_settled(published.transformation.to)
          and published.transformation.to != search.current
          and is_listed_arriving(published, arriving)
          and is_one_way_for(published, point) {
        search.one_way.has(OneWay { published })
      }
    }

    search.expand(ask(search.current, leaving))
    search.expand_backward(ask_second(search.current, arriving, check))
    if not search.advance() {
      prove every hop: Hop {
        if search.has_settled(hop.from) and is_listed(hop, leaving, arriving) {
          search.seen.has(hop)
        }
      }

      prove every hop in search.seen { is_listed(hop, leaving, arriving) }
      prove every end: Text {
        every hops: List<Hop> {
          if is_route(hops, source, end, point, leaving, arriving) { search.has_settled(end) }
        }
      } by {
        search.routes_end_settled(hops, end)
      }

      prove every end: Text {
        if search.has_settled(end) {
          any hops: List<Hop> { is_route(hops, source, end, point, leaving, arriving) }
        }
      } by {
        search.settled_is_reached(end)
        prove is_route(search.route_to(end), source, end, point, leaving, arriving)
      }

      one_way = search.one_way_from_unreached()
      var problem = NoChain { source, target, rejected: search.rejected, one_way }

      // The first lookup alone can't tell a mistyped target from one that nothing leaves.
      if has_second_lookup {
        from_target = ask(target, leaving)
        to_target = ask_second(target, arriving, check)
        problem.is_target_unknown =
          from_target.is_empty() and to_target.is_empty() and not problem.reports_hop_to_target()
      }

      fail problem
    }
  }

  prove every hops: List<Hop> {
    if is_route(hops, source, target, point, leaving, arriving) { search.has_considered(hops) }
  }

  search.chain()
}

// Returns the way home for a chain: the same transformations in the opposite order, each run the
// other way. Planning the return may give others instead.
//
// It fails with a NoWayHome if a hop doesn't start where the one before it ends, or else if any of
// them is one-way. Nothing else about the chain is checked.
pub fn retrace(outward: Chain) -> Chain fails NoWayHome {
  claim fails == (not has_no_gap(outward.hops) or any hop in outward.hops { is_one_way(hop) })
  claim if succeeds { retraces(result.hops, outward.hops) }
  claim if succeeds { result.accuracy_mm == summed_error(result.hops) }
  claim terminates

  // Whatever chain it's given, each hop home gets the point in the system that it's meant for.
  claim if succeeds { has_no_gap(result.hops) }

  // It names the first gap, and then nothing else.
  claim if fails NoWayHome(problem) {
    if problem.gap is some(gap) {
      is_first_gap(gap, outward.hops) and problem.one_way.is_empty()
    } else {
      has_no_gap(outward.hops)
    }
  }

  // Otherwise it names just the chain's one-way transformations.
  claim if fails NoWayHome(problem) and problem.gap is none {
    every published: Published {
      problem.one_way.has(OneWay { published }) == any hop in outward.hops {
        is_one_way(hop)
          and published == Published { from: hop.from, transformation: hop.transformation }
      }
    }
  }

  if outward.first_gap() is some(gap) { fail NoWayHome { one_way: [], gap } }

  var hops = List<Hop>(), accuracy_mm: i128 = 0, one_way = List<OneWay>()
  for hop in reverse outward.hops {
    if hop.reversed() is some(back) {
      accuracy_mm += back.transformation.accuracy_mm
      hops.push(back)
    } else {
      published = Published { from: hop.from, transformation: hop.transformation }
      one_way.push(OneWay { published })
    }
  }

  if not one_way.is_empty() { fail NoWayHome { one_way } }
  Chain { hops, accuracy_mm }
}

// Every call of the first lookup goes through here, since a claim can count a named function's
// calls, but not a parameter's.
fn ask<E>(system: Str, leaving: fn(Str) -> List<Transformation> fails E) -> List<Transformation>
    fails E {
  // `best_chain`'s claims wouldn't see a failure that was hidden here. The prover calls this claim
  // empty where the lookup can't fail, but proved.stet's can.
  claim succeeds == (leaving(system) succeeds)

  leaving(system)
}

// The same for the second lookup, whose answer has to be about the system that it was asked about.
fn ask_second<E>(
  system: Str,
  arriving: fn(Str) -> List<Published> fails E,
  check: fn(Str, [Published]) fails E,
) -> List<Published> fails E {
  claim succeeds == (arriving(system) returns listed and all_arrive_at(listed, system))
  claim if succeeds { arriving(system) returns listed and result == listed }

  answer = arriving(system)
  check(system, answer)
  answer
}

fn refuse_misfiled(system: Str, answer: [Published]) fails Misfiled {
  claim succeeds == all_arrive_at(answer, system)
  claim if fails Misfiled(problem) {
    problem.system == system and is_first_misfiled(problem, answer)
  }

  if answer.first_where(entry => entry.transformation.to != system) is some(published) {
    fail Misfiled { system, published }
  }
}
