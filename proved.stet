// Planning is proved for the lookups that this package passes it. These stand for all that give the
// same answer each time: they read any catalogue, needn't agree, and may fail for any system.

import json
import ./datum_chain {
  Area, Chain, Hop, Misfiled, NoChain, Point, Published, Transformation, retrace,
}
import ./rules {
  connects, cost_of, has_no_gap, is_one_way, is_route, never_revisits, one_way_count, suits,
  summed_error, undoes_one_of, wins_hop_by_hop,
}

// `arriving` is none if there's no second lookup.
pub data Catalogue {
  leaving: Map<Text, List<Transformation>>,
  unreadable: Set<Text>,
  arriving: Map<Text, List<Published>>?,
  unreadable_arrivals: Set<Text>,
}

pub data Unreadable { system: Text }

fn Catalogue.look_up(self, system: Str) -> List<Transformation> fails Unreadable {
  if @unreadable.has(system) { fail Unreadable { system } }
  @leaving.get(system) else []
}

fn Catalogue.look_up_arrivals(self, system: Str) -> List<Published> fails Unreadable {
  arriving = @arriving else return []
  if @unreadable_arrivals.has(system) { fail Unreadable { system } }
  arriving.get(system) else []
}

// Plans with the catalogue's one or two lookups. The claims begin with what would hurt a surveyor.
// Those use none of the words in rules.stet, so a slip there can't hide the harm.
pub fn plan_in(catalogue: Catalogue, source: Str, target: Str, point: Point) -> Chain
    fails NoChain | Misfiled | Unreadable {
  // No failure is made up.
  claim if fails Unreadable(problem) {
    catalogue.unreadable.has(problem.system) or catalogue.unreadable_arrivals.has(problem.system)
  }

  claim if fails Misfiled(problem) {
    catalogue.arriving is some(arriving)
      and arriving.get(problem.system) is some(listed)
      and listed.has(problem.published)
      and problem.published.transformation.to != problem.system
  }

  // A point is never left as it is when it needed moving.
  claim if succeeds { result.hops.is_empty() == (source == target) }

  // A chain never looks more accurate than one of its hops.
  claim if succeeds {
    every hop in result.hops { hop.transformation.accuracy_mm <= result.accuracy_mm }
  }

  // A point is only moved backward by an entry that allows it, and at the accuracy that it gives.
  claim if succeeds {
    every hop in result.hops {
      if hop.is_backward {
        catalogue.arriving is some(arriving)
          and arriving.get(hop.from) is some(listed)
          and any entry in listed {
            entry.transformation.code == hop.transformation.code
              and entry.from == hop.transformation.to
              and entry.transformation.to == hop.from
              and entry.transformation.backward_accuracy_mm == hop.transformation.accuracy_mm
          }
      }
    }
  }

  // With one lookup, a failure reports only forward hops, and never calls the target unknown.
  claim if fails NoChain(problem) {
    if catalogue.arriving is none {
      problem.one_way.is_empty()
        and not problem.is_target_unknown
        and every rejection in problem.rejected { not rejection.hop.is_backward }
    }
  }

  // With two, it says if the catalogue has never heard of the target.
  claim if fails NoChain(problem) {
    if catalogue.arriving is some(arriving)
        and not arriving.has(target)
        and not catalogue.leaving.has(target)
        and problem.rejected.is_empty()
        and problem.one_way.is_empty() {
      problem.is_target_unknown
    }
  }

  claim never panics

  // These restate the planning functions' claims, for a catalogue in place of its lookups.
  claim if succeeds { result.accuracy_mm == summed_error(result.hops) }
  claim if succeeds { catalogue.has_route(result.hops, source, target, point) }
  claim every other: List<Hop> {
    if catalogue.has_route(other, source, target, point) {
      not (fails NoChain(_))
        and if succeeds {
          cost_of(result.hops).is_at_most(cost_of(other))
            and if cost_of(result.hops) == cost_of(other) { wins_hop_by_hop(result.hops, other) }
        }
    }
  } by {
    prove is_route(
      other,
      source,
      target,
      point,
      system => catalogue.look_up(system),
      system => catalogue.look_up_arrivals(system),
    )
  }

  if catalogue.arriving is none {
    return datum_chain.plan(source, target, point, system => catalogue.look_up(system))
  }

  datum_chain.plan_both_ways(
    source,
    target,
    point,
    system => catalogue.look_up(system),
    system => catalogue.look_up_arrivals(system),
  )
}

// The lookup for its direction gives this hop when it's asked.
pub spec fn Catalogue.offers(self, hop: Hop) -> Bool {
  if hop.is_backward {
    return not @unreadable_arrivals.has(hop.from)
      and @arriving is some(arriving)
      and arriving.get(hop.from) is some(published)
      and undoes_one_of(hop, published)
  }

  not @unreadable.has(hop.from)
    and @leaving.get(hop.from) is some(listed)
    and listed.has(hop.transformation)
}

pub spec fn Catalogue.has_route(self, hops: [Hop], source: Str, target: Str, point: Point) -> Bool {
  connects(hops, source, target) and every hop in hops { suits(hop, point) and @offers(hop) }
}

// Sorting a catalogue, or repeating an entry, never changes a surveyor's chain or loses it.
pub proof fn order_has_no_say(a: Catalogue, b: Catalogue, source: Str, target: Str, point: Point) {
  require every hop: Hop { a.offers(hop) == b.offers(hop) }
  claim if plan_in(a, source, target, point) succeeds {
    not (plan_in(b, source, target, point) fails NoChain(_))
  }

  claim if plan_in(a, source, target, point) returns chain {
    if plan_in(b, source, target, point) returns other { chain == other }
  }

  if plan_in(a, source, target, point) returns chain {
    if plan_in(b, source, target, point) returns other { only_one_wins(chain.hops, other.hops) }
  }
}

proof fn only_one_wins(a: [Hop], b: [Hop]) {
  require a.size == b.size, wins_hop_by_hop(a, b), wins_hop_by_hop(b, a)
  claim a == b

  if a.size > 0 { only_one_wins(a[..a.size - 1], b[..b.size - 1]) }
}

// The way home can always be retraced, and that gives the first chain again.
pub proof fn round_trip_is_exact(outward: Chain) {
  require outward.accuracy_mm == summed_error(outward.hops)
  claim if retrace(outward) returns home { retrace(home) returns again and again == outward }
}

// If any chain that ties with the planned one on error and hops can be retraced, so can that one.
pub proof fn tie_never_costs_the_way_home(
  catalogue: Catalogue,
  source: Str,
  target: Str,
  point: Point,
  other: Chain,
) {
  require catalogue.has_route(other.hops, source, target, point)
  claim if plan_in(catalogue, source, target, point) returns chain
      and summed_error(other.hops) == chain.accuracy_mm
      and other.hops.size == chain.hops.size
      and retrace(other) succeeds {
    retrace(chain) succeeds
  }

  if plan_in(catalogue, source, target, point) returns chain
      and summed_error(other.hops) == chain.accuracy_mm
      and other.hops.size == chain.hops.size
      and retrace(other) succeeds {
    prove one_way_count(other.hops) == 0
    prove one_way_count(chain.hops) == 0
    prove every hop in chain.hops { not is_one_way(hop) }
  }
}

// What holds of a planned chain holds of its way home, apart from being the best.
pub proof fn way_home_is_valid(outward: Chain, source: Str, target: Str, point: Point) {
  require connects(outward.hops, source, target), never_revisits(outward.hops, source)
  require every hop in outward.hops { suits(hop, point) }
  claim if retrace(outward) returns home { connects(home.hops, target, source) }
  claim if retrace(outward) returns home { never_revisits(home.hops, target) }
  claim if retrace(outward) returns home {
    every hop in home.hops { suits(hop, point) }
  }
}

// A point only goes home by the catalogue's entries, and only backward by one that allows it, at
// the accuracy that it gives. This uses none of the words in rules.stet.
pub proof fn way_home_is_allowed(catalogue: Catalogue, source: Str, target: Str, point: Point) {
  claim if plan_in(catalogue, source, target, point) returns outward
      and retrace(outward) returns home {
    every hop in home.hops {
      if hop.is_backward {
        catalogue.leaving.get(hop.transformation.to) is some(listed) and any entry in listed {
          entry.code == hop.transformation.code
            and entry.to == hop.from
            and entry.area == hop.transformation.area
            and entry.backward_accuracy_mm == hop.transformation.accuracy_mm
        }
      } else {
        catalogue.arriving is some(arriving)
          and arriving.get(hop.transformation.to) is some(listed)
          and listed.has(Published { from: hop.from, transformation: hop.transformation })
      }
    }
  }
}

// A chain that's saved as JSON reads back exactly, and so does each of the other values.
pub proof fn saved_values_read_back(
  chain: Chain,
  hop: Hop,
  transformation: Transformation,
  area: Area,
  point: Point,
) {
  claim json.try_decode<Chain>(json.encode(chain)) == chain
  claim json.try_decode<Hop>(json.encode(hop)) == hop
  claim json.try_decode<Transformation>(json.encode(transformation)) == transformation
  claim json.try_decode<Area>(json.encode(area)) == area
  claim json.try_decode<Point>(json.encode(point)) == point
}
