// Dijkstra's algorithm over a catalogue that's read as the search goes. Systems are settled in the
// order of their best chains from the source, so a settled system's chain never changes.

import ./area { Point }
import ./chain { Chain, Hop, NoChain, OneWay, Published, Rejection, Transformation }
import ./rules {
  ExactCost, all_arrive_at, connects, cost_of, is_one_way_for, never_revisits, ranks_before, suits,
  summed_error, undoes_one_of, wins_hop_by_hop,
}

part proofs/search

must only panic explicitly

// What chains are ranked by, in this order.
type Cost { error_mm: i128, hops: Size, one_way_hops: Size, backward_hops: Size }
  claim 0 <= @error_mm <= @hops * Int.max_value()
  claim @one_way_hops <= @hops and @backward_hops <= @hops

// The end of a chain from the source. The rest of it is the best chain to `hop.from`.
type Arrival { hop: Hop, cost: Cost }

pub type Search {
  pub readonly source: Text,
  pub readonly point: Point,
  // The system that was settled last, and the cost of its chain.
  pub readonly current: Text,
  current_cost: Cost = Cost { error_mm: 0, hops: 0, one_way_hops: 0, backward_hops: 0 },
  // How each settled system is best reached, apart from the source.
  settled: Map<Text, Arrival> = Map(),
  frontier: Heap<Arrival> = Heap(),
  pub readonly rejected: List<Rejection> = [],
  // The one-way transformations that suit the point, and arrive at a settled system.
  pub readonly one_way: List<OneWay> = [],
  // Every hop that has been considered.
  pub readonly seen: ProofOnly<List<Hop>> = proof_only([]),
}

pub fn Search.new(source: Str, point: Point) -> Search {
  claim result.is_valid()

  Search { source, point, current: source }
}

// Takes in the transformations that leave the current system.
pub fn Search.expand(edit self, take transformations: List<Transformation>) {
  proved require @is_valid()
  claim @is_valid()
  claim never panics
  claim terminates
  claim every hop in old @seen { @seen.has(hop) }
  claim every transformation in old transformations {
    @seen.has(Hop { from: @current, transformation })
  }

  claim every hop in @seen {
    (old @seen).has(hop)
      or (hop.from == @current
        and not hop.is_backward
        and (old transformations).has(hop.transformation))
  }

  for transformation in take transformations { @consider(Hop { from: @current, transformation }) }
}

// Takes in the transformations that arrive at the current system, to run them backward.
pub fn Search.expand_backward(edit self, listed: [Published]) {
  proved require @is_valid() and all_arrive_at(listed, @current)
  claim @is_valid()
  claim never panics
  claim terminates
  claim every hop: Hop {
    @seen.has(hop)
      == ((old @seen).has(hop)
        or (hop.from == @current and hop.is_backward and undoes_one_of(hop, listed)))
  }

  claim every one_way: OneWay {
    @one_way.has(one_way)
      == ((old @one_way).has(one_way)
        or (is_one_way_for(one_way.published, @point) and listed.has(one_way.published)))
  }

  for published in listed {
    if published.reversed() is some(hop) {
      @consider(hop)
    } else if published.transformation.area.direction_to(@point) is none {
      @one_way.push(OneWay { published })
    }
  }
}

// Rejects a hop from the current system, or adds it to the frontier.
fn Search.consider(edit self, take hop: Hop) {
  proved require @is_valid() and hop.from == @current
  claim @is_valid()
  claim @seen == old @seen + [old hop]

  @seen = proof_only(@seen + [hop])
  if hop.transformation.area.direction_to(@point) is some(direction) {
    @rejected.push(Rejection { hop, direction })
  } else if not @is_settled(hop.transformation.to) {
    cost = @current_cost.after(hop)
    @frontier.push(Arrival { hop, cost }, comes_before)
  }
}

// Settles the unsettled system with the best chain, and makes it the current one. Returns false if
// no other system can be reached.
pub fn Search.advance(edit self) -> Bool {
  proved require @is_valid()
  claim @is_valid()
  claim terminates
  claim result or @is_exhausted()
  claim every system: Text {
    @has_settled(system) == ((old self).has_settled(system) or system == @current)
  }

  claim if result { not (old self).has_settled(@current) } else { @current == old @current }

  while @frontier.pop(comes_before) is some(arrival) {
    invariant @is_valid()
    invariant identical(@settled, old @settled) and @current == old @current

    if @is_settled(arrival.hop.transformation.to) { continue }
    @current = arrival.hop.transformation.to
    @current_cost = arrival.cost
    @settled[@current] = arrival
    return true
  }

  false
}

// Returns the best chain from the source to the current system.
pub fn Search.chain(self) -> Chain {
  proved require @is_valid()
  claim terminates
  claim every hop in result.hops { @seen.has(hop) and suits(hop, @point) }
  claim connects(result.hops, @source, @current)
  claim never_revisits(result.hops, @source)
  claim result.accuracy_mm == summed_error(result.hops)
  claim every other: List<Hop> {
    if connects(other, @source, @current) and @has_considered(other) {
      cost_of(result.hops).is_at_most(cost_of(other))
    }
  } by {
    @no_route_is_cheaper(other, @current)
  }

  claim every other: List<Hop> {
    if connects(other, @source, @current)
        and @has_considered(other)
        and cost_of(result.hops) == cost_of(other) {
      wins_hop_by_hop(result.hops, other)
    }
  } by {
    @chosen_hops_win(result.hops, other, @current)
  }

  var hops = List<Hop>(), system = @current[..]
  while @settled.get(system) is some(arrival) {
    decreases @cost_to(system).hops
    invariant @is_settled(system)
    invariant every hop in hops { @seen.has(hop) and suits(hop, @point) and @has_chosen(hop) }
    invariant system == if hops.size == 0 { @current } else { hops[hops.size - 1].from }
    invariant hops.size == 0 or hops[0].transformation.to == @current
    invariant every i in 1..hops.size { hops[i].transformation.to == hops[i - 1].from }
    invariant combined(@cost_to(system), cost_of(hops)) == @current_cost.exact()
    invariant every i in 0..hops.size {
      hops[i].transformation.to != @source
        and @cost_to(hops[i].transformation.to).hops == @current_cost.hops - i
    }

    hops.push(arrival.hop)
    system = arrival.hop.from
  }

  Chain { hops: hops.reversed(), accuracy_mm: @current_cost.error_mm }
}

// Returns the failure for a target that an exhausted search hasn't reached. It leaves out a one-way
// transformation from a system that was reached some other way.
pub fn Search.no_chain(take self, target: Str) -> NoChain {
  claim (old self).is_reported_by(result)
    and result.target == target
    and not result.is_target_unknown

  one_way = @one_way.filter(one_way => not @is_settled(one_way.published.from))
  NoChain { source: @source, target, rejected: @rejected, one_way }
}

fn Search.is_settled(self, system: Str) -> Bool { system == @source or @settled.has(system) }

fn Cost.after(self, hop: Hop) -> Cost {
  hops = Size.of(@hops + 1) else panic("a chain has fewer hops than memory can hold")
  one_way_hops = @one_way_hops + if hop.transformation.backward_accuracy_mm is none { 1 } else { 0 }
  backward_hops = @backward_hops + if hop.is_backward { 1 } else { 0 }
  Cost { error_mm: @error_mm + hop.transformation.accuracy_mm, hops, one_way_hops, backward_hops }
}

fn Cost.is_less(self, other: Cost) -> Bool {
  (@error_mm, @hops, @one_way_hops, @backward_hops)
    < (other.error_mm, other.hops, other.one_way_hops, other.backward_hops)
}

fn comes_before(a: Arrival, b: Arrival) -> Bool {
  if a.cost != b.cost { return a.cost.is_less(b.cost) }
  tie_key(a.hop) < tie_key(b.hop)
}

// This has every part of a hop but its accuracy and direction, which the cost and `from` imply. So
// different hops never rank as equal, and a catalogue's order has no say in the answer.
fn tie_key(hop: Hop) -> (Str, Str, Str, Int, Int, Int, Int, Int) {
  Transformation { code, to, area, backward_accuracy_mm, .. } = hop.transformation

  // They also imply whether it's one-way, so this 0 is never compared with a real accuracy.
  unused_mm = backward_accuracy_mm else 0
  (code[..], hop.from[..], to[..], area.south, area.north, area.west, area.east, unused_mm)
}
