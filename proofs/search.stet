// What's true of a Search between its steps.

part of search

// Every method keeps this true. It's opaque because most proofs only pass it along, and are much
// slower if they look inside.
pub spec fn Search.is_valid(self) -> Bool {
  opaque
  @is_sound() and @is_in_order() and @has_broken_ties() and @has_noted_rejections()
}

spec fn Cost.exact(self) -> ExactCost {
  ExactCost {
    error_mm: @error_mm,
    hops: @hops,
    one_way_hops: @one_way_hops,
    backward_hops: @backward_hops,
  }
}

spec fn combined(a: ExactCost, b: ExactCost) -> ExactCost {
  ExactCost {
    error_mm: a.error_mm + b.error_mm,
    hops: a.hops + b.hops,
    one_way_hops: a.one_way_hops + b.one_way_hops,
    backward_hops: a.backward_hops + b.backward_hops,
  }
}

// The cost of a settled system's chain. For any other system it's the current cost, which none of
// that system's chains can be below.
spec fn Search.cost_to(self, system: Str) -> ExactCost {
  if system == @source { return cost_of([]) }
  if @settled.get(system) is some(arrival) { arrival.cost.exact() } else { @current_cost.exact() }
}

// The cost of the best chain that ends with this hop.
spec fn Search.cost_by(self, hop: Hop) -> ExactCost { combined(@cost_to(hop.from), cost_of([hop])) }

// The arrival is a usable hop from a settled system, and its cost is right.
spec fn Search.is_real(self, arrival: Arrival) -> Bool {
  hop = arrival.hop
  @seen.has(hop)
    and suits(hop, @point)
    and @is_settled(hop.from)
    and arrival.cost.exact() == @cost_by(hop)
}

// All that the search holds comes from real chains.
spec fn Search.is_sound(self) -> Bool {
  @is_settled(@current)
    and @cost_to(@current) == @current_cost.exact()
    and @current_cost.hops <= @settled.size
    and not @settled.has(@source)
    and (every system, arrival in @settled {
      arrival.hop.transformation.to == system
        and @is_real(arrival)
        and arrival.cost.hops <= @settled.size
    })
    and every arrival in @frontier.items() { @is_real(arrival) }
}

pub spec fn Search.has_settled(self, system: Str) -> Bool {
  system == @source or @settled.has(system)
}

pub spec fn Search.is_exhausted(self) -> Bool { @frontier.items().size == 0 }

// The hop is waiting in the frontier, or is no shortcut to a settled system.
spec fn Search.accounts_for(self, hop: Hop) -> Bool {
  if @has_settled(hop.transformation.to) {
    @cost_to(hop.transformation.to).is_at_most(@cost_by(hop))
  } else {
    any arrival in @frontier.items() { arrival.hop == hop }
  }
}

// Systems have been settled cheapest first, and no usable hop has been overlooked.
spec fn Search.is_in_order(self) -> Bool {
  is_heap(@frontier.items(), comes_before)
    and (every _, arrival in @settled { arrival.cost.exact().is_at_most(@current_cost.exact()) })
    and (every arrival in @frontier.items() {
      @current_cost.exact().is_at_most(arrival.cost.exact())
    })
    and every hop in @seen {
      @has_settled(hop.from) and (not suits(hop, @point) or @accounts_for(hop))
    }
}

// Of the usable hops that reach a settled system at its cost, the one that ranks first was chosen.
spec fn Search.has_broken_ties(self) -> Bool {
  every hop in @seen {
    if suits(hop, @point) and @settled.get(hop.transformation.to) is some(chosen) {
      if @cost_by(hop) == chosen.cost.exact() { chosen.hop == hop or ranks_before(chosen.hop, hop) }
    }
  }
}

spec fn Search.has_chosen(self, hop: Hop) -> Bool {
  @settled.get(hop.transformation.to) is some(arrival) and arrival.hop == hop
}

// `rejected` has just the hops that were seen and don't suit the point, each with its reason.
spec fn Search.has_noted_rejections(self) -> Bool {
  (every rejection in @rejected {
    @seen.has(rejection.hop)
      and rejection.hop.transformation.area.direction_to(@point) == rejection.direction
  })
    and every hop in @seen {
      suits(hop, @point) or any rejection in @rejected { rejection.hop == hop }
    }
}

// The failure has the search's rejections, and its one-way transformations from unsettled systems.
pub spec fn Search.is_reported_by(self, problem: NoChain) -> Bool {
  problem.source == @source and problem.rejected == @rejected and every one_way: OneWay {
    problem.one_way.has(one_way)
      == (@one_way.has(one_way) and not @has_settled(one_way.published.from))
  }
}

// The hops all suit the point, and the search has seen any that leave a system it has moved on
// from.
pub spec fn Search.has_considered(self, hops: [Hop]) -> Bool {
  every hop in hops {
    suits(hop, @point) and (not @has_settled(hop.from) or hop.from == @current or @seen.has(hop))
  }
}

proof fn Search.no_route_is_cheaper(self, hops: [Hop], end: Str) {
  require @is_valid(), connects(hops, @source, end), @has_considered(hops)
  claim @cost_to(end).is_at_most(cost_of(hops))

  if hops.last() is some(last) { @no_route_is_cheaper(hops[..hops.size - 1], last.from) }
}

proof fn Search.chosen_hops_win(self, hops: [Hop], other: [Hop], end: Str) {
  require @is_valid()
  require connects(hops, @source, end), every hop in hops { @has_chosen(hop) }
  require connects(other, @source, end), @has_considered(other)
  require cost_of(other) == @cost_to(end)
  claim wins_hop_by_hop(hops, other)

  if hops.last() is some(last) and other.last() is some(rival) {
    @no_route_is_cheaper(other[..other.size - 1], rival.from)
    prove @has_chosen(last)
    prove @seen.has(rival)
    prove @cost_by(rival) == @cost_to(end)
    if last == rival {
      @chosen_hops_win(hops[..hops.size - 1], other[..other.size - 1], last.from)
    }
  }
}

pub proof fn Search.routes_end_settled(self, hops: [Hop], end: Str) {
  require @is_valid(), @is_exhausted(), connects(hops, @source, end)
  require every hop in hops {
    suits(hop, @point) and (not @has_settled(hop.from) or @seen.has(hop))
  }

  claim @has_settled(end)

  if hops.last() is some(last) { @routes_end_settled(hops[..hops.size - 1], last.from) }
}

// The last hops of the chain to a system, up to that many of them.
spec fn Search.hops_to(self, system: Str, count: Int) -> [Hop] {
  decreases max(count, 0)

  if count <= 0 { return [] }
  arrival = @settled.get(system) else return []
  @hops_to(arrival.hop.from, count - 1) + [arrival.hop]
}

pub spec fn Search.route_to(self, system: Str) -> [Hop] { @hops_to(system, @cost_to(system).hops) }

pub proof fn Search.settled_is_reached(self, system: Str) {
  require @is_valid(), @has_settled(system)
  claim connects(@route_to(system), @source, system)
  claim every hop in @route_to(system) { @seen.has(hop) and suits(hop, @point) }
  claim @route_to(system).size == @cost_to(system).hops
  decreases @cost_to(system).hops

  if @settled.get(system) is some(arrival) { @settled_is_reached(arrival.hop.from) }
}
