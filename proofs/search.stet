// What's true of a Search between its steps.

part of search

// The cost of a settled system's chain. For any other system it's the current cost, which none of
// that system's chains can be below.
spec fn Search.cost_of(self, system: Str) -> Cost {
  if system == @source { return Cost { error_mm: 0, hops: 0 } }
  if @settled.get(system) is some(arrival) { arrival.cost } else { @current_cost }
}

// The arrival is a usable hop from a settled system, and its cost is right.
spec fn Search.is_real(self, arrival: Arrival) -> Bool {
  hop = arrival.hop
  @seen.has(hop)
    and suits(hop, @point)
    and @is_settled(hop.from)
    and arrival.cost.error_mm == @cost_of(hop.from).error_mm + hop.transformation.accuracy_mm
    and arrival.cost.hops == @cost_of(hop.from).hops + 1
}

// All that the search holds comes from real chains.
pub spec fn Search.is_sound(self) -> Bool {
  @is_settled(@current)
    and @cost_of(@current) == @current_cost
    and not @settled.has(@source)
    and (every system, arrival in @settled {
      arrival.hop.transformation.to == system and @is_real(arrival)
    })
    and every arrival in @frontier.items() { @is_real(arrival) }
}
