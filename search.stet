// Dijkstra's algorithm over a catalogue that's read as the search goes. Systems are settled in the
// order of their best chains from the source, so a settled system's chain never changes.

import ./area { Point }
import ./chain { Chain, Hop, Rejection, Transformation }

must only panic explicitly

// What chains are ranked by: the summed error first, and then the number of hops.
type Cost { error_mm: i128, hops: Int }

// The end of a chain from the source. The rest of it is the best chain to `hop.from`.
type Arrival { hop: Hop, cost: Cost }

pub type Search {
  source: Text,
  point: Point,
  // The system that was settled last, and the cost of its chain.
  pub readonly current: Text,
  current_cost: Cost = Cost { error_mm: 0, hops: 0 },
  // How each settled system is best reached, apart from the source.
  settled: Map<Text, Arrival> = Map(),
  frontier: Heap<Arrival> = Heap(),
  pub readonly rejected: List<Rejection> = [],
}

pub fn Search.new(source: Str, point: Point) -> Search { Search { source, point, current: source } }

// Takes in the transformations that leave the current system.
pub fn Search.expand(edit self, take transformations: List<Transformation>) {
  for transformation in take transformations {
    hop = Hop { from: @current, transformation }
    if hop.transformation.area.direction_to(@point) is some(direction) {
      @rejected.push(Rejection { hop, direction })
    } else if not @is_settled(hop.transformation.to) {
      cost = @current_cost.after(hop.transformation)
      @frontier.push(Arrival { hop, cost }, comes_before)
    }
  }
}

// Settles the unsettled system with the best chain, and makes it the current one. Returns false if
// no other system can be reached.
pub fn Search.advance(edit self) -> Bool {
  while @frontier.pop(comes_before) is some(arrival) {
    if @is_settled(arrival.hop.transformation.to) { continue }
    @current = arrival.hop.transformation.to
    @current_cost = arrival.cost
    @settled[@current] = arrival
    return true
  }

  false
}

// Returns the best chain from the source to the current system.
pub fn Search.chain(self) -> Chain {
  var hops = List<Hop>(), system = @current[..]
  while @settled.get(system) is some(arrival) {
    hops.push(arrival.hop)
    system = arrival.hop.from
  }

  Chain { hops: hops.reversed(), accuracy_mm: @current_cost.error_mm }
}

fn Search.is_settled(self, system: Str) -> Bool { system == @source or @settled.has(system) }

fn Cost.after(self, transformation: Transformation) -> Cost {
  Cost { error_mm: @error_mm + transformation.accuracy_mm, hops: @hops + 1 }
}

fn Cost.is_less(self, other: Cost) -> Bool {
  @error_mm < other.error_mm or (@error_mm == other.error_mm and @hops < other.hops)
}

// Codes settle what the cost doesn't, so that a catalogue's order has no say in the answer.
fn comes_before(a: Arrival, b: Arrival) -> Bool {
  if a.cost != b.cost { return a.cost.is_less(b.cost) }
  (a.hop.transformation.code[..], a.hop.from[..]) < (b.hop.transformation.code[..], b.hop.from[..])
}
