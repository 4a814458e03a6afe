// A slow model of the planner, written from SPEC.md and NOTES.md. It plans by listing every chain,
// and retraces by looking through the catalogue.
//
// It has to stay independent, so it imports only types, and calls none of their methods.

import datum_chain {
  Area, Chain, Hop, Misfiled, NoWayHome, OneWay, Point, Published, Transformation,
}
import ./fake_lookups { Lookups, Outage }

// The model's world is a coarse grid, on which every point and every edge of an area has to lie.
pub const grid = 45_000_000

pub data Request { lookups: Lookups, source: Text, target: Text, point: Point }

pub type Outcome =
  | found(Chain)
  | no_chain(rejected: List<Hop>, one_way: List<Published>, is_target_unknown: Bool)
  | outage(Outage)
  | misfiled(Misfiled)

pub fn outcome(request: Request) -> Outcome {
  Request { lookups, source, target, point } = request
  second = lookups.second else []
  all_hops = lookups.first.map(as_published) + second.filter_map(run_backward)
  chains = best_chains(all_hops, source, point)
  reached = chains.map(hops => end_of(source, hops))

  var rejected = List<Hop>(), one_way = List<Published>()
  for at, system in reached {
    if system == target { return :found(chain_of(chains[at])) }
    if fault_at(lookups, system) is some(fault) { return fault }

    rejected += all_hops.filter(hop => {
      hop.from == system and not covers(hop.transformation.area, point)
    })

    one_way += second.filter(entry => {
      entry.transformation.to == system
        and entry.transformation.backward_accuracy_mm is none
        and covers(entry.transformation.area, point)
        and not reached.has(entry.from)
    })
  }

  if lookups.second is none { return :no_chain(rejected, one_way, false) }
  if fault_at(lookups, target) is some(fault) { return fault }

  is_known = (lookups.first + one_way).any(entry => entry.from == target)
    or second.any(entry => entry.transformation.to == target)
    or rejected.any(hop => hop.transformation.to == target)

  :no_chain(rejected, one_way, not is_known)
}

// What goes wrong first, if anything, when the lookups are asked about a system.
fn fault_at(lookups: Lookups, system: Str) -> Outcome? {
  first = Outage { lookup: :first, system }
  if lookups.outages.has(first) { return :outage(first) }
  if lookups.second is none { return none }

  second = Outage { lookup: :second, system }
  if lookups.outages.has(second) { return :outage(second) }
  :misfiled(try lookups.misfiled.first_where(stray => stray.system == system))
}

// The best chain to each system that the point can get to, best first.
fn best_chains(all_hops: [Hop], source: Str, point: Point) -> List<List<Hop>> {
  var best = List<List<Hop>>()
  for hops in valid_chains(all_hops, source, point).sorted_by(rank) {
    if best.all(better => end_of(source, better) != end_of(source, hops)) { best.push(hops) }
  }

  best
}

// Every chain from the source that suits the point and visits no system twice, wherever it ends.
fn valid_chains(all_hops: [Hop], source: Str, point: Point) -> List<List<Hop>> {
  var chains: List<List<Hop>> = [[]], done = 0
  while done < chains.size {
    hops = chains[done]
    for next in all_hops {
      to = next.transformation.to
      is_new = to != source and hops.all(earlier => earlier.transformation.to != to)
      if next.from == end_of(source, hops) and is_new and covers(next.transformation.area, point) {
        chains.push(hops + [next])
      }
    }

    done += 1
  }

  chains
}

// What chains are ranked by. The first field that differs decides, and the lower one wins.
data Rank {
  error_mm: Int,
  hops: Int,
  one_way_hops: Int,
  backward_hops: Int,
  last_hop_first: List<HopRank>,
}

// `to` only differs between chains to different systems, and so decides the order of asking.
data HopRank {
  code: Text,
  from: Text,
  to: Text,
  south: Int,
  north: Int,
  west: Int,
  east: Int,
  // This is empty for a one-way hop, since optionals have no order.
  unused_direction_mm: List<Int>,
}

Rank is Ordered
HopRank is Ordered

fn rank(hops: [Hop]) -> Rank {
  Rank {
    error_mm: error_of(hops),
    hops: hops.size,
    one_way_hops: hops.count(hop => hop.transformation.backward_accuracy_mm is none),
    backward_hops: hops.count(hop => hop.is_backward),
    last_hop_first: hops.reversed().map(hop_rank),
  }
}

fn hop_rank(hop: Hop) -> HopRank {
  Transformation { code, to, area, backward_accuracy_mm, .. } = hop.transformation
  Area { south, north, west, east } = area
  unused_direction_mm: List<Int> = if backward_accuracy_mm is some(mm) { [mm] } else { [] }
  HopRank { code, from: hop.from, to, south, north, west, east, unused_direction_mm }
}

// The way home for a chain that was planned with these lookups.
pub fn way_home(outward: Chain, lookups: Lookups) -> Chain fails NoWayHome {
  hops = outward.hops.reversed()
  one_way = hops
    .filter(hop => hop_home(hop, lookups) is none)
    .map(hop => { OneWay { published: entry_of(hop) } })

  if not one_way.is_empty() { fail NoWayHome { one_way } }
  chain_of(hops.filter_map(hop => hop_home(hop, lookups)))
}

// A hop goes home as the entry that it undid, or else by undoing its own entry.
fn hop_home(hop: Hop, lookups: Lookups) -> Hop? {
  if not hop.is_backward { return run_backward(entry_of(hop)) }
  second = try lookups.second
  as_published(try second.first_where(entry => run_backward(entry) == hop))
}

fn as_published(entry: Published) -> Hop {
  Hop { from: entry.from, transformation: entry.transformation }
}

fn entry_of(hop: Hop) -> Published {
  Published { from: hop.from, transformation: hop.transformation }
}

// The hop that undoes an entry, or none if that gives no backward accuracy.
fn run_backward(entry: Published) -> Hop? {
  published = entry.transformation
  transformation = Transformation {
    ..published,
    to: entry.from,
    accuracy_mm: try published.backward_accuracy_mm,
    backward_accuracy_mm: published.accuracy_mm,
  }

  Hop { from: published.to, transformation, is_backward: true }
}

// Walks east from the area's west edge to its east edge, looking for the point's meridian.
fn covers(area: Area, point: Point) -> Bool {
  if point.latitude < area.south or point.latitude > area.north { return false }
  if point.latitude.abs() == 2 * grid { return true }

  var meridian: Int = area.west
  loop {
    if (meridian - point.longitude) % (8 * grid) == 0 { return true }
    if meridian == area.east { return false }
    meridian = if meridian == 4 * grid { -4 * grid } else { meridian + grid }
  }
}

fn end_of(source: Str, hops: [Hop]) -> Text { hops.last()?.transformation.to else source }

fn error_of(hops: [Hop]) -> Int { hops.sum(hop => Int(hop.transformation.accuracy_mm)) }

fn chain_of(hops: [Hop]) -> Chain { Chain { hops, accuracy_mm: error_of(hops) } }
