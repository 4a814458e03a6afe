// Compares the planner with a search of every chain, which uses none of the package's code.

import datum_chain { Area, Hop, Point }
import random
import ./catalogues { hop, plan_in }

// The world is a coarse grid, so that points often fall on edges, poles and the antimeridian.
const grid = 45_000_000
const systems: List<Text> = ["A", "B", "C", "D", "E", "F"]

// Walks east from the area's west edge to its east edge, looking for the point's meridian.
fn covers(area: Area, point: Point) -> Bool {
  if point.latitude < area.south or point.latitude > area.north { return false }
  if point.latitude.abs() == 2 * grid { return true }

  var meridian: Int = area.west
  loop {
    if (meridian - point.longitude) % (8 * grid) == 0 { return true }
    if meridian == area.east { return false }
    meridian = if meridian == 4 * grid { -4 * grid } else { meridian + grid }
  }
}

fn end_of(source: Str, hops: [Hop]) -> Text { hops.last()?.transformation.to else source }

// Every chain from the source that suits the point and visits no system twice, wherever it ends.
fn valid_chains(catalogue: [Hop], source: Str, point: Point) -> List<List<Hop>> {
  var chains: List<List<Hop>> = [[]], done = 0
  while done < chains.size {
    hops = chains[done]
    for next in catalogue {
      to = next.transformation.to
      is_new = to != source and hops.all(earlier => earlier.transformation.to != to)
      if next.from == end_of(source, hops) and is_new and covers(next.transformation.area, point) {
        chains.push(hops + [next])
      }
    }

    done += 1
  }

  chains
}

fn error_of(hops: [Hop]) -> Int { hops.sum(step => Int(step.transformation.accuracy_mm)) }

fn last_codes_first(hops: [Hop]) -> List<Text> {
  hops.reversed().map(step => step.transformation.code)
}

// Returns how many hops the best chain has, if there is one.
fn expect_agreement(catalogue: [Hop], source: Str, target: Str, point: Point) -> Int? {
  chains = valid_chains(catalogue, source, point)
  to_target = chains.filter(hops => end_of(source, hops) == target)
  best = to_target.min_by(hops => (error_of(hops), hops.size, last_codes_first(hops)))

  chain = plan_in(catalogue, source, target, point) catch problem {
    expect best is none
    rejected = catalogue.filter(entry => {
      chains.any(hops => end_of(source, hops) == entry.from)
        and not covers(entry.transformation.area, point)
    })

    expect problem.rejected.size == rejected.size
    expect rejected.all(entry => problem.rejected.any(rejection => rejection.hop == entry))
    return none
  }

  expect best == chain.hops
  expect chain.accuracy_mm == error_of(chain.hops)
  chain.hops.size
}

fn random_point(edit rng: random.Rng) -> Point {
  Point { latitude: (rng.below(5) - 2) * grid, longitude: (rng.below(9) - 4) * grid }
}

// Half of the areas are the whole world, or long chains would be rare.
fn random_area(edit rng: random.Rng) -> Area {
  if rng.below(2) == 0 {
    return Area { south: -2 * grid, north: 2 * grid, west: -4 * grid, east: 4 * grid }
  }

  a = random_point(edit rng)
  b = random_point(edit rng)
  Area {
    south: min(a.latitude, b.latitude),
    north: max(a.latitude, b.latitude),
    west: a.longitude,
    east: b.longitude,
  }
}

// Accuracies are small, so that ties are common.
fn random_catalogue(edit rng: random.Rng) -> List<Hop> {
  var catalogue = List<Hop>()
  for code in 0..rng.below(24) {
    from = systems[rng.below(systems.size)]
    to = systems[rng.below(systems.size)]
    catalogue.push(hop("{code}", from, to, rng.below(4), random_area(edit rng)))
  }

  rng.shuffle(edit catalogue)
  catalogue
}

test "it agrees with a search of every chain, on 2,000 catalogues" {
  var rng = random.new(1), without_chain = 0, with_long_chain = 0
  for _ in 0..2_000 {
    catalogue = random_catalogue(edit rng)
    point = random_point(edit rng)
    for target in systems {
      match expect_agreement(catalogue, "A", target, point) {
        none => without_chain += 1
        some(hops) => if hops >= 3 { with_long_chain += 1 }
      }
    }
  }

  // Agreement would show little if the catalogues were all of one kind.
  expect without_chain > 1_000 and with_long_chain > 200
}
