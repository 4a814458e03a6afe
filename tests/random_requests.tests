// Draws the requests on which agreement.tests compares the planner with the model. Their points and
// areas are on the model's grid, so points often fall on edges, poles and the antimeridian.

import datum_chain { Area, Millimetres, Misfiled, Point, Published }
import random
import ./catalogues { entry }
import ./fake_lookups { Lookup, Lookups, Outage }
import ./model { Request, grid }

const systems: List<Text> = ["A", "B", "C", "D", "E", "F"]

// There are few, so that hops often share one. As text, "10" is below "9".
const codes: List<Text> = ["9", "10", "t"]

// Draws lookups, a point and a source 2,000 times, and makes a request from each to every system.
pub fn random_requests(seed: Int, draw_lookups: fn(edit random.Rng) -> Lookups) -> List<Request> {
  var rng = random.new(seed), requests = List<Request>()
  for _ in 0..2_000 {
    lookups = draw_lookups(edit rng)
    point = random_point(edit rng)
    source = random_system(edit rng)
    for target in systems { requests.push(Request { lookups, source, target, point }) }
  }

  requests
}

// Two lookups, of which the second sometimes reads another catalogue.
pub fn random_two_lookups(edit rng: random.Rng, size_limit: Int) -> Lookups {
  first = random_catalogue(edit rng, size_limit)
  second = if rng.below(4) == 0 { random_catalogue(edit rng, size_limit) } else { first }
  Lookups { first, second }
}

// One for each of these lookups.
pub fn random_outages(edit rng: random.Rng, lookups: [Lookup]) -> List<Outage> {
  lookups.map(lookup => Outage { lookup, system: random_system(edit rng) })
}

// Entries of any kind, each under some system other than the one where it arrives.
pub fn random_misfiled(edit rng: random.Rng) -> List<Misfiled> {
  random_catalogue(edit rng, 6).filter_map(published => {
    system = random_system(edit rng)
    if system == published.transformation.to { return none }
    Misfiled { system, published }
  })
}

// Accuracies are small, so that ties are common. Some transformations have a second area of use or
// backward accuracy, and some entries are listed twice.
pub fn random_catalogue(edit rng: random.Rng, size_limit: Int) -> List<Published> {
  var catalogue = List<Published>()
  for _ in 0..rng.below(size_limit) {
    code = codes[rng.below(codes.size)]
    from = random_system(edit rng)
    to = random_system(edit rng)
    accuracy_mm = rng.below(4)
    for _ in 0..if rng.below(4) == 0 { 2 } else { 1 } {
      area = random_area(edit rng)
      catalogue.push(entry(code, from, to, accuracy_mm, random_backward_accuracy(edit rng), area))
    }

    if rng.below(8) == 0 { catalogue.push(catalogue[rng.below(catalogue.size)]) }
  }

  rng.shuffle(edit catalogue)
  catalogue
}

fn random_point(edit rng: random.Rng) -> Point {
  Point { latitude: (rng.below(5) - 2) * grid, longitude: (rng.below(9) - 4) * grid }
}

// Half of the areas are the whole world, or long chains would be rare.
fn random_area(edit rng: random.Rng) -> Area {
  if rng.below(2) == 0 {
    return Area { south: -2 * grid, north: 2 * grid, west: -4 * grid, east: 4 * grid }
  }

  a = random_point(edit rng)
  b = random_point(edit rng)
  Area {
    south: min(a.latitude, b.latitude),
    north: max(a.latitude, b.latitude),
    west: a.longitude,
    east: b.longitude,
  }
}

fn random_system(edit rng: random.Rng) -> Text { systems[rng.below(systems.size)] }

fn random_backward_accuracy(edit rng: random.Rng) -> Millimetres? {
  if rng.below(2) == 0 { none } else { rng.below(4) }
}
