// Compares the planner with a search of every chain, and retracing with a look through the
// catalogue. Neither uses any of the package's code.

import datum_chain {
  Area, Chain, Hop, Millimetres, Misfiled, NoChain, NoWayHome, OneWay, Point, Published,
  Transformation,
}
import random
import ./catalogues { arriving, entry, forward, leaving }

// The world is a coarse grid, so that points often fall on edges, poles and the antimeridian.
const grid = 45_000_000
const systems: List<Text> = ["A", "B", "C", "D", "E", "F"]

// There are few, so that hops often share one. As text, "10" is below "9".
const codes: List<Text> = ["9", "10", "t"]

// Walks east from the area's west edge to its east edge, looking for the point's meridian.
fn covers(area: Area, point: Point) -> Bool {
  if point.latitude < area.south or point.latitude > area.north { return false }
  if point.latitude.abs() == 2 * grid { return true }

  var meridian: Int = area.west
  loop {
    if (meridian - point.longitude) % (8 * grid) == 0 { return true }
    if meridian == area.east { return false }
    meridian = if meridian == 4 * grid { -4 * grid } else { meridian + grid }
  }
}

// The hops that undo those entries that give a backward accuracy.
fn backward_hops(entries: [Published]) -> List<Hop> {
  entries.filter_map(Published { from, transformation } => {
    Transformation { code, to, accuracy_mm, area, backward_accuracy_mm } = transformation
    back = entry(code, to, from, try backward_accuracy_mm, backward_mm: accuracy_mm, area: area)
    Hop { ..forward(back), is_backward: true }
  })
}

fn end_of(source: Str, hops: [Hop]) -> Text { hops.last()?.transformation.to else source }

// Every chain from the source that suits the point and visits no system twice, wherever it ends.
fn valid_chains(catalogue: [Hop], source: Str, point: Point) -> List<List<Hop>> {
  var chains: List<List<Hop>> = [[]], done = 0
  while done < chains.size {
    hops = chains[done]
    for next in catalogue {
      to = next.transformation.to
      is_new = to != source and hops.all(earlier => earlier.transformation.to != to)
      if next.from == end_of(source, hops) and is_new and covers(next.transformation.area, point) {
        chains.push(hops + [next])
      }
    }

    done += 1
  }

  chains
}

fn error_of(hops: [Hop]) -> Int { hops.sum(step => Int(step.transformation.accuracy_mm)) }

// What NOTES.md ranks chains by.
fn rank(hops: [Hop]) -> (Int, Int, Int, Int, List<(List<Text>, List<Int>)>, List<(Bool, Int)>) {
  ties = hops.reversed().map(step => {
    area = step.transformation.area
    names: List<Text> = [step.transformation.code, step.from, step.transformation.to]
    edges: List<Int> = [area.south, area.north, area.west, area.east]
    (names, edges)
  })

  unused = hops.reversed().map(step => {
    if step.transformation.backward_accuracy_mm is some(mm) { (false, Int(mm)) } else { (true, 0) }
  })

  one_way = hops.count(step => step.transformation.backward_accuracy_mm is none)
  (error_of(hops), hops.size, one_way, hops.count(step => step.is_backward), ties, unused)
}

// The best chain to each system that the point can get to, best first.
fn best_chains(catalogue: [Hop], source: Str, point: Point) -> List<List<Hop>> {
  var best = List<List<Hop>>()
  for hops in valid_chains(catalogue, source, point).sorted_by(rank) {
    if best.all(better => end_of(source, better) != end_of(source, hops)) { best.push(hops) }
  }

  best
}

type Lookup = first | second

data Unreadable { lookup: Lookup, system: Text }

// The first lookup reads `catalogue`, and any second one reads `second_catalogue`. They fail as
// `unreadable` says, which shows what's asked first. The second also lists the `misfiled` entries.
data Request {
  catalogue: List<Published>,
  second_catalogue: List<Published>?,
  source: Text,
  target: Text,
  point: Point,
  unreadable: List<Unreadable>,
  misfiled: List<Misfiled> = [],
}

fn Request.fail_if_unreadable(self, lookup: Lookup, system: Str) {
  problem = Unreadable { lookup, system }
  if @unreadable.has(problem) { fail problem }
}

fn Request.fail_if_second_is_faulty(self, system: Str) {
  @fail_if_unreadable(:second, system)
  if @misfiled.first_where(problem => problem.system == system) is some(problem) { fail problem }
}

type Outcome =
  | found(Chain)
  | no_chain(rejected: List<Hop>, one_way: List<Published>, is_target_unknown: Bool)
  | unreadable(Unreadable)
  | misfiled(Misfiled)

fn expected_outcome(request: Request) -> Outcome {
  Request { catalogue, second_catalogue, source, target, point, .. } = request
  all_hops = catalogue.map(forward) + backward_hops(second_catalogue else [])
  chains = best_chains(all_hops, source, point)
  var rejected = List<Hop>(), one_way = List<Published>()
  for hops in chains {
    system = end_of(source, hops)
    if system == target { return :found(Chain { hops, accuracy_mm: error_of(hops) }) }
    request.fail_if_unreadable(:first, system)
    if second_catalogue is not none { request.fail_if_second_is_faulty(system) }
    rejected += all_hops.filter(entry => {
      entry.from == system and not covers(entry.transformation.area, point)
    })

    one_way += (second_catalogue else []).filter(entry => {
      entry.transformation.to == system
        and entry.transformation.backward_accuracy_mm is none
        and covers(entry.transformation.area, point)
        and chains.all(other => end_of(source, other) != entry.from)
    })
  }

  published = second_catalogue else return :no_chain(rejected, one_way, false)
  request.fail_if_unreadable(:first, target)
  request.fail_if_second_is_faulty(target)
  is_known = (catalogue + one_way).any(entry => entry.from == target)
    or (published.map(forward) + rejected).any(entry => entry.transformation.to == target)

  :no_chain(rejected, one_way, not is_known)
}

fn Request.leaving(self, system: Str) -> List<Transformation> {
  @fail_if_unreadable(:first, system)
  leaving(@catalogue, system)
}

fn Request.plan(self) -> Chain {
  second_catalogue = @second_catalogue
    else return datum_chain.plan(@source, @target, @point, system => @leaving(system))

  datum_chain.plan_both_ways(
    @source,
    @target,
    @point,
    system => @leaving(system),
    system => {
      @fail_if_unreadable(:second, system)
      strays = @misfiled.filter(stray => stray.system == system).map(stray => stray.published)
      arriving(second_catalogue, system) + strays
    },
  )
}

fn actual_outcome(request: Request) -> Outcome {
  chain = request.plan() catch NoChain(problem) {
    expect problem.source == request.source and problem.target == request.target
    one_way = problem.one_way.map(OneWay { published } => published)
    rejected = problem.rejected.map(rejection => rejection.hop)
    return :no_chain(rejected, one_way, problem.is_target_unknown)
  }

  :found(chain)
}

fn outcome_of(run: fn() -> Outcome fails Unreadable | Misfiled) -> Outcome {
  run() catch failure {
    match failure {
      Unreadable(problem) => Outcome.unreadable(problem)
      Misfiled(problem) => Outcome.misfiled(problem)
    }
  }
}

fn agreed_outcome(request: Request) -> Outcome {
  outcome = outcome_of(() => actual_outcome(request))
  expect outcome == outcome_of(() => expected_outcome(request))
  outcome
}

fn random_point(edit rng: random.Rng) -> Point {
  Point { latitude: (rng.below(5) - 2) * grid, longitude: (rng.below(9) - 4) * grid }
}

// Half of the areas are the whole world, or long chains would be rare.
fn random_area(edit rng: random.Rng) -> Area {
  if rng.below(2) == 0 {
    return Area { south: -2 * grid, north: 2 * grid, west: -4 * grid, east: 4 * grid }
  }

  a = random_point(edit rng)
  b = random_point(edit rng)
  Area {
    south: min(a.latitude, b.latitude),
    north: max(a.latitude, b.latitude),
    west: a.longitude,
    east: b.longitude,
  }
}

fn random_system(edit rng: random.Rng) -> Text { systems[rng.below(systems.size)] }

fn random_backward_accuracy(edit rng: random.Rng) -> Millimetres? {
  if rng.below(2) == 0 { none } else { rng.below(4) }
}

// Accuracies are small, so that ties are common. Some transformations have a second area of use or
// backward accuracy, and some entries are listed twice.
fn random_catalogue(edit rng: random.Rng, size_limit: Int) -> List<Published> {
  var catalogue = List<Published>()
  for _ in 0..rng.below(size_limit) {
    code = codes[rng.below(codes.size)]
    from = random_system(edit rng)
    to = random_system(edit rng)
    accuracy_mm = rng.below(4)
    for _ in 0..if rng.below(4) == 0 { 2 } else { 1 } {
      area = random_area(edit rng)
      catalogue.push(entry(code, from, to, accuracy_mm, random_backward_accuracy(edit rng), area))
    }

    if rng.below(8) == 0 { catalogue.push(catalogue[rng.below(catalogue.size)]) }
  }

  rng.shuffle(edit catalogue)
  catalogue
}

test "it agrees with a search of every chain, on 2,000 catalogues" {
  var rng = random.new(1), without_chain = 0, with_long_chain = 0, with_failure = 0
  for _ in 0..2_000 {
    catalogue = random_catalogue(edit rng, 24)
    point = random_point(edit rng)
    source = random_system(edit rng)
    unreadable =
      List.filled_by(2, _ => Unreadable { lookup: :first, system: random_system(edit rng) })
    for target in systems {
      request = Request { catalogue, second_catalogue: none, source, target, point, unreadable: [] }
      match agreed_outcome(request) {
        :found(chain) => if chain.hops.size >= 3 { with_long_chain += 1 }
        else => without_chain += 1
      }

      if agreed_outcome(Request { ..request, unreadable }) is :unreadable(_) { with_failure += 1 }
    }
  }

  // Agreement would show little if the catalogues were all of one kind.
  expect without_chain > 1_000 and with_long_chain > 200 and with_failure > 1_000
}

test "it agrees on 2,000 more with a second lookup, which sometimes reads another catalogue" {
  var rng = random.new(2)
  var without_chain = 0
  var with_one_way = 0
  var with_unknown_target = 0
  var with_mixed_chain = 0
  var with_failure = 0
  for _ in 0..2_000 {
    catalogue = random_catalogue(edit rng, 16)
    second_catalogue = if rng.below(4) == 0 { random_catalogue(edit rng, 16) } else { catalogue }
    point = random_point(edit rng)
    source = random_system(edit rng)
    unreadable = Lookup.all.map(lookup => Unreadable { lookup, system: random_system(edit rng) })
    for target in systems {
      request = Request { catalogue, second_catalogue, source, target, point, unreadable: [] }
      match agreed_outcome(request) {
        :found(chain) => if 0 < chain.hops.count(step => step.is_backward) < chain.hops.size {
          with_mixed_chain += 1
        }
        :no_chain(_, _, true) => with_unknown_target += 1
        :no_chain(_, [_, ..], _) => with_one_way += 1
        else => without_chain += 1
      }

      if agreed_outcome(Request { ..request, unreadable }) is :unreadable(_) { with_failure += 1 }
    }
  }

  expect with_one_way > 1_000 and with_unknown_target > 200
  expect without_chain > 1_000 and with_mixed_chain > 200 and with_failure > 1_000
}

// Entries of any kind, each under some system other than the one where it arrives.
fn random_misfiled(edit rng: random.Rng) -> List<Misfiled> {
  random_catalogue(edit rng, 6).filter_map(published => {
    system = random_system(edit rng)
    if system == published.transformation.to { return none }
    Misfiled { system, published }
  })
}

test "it agrees on which misfiled entry or failure is met first, on 2,000 more" {
  var rng = random.new(4), with_chain = 0, on_the_way = 0, at_target = 0, with_failure = 0
  for _ in 0..2_000 {
    catalogue = random_catalogue(edit rng, 16)
    point = random_point(edit rng)
    source = random_system(edit rng)
    unreadable = Lookup.all.map(lookup => Unreadable { lookup, system: random_system(edit rng) })
    misfiled = random_misfiled(edit rng)
    for target in systems {
      second_catalogue = catalogue
      request = Request { catalogue, second_catalogue, source, target, point, unreadable, misfiled }
      match agreed_outcome(request) {
        :found(chain) => if not chain.hops.is_empty() { with_chain += 1 }
        :misfiled(problem) => if problem.system == target {
          at_target += 1
        } else {
          on_the_way += 1
        }
        :unreadable(_) => with_failure += 1
        :no_chain(..) => {}
      }
    }
  }

  expect with_chain > 200 and on_the_way > 1_000 and at_target > 200 and with_failure > 1_000
}

// A hop goes home as the entry that it undid, or else by undoing its own entry.
fn expected_hop_home(step: Hop, published: [Published]) -> Hop? {
  if not step.is_backward {
    return backward_hops([Published { from: step.from, transformation: step.transformation }])
      .first()
  }

  published.first_where(entry => backward_hops([entry]) == [step]).map(forward)
}

test "the way home agrees with the catalogue, and retraces to the first chain, on 2,000 more" {
  var rng = random.new(3), with_mixed_chain = 0, with_one_way = 0, with_other_plan = 0
  for _ in 0..2_000 {
    catalogue = random_catalogue(edit rng, 24)
    published = if rng.below(4) == 0 { random_catalogue(edit rng, 24) } else { catalogue }
    second_catalogue: List<Published>? = if rng.below(4) == 0 { none } else { published }
    point = random_point(edit rng)
    source = random_system(edit rng)
    for target in systems {
      request = Request { catalogue, second_catalogue, source, target, point, unreadable: [] }
      :found(outward) = agreed_outcome(request) else continue
      steps = outward.hops.reversed()
      one_way = steps.filter(step => expected_hop_home(step, published) is none).map(step => {
        OneWay { published: Published { from: step.from, transformation: step.transformation } }
      })

      if not one_way.is_empty() {
        expect datum_chain.retrace(outward) fails NoWayHome(problem) and problem.one_way == one_way
        with_one_way += 1
        continue
      }

      hops = steps.filter_map(step => expected_hop_home(step, published))
      home = datum_chain.retrace(outward)
      expect home == Chain { hops, accuracy_mm: error_of(hops) }
      expect datum_chain.retrace(home) == outward

      if 0 < hops.count(step => step.is_backward) < hops.size { with_mixed_chain += 1 }
      planned_home = agreed_outcome(Request { ..request, source: target, target: source })
      if planned_home is :found(other) and other != home { with_other_plan += 1 }
    }
  }

  expect with_mixed_chain > 200 and with_one_way > 1_000 and with_other_plan > 200
}
