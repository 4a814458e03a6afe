// Compares the planner with the slow model, on random requests. Agreement would show little if
// those were all of one kind, so each test also counts the kinds of outcome that it met.

import datum_chain { Chain, Misfiled, NoChain, NoWayHome, retrace }
import random
import ./fake_lookups { Lookups, Outage, one_lookup, two_lookups }
import ./model { Outcome, Request }
import ./random_requests {
  random_catalogue, random_misfiled, random_outages, random_requests, random_two_lookups,
}

test "with one lookup, the planner agrees with the model on 2,000 catalogues" {
  requests = random_requests(1, (edit rng) => Lookups {
    ..one_lookup(random_catalogue(edit rng, 24)),
    outages: random_outages(edit rng, [:first, :first]),
  })

  expect requests.count(request => agreed_outcome(request) is :outage(_)) > 1_000

  outcomes = requests.map(request => agreed_outcome(without_outages(request)))
  expect outcomes.count(outcome => outcome is :no_chain(..)) > 1_000
  expect outcomes.count(outcome => outcome is :found(chain) and chain.hops.size >= 3) > 200
}

test "with two lookups that may disagree, the planner agrees with the model on 2,000 catalogues" {
  requests = random_requests(2, (edit rng) => Lookups {
    ..random_two_lookups(edit rng, 16),
    outages: random_outages(edit rng, [:first, :second]),
  })

  expect requests.count(request => agreed_outcome(request) is :outage(_)) > 1_000

  outcomes = requests.map(request => agreed_outcome(without_outages(request)))
  expect outcomes.count(outcome => outcome is :found(chain) and mixes_directions(chain)) > 200
  expect outcomes.count(outcome => outcome is :no_chain(_, [], false)) > 1_000
  expect outcomes.count(outcome => outcome is :no_chain(_, [_, ..], false)) > 1_000
  expect outcomes.count(outcome => outcome is :no_chain(_, _, true)) > 200
}

test "the planner meets the same misfiled entry or failure as the model, on 2,000 catalogues" {
  requests = random_requests(4, (edit rng) => Lookups {
    ..two_lookups(random_catalogue(edit rng, 16)),
    outages: random_outages(edit rng, [:first, :second]),
    misfiled: random_misfiled(edit rng),
  })

  outcomes = requests.map(agreed_outcome)
  expect outcomes.count(outcome => outcome is :found(chain) and not chain.hops.is_empty()) > 200
  expect outcomes.count(outcome => outcome is :outage(_)) > 1_000

  var on_the_way = 0, at_target = 0
  for at, outcome in outcomes {
    :misfiled(problem) = outcome else continue
    if problem.system == requests[at].target { at_target += 1 } else { on_the_way += 1 }
  }

  expect on_the_way > 1_000 and at_target > 200
}

test "the way home agrees with the model, and retraces to the first chain, on 2,000 catalogues" {
  requests = random_requests(3, (edit rng) => {
    lookups = random_two_lookups(edit rng, 24)
    if rng.below(4) == 0 { one_lookup(lookups.first) } else { lookups }
  })

  var with_mixed_chain = 0, with_one_way = 0, with_other_plan = 0
  for request in requests {
    :found(outward) = agreed_outcome(request) else continue
    home = model.way_home(outward, request.lookups) catch expected {
      expect retrace(outward) fails NoWayHome(problem) and problem == expected
      with_one_way += 1
      continue
    }

    expect retrace(outward) == home and retrace(home) == outward
    if mixes_directions(home) { with_mixed_chain += 1 }

    way_back = Request { ..request, source: request.target, target: request.source }
    if agreed_outcome(way_back) is :found(other) and other != home { with_other_plan += 1 }
  }

  expect with_mixed_chain > 200 and with_one_way > 1_000 and with_other_plan > 200
}

fn agreed_outcome(request: Request) -> Outcome {
  outcome = planners_outcome(request)
  expect outcome == model.outcome(request)
  outcome
}

fn planners_outcome(request: Request) -> Outcome {
  Request { lookups, source, target, point } = request
  chain = lookups.chain(source, target, point) catch failure {
    match failure {
      Outage(outage) => return :outage(outage)
      Misfiled(problem) => return :misfiled(problem)
      NoChain(problem) => {
        expect problem.source == source and problem.target == target
        rejected = problem.rejected.map(rejection => rejection.hop)
        one_way = problem.one_way.map(report => report.published)
        return :no_chain(rejected, one_way, problem.is_target_unknown)
      }
    }
  }

  :found(chain)
}

fn without_outages(request: Request) -> Request {
  Request { ..request, lookups: Lookups { ..request.lookups, outages: [] } }
}

fn mixes_directions(chain: Chain) -> Bool {
  0 < chain.hops.count(hop => hop.is_backward) < chain.hops.size
}
