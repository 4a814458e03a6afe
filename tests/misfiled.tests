// A second lookup that lists an entry under a system where it doesn't arrive.

import datum_chain { Area, Chain, Misfiled, Published }
import ./catalogues { arriving, entry, leaving, paris, shown }
import ./fake_lookups { Lookups, two_lookups }

const grid_and_rough: List<Published> = [
  entry("ostn15", "OSGB36", "ETRS89", 30, backward_mm: 40),
  entry("rough", "ETRS89", "OSGB36", 5000, backward_mm: 5000),
]

fn plan_ignoring_case(source: Str, target: Str) -> Chain {
  datum_chain.plan_both_ways(
    source,
    target,
    paris,
    system => leaving(grid_and_rough, system.upper_ascii()),
    system => arriving(grid_and_rough, system.upper_ascii()),
  )
}

test "lookups that ignore case do no harm if the codes are exact" {
  expect shown(plan_ignoring_case("ETRS89", "OSGB36"))
    == "ETRS89 -> OSGB36 by ostn15 reversed (40 mm)"
}

test "a source in the wrong case fails, and doesn't get a worse chain" {
  expect plan_ignoring_case("etrs89", "OSGB36") fails Misfiled(problem)
    and "{problem}" == "the second lookup lists ostn15 under etrs89, but it arrives at ETRS89"
}

test "one system in two cases fails, and isn't a trip out and back or a lack of a chain" {
  (source, target) = each(("osgb36", "OSGB36"), ("ETRS89", "osgb36"))
  expect plan_ignoring_case(source, target) fails Misfiled(problem)
    and "{problem}" == "the second lookup lists rough under osgb36, but it arrives at OSGB36"
}

test "one lookup alone can't show a code in the wrong case" {
  chain = datum_chain.plan(
    "etrs89",
    "OSGB36",
    paris,
    system => leaving(grid_and_rough, system.upper_ascii()),
  )
  expect shown(chain) == "etrs89 -> OSGB36 by rough (5000 mm)"
}

const line: List<Published> = [
  entry("p", "A", "B", 1, backward_mm: 1),
  entry("q", "B", "C", 1, backward_mm: 1),
]

const strays: List<Published> = [
  entry("x", "C", "D", 1, area: Area { south: 0, north: 1_000_000, west: 0, east: 1_000_000 }),
  entry("y", "C", "D", 1, backward_mm: 1),
]

const strays_under_b = Lookups {
  ..two_lookups(line),
  misfiled: strays.map(published => Misfiled { system: "B", published }),
}

test "the first misfiled entry is named, even if it's one-way and excludes the point" {
  expect strays_under_b.chain("A", "C") fails Misfiled(problem)
    and problem == Misfiled { system: "B", published: strays[0] }
    and "{problem}" == "the second lookup lists x under B, but it arrives at D"
}

test "a misfiled entry does no harm under a system that isn't asked about" {
  expect shown(strays_under_b.chain("A", "B")) == "A -> B by p (1 mm)"
}

test "a Misfiled from a lookup that plans for itself is passed on, even with one lookup" {
  expect datum_chain.plan("A", "C", paris, system => {
    _ = strays_under_b.chain("A", "C")
    leaving(line, system)
  }) fails Misfiled { system: "B", .. }
}
