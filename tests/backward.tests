// Planning with a second lookup, so that hops may run backward.

import datum_chain { Area, Chain, Hop, NoChain, Point, Transformation }
import ./catalogues { britain, british_datums, entry, forward, hub, london, shown }
import ./fake_lookups { one_lookup, two_lookups }

test "a GPS fix gets to a British map by two backward hops" {
  chain = two_lookups(british_datums).chain("WGS84", "OSGB36", london)
  expect chain.accuracy_mm == 1040
  expect shown(chain)
    == "WGS84 -> ETRS89 by null reversed (1000 mm), ETRS89 -> OSGB36 by ostn15 reversed (40 mm)"
}

test "a backward hop has its published code, and its systems and accuracy as travelled" {
  transformation = Transformation {
    code: "ostn15",
    to: "OSGB36",
    accuracy_mm: 40,
    area: britain,
    backward_accuracy_mm: 30,
  }

  expect two_lookups(british_datums).chain("ETRS89", "OSGB36", london).hops
    == [Hop { from: "ETRS89", transformation, is_backward: true }]
}

test "the published way is still forward" {
  expect two_lookups(british_datums).chain("OSGB36", "WGS84", london)
    == Chain { hops: [forward(british_datums[0]), forward(british_datums[2])], accuracy_mm: 1030 }
}

test "with one lookup, systems that only backward hops would link have no chain" {
  expect one_lookup(british_datums).chain("WGS84", "OSGB36", london) fails NoChain(problem)
    and "{problem}" == "no chain from WGS84 to OSGB36: the catalogue doesn't link them"
}

test "with one lookup, a transformation isn't run backward, even if it could be" {
  ab = entry("ab", "A", "B", 1, backward_mm: each(none, some(1)))
  expect one_lookup([ab]).chain("B", "A") fails NoChain { .. }
}

test "a chain may mix directions" {
  chain = two_lookups(british_datums).chain("ED50", "OSGB36", london)
  expect chain.accuracy_mm == 11_040
  expect chain.hops.map(step => (step.transformation.code, step.is_backward))
    == [("mean", false), ("null", true), ("ostn15", true)]
}

test "a chain goes into a hub and back out of it" {
  chain = two_lookups(hub()).chain("S1", "S700", london)
  expect chain.accuracy_mm == 2000
  expect shown(chain) == "S1 -> WGS84 by t1 (1000 mm), WGS84 -> S700 by t700 reversed (1000 mm)"
}

test "an area that crosses the antimeridian is the same for a backward hop" {
  fiji = Area { south: -21_000_000, north: -12_000_000, west: 176_000_000, east: -178_000_000 }
  lookups = two_lookups([entry("f", "A", "B", 500, backward_mm: 700, area: fiji)])

  inside = Point { latitude: -17_000_000, longitude: each(180_000_000, -180_000_000) }
  expect shown(lookups.chain("B", "A", inside)) == "B -> A by f reversed (700 mm)"

  outside = Point { latitude: -17_000_000, longitude: 175_000_000 }
  expect "{lookups.no_chain("B", "A", outside)}"
    == "no chain from B to A for this point; rejected B -> A by f reversed (700 mm): "
      + "the point is west of its area of use, 21°S to 12°S and 176°E to 178°W"
}
