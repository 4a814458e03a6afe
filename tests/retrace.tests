// Retracing a chain for the way home.

import datum_chain { Chain, Gap, Hop, NoWayHome, OneWay, Published, retrace }
import ./catalogues { codes, entry, forward, north_of_paris, shown }
import ./fake_lookups { Lookups, one_lookup, two_lookups }

const via_etrs89: List<Published> = [
  entry("ostn15", "OSGB36", "ETRS89", 30, backward_mm: 40),
  entry("null", "ETRS89", "WGS84", 1000, backward_mm: 1000),
  entry("sea", "ED50", "ETRS89", 1000, backward_mm: 1500),
]

test "forward hops go home backward, whether they were planned with one lookup or two" {
  outward = each(
    two_lookups(via_etrs89).chain("OSGB36", "WGS84"),
    one_lookup(via_etrs89).chain("OSGB36", "WGS84"),
  )
  expect outward.accuracy_mm == 1030

  home = retrace(outward)
  expect home.accuracy_mm == 1040
  expect shown(home)
    == "WGS84 -> ETRS89 by null reversed (1000 mm), ETRS89 -> OSGB36 by ostn15 reversed (40 mm)"
}

test "a backward hop goes home forward, and the way home retraces to the first chain" {
  outward = two_lookups(via_etrs89).chain("ED50", "OSGB36")
  expect outward.accuracy_mm == 1040
  expect shown(outward)
    == "ED50 -> ETRS89 by sea (1000 mm), ETRS89 -> OSGB36 by ostn15 reversed (40 mm)"

  home = retrace(outward)
  expect home.accuracy_mm == 1530
  expect shown(home)
    == "OSGB36 -> ETRS89 by ostn15 (30 mm), ETRS89 -> ED50 by sea reversed (1500 mm)"
  expect home.hops == [
    forward(via_etrs89[0]),
    Hop { ..forward(entry("sea", "ETRS89", "ED50", 1500, backward_mm: 1000)), is_backward: true },
  ]
  expect retrace(home) == outward
}

test "a chain with no hops retraces to itself" {
  outward = two_lookups(via_etrs89).chain("ED50", "ED50")
  expect outward == Chain { hops: [], accuracy_mm: 0 }
  expect retrace(outward) == outward
}

test "the way home keeps its transformation, though planning finds a more accurate one" {
  catalogue = [
    entry("grid", "A", "B", 200, backward_mm: 900),
    entry("shift", "A", "B", 500, backward_mm: 500),
  ]
  outward = two_lookups(catalogue).chain("A", "B")
  expect codes(outward) == "grid"
  expect shown(retrace(outward)) == "B -> A by grid reversed (900 mm)"
  expect shown(two_lookups(catalogue).chain("B", "A")) == "B -> A by shift reversed (500 mm)"
}

test "the way home keeps its transformations, though planning breaks the tie the other way" {
  catalogue = [
    entry("a", "A", "C", 5, backward_mm: 5),
    entry("z", "C", "B", 5, backward_mm: 5),
    entry("y", "A", "D", 5, backward_mm: 5),
    entry("b", "D", "B", 5, backward_mm: 5),
  ]

  outward = two_lookups(catalogue).chain("A", "B")
  expect codes(outward) == "y b"

  home = retrace(outward)
  expect home.accuracy_mm == 10
  expect shown(home) == "B -> D by b reversed (5 mm), D -> A by y reversed (5 mm)"
  expect shown(two_lookups(catalogue).chain("B", "A"))
    == "B -> C by z reversed (5 mm), C -> A by a reversed (5 mm)"
}

test "the way home's accuracy is exact, even if it's too large for an Int" {
  worst_mm = 9_223_372_036_854_775_807
  catalogue = [
    entry("p", "A", "B", 1, backward_mm: worst_mm),
    entry("q", "B", "C", 1, backward_mm: worst_mm),
    entry("r", "C", "D", 1, backward_mm: worst_mm),
  ]

  outward = two_lookups(catalogue).chain("A", "D")
  expect outward.accuracy_mm == 3

  home = retrace(outward)
  expect home.accuracy_mm == 27_670_116_110_564_327_421
  expect codes(home) == "r q p" and home.hops.all(step => step.is_backward)
  expect retrace(home) == outward
}

test "a one-way transformation is never run backward, nor left for another way home" {
  mean = entry("mean", "ED50", "ETRS89", 900)
  catalogue = via_etrs89 + [mean]
  outward = two_lookups(catalogue).chain("ED50", "OSGB36")
  expect codes(outward) == "mean ostn15"

  expect retrace(outward) fails NoWayHome(problem)
    and problem == NoWayHome { one_way: [OneWay { published: mean }], gap: none }
    and "{problem}"
      == "the chain can't be retraced"
        + "; rejected ETRS89 -> ED50 by mean reversed: it can't be run backward"

  expect codes(two_lookups(catalogue).chain("OSGB36", "ED50")) == "ostn15 sea"
}

test "the failure holds every one-way transformation, last first, and its message shows ten" {
  (count, ending) = each((10, ""), (11, "; and 1 more"), (25, "; and 15 more"))
  catalogue = List.filled_by(count, i => entry("t{i}", "{i}", "{i + 1}", 1))
  reasons = List
    .filled_by(count, i => {
      "; rejected {i + 1} -> {i} by t{i} reversed: it can't be run backward"
    })
    .reversed()

  expect retrace(two_lookups(catalogue).chain("0", "{count}")) fails NoWayHome(problem)
    and problem.one_way.map(one_way => "; rejected {one_way}") == reasons
    and "{problem}" == "the chain can't be retraced{reasons[..10].join("")}{ending}"
}

test "if the lookups disagree, a hop goes home by the entry that it was planned from" {
  lookups = Lookups {
    first: [entry("t", "A", "B", 1, backward_mm: 2)],
    second: [entry("t", "A", "B", 3, backward_mm: 4)],
  }

  expect shown(retrace(lookups.chain("A", "B"))) == "B -> A by t reversed (2 mm)"
  expect shown(retrace(lookups.chain("B", "A"))) == "A -> B by t (3 mm)"

  one_way_in_first = Lookups { ..lookups, first: [entry("t", "A", "B", 1)] }
  expect retrace(one_way_in_first.chain("A", "B")) fails NoWayHome { .. }
}

const p = entry("p", "A", "B", 1, backward_mm: 2)
const q = entry("q", "B", "C", 1, backward_mm: 2)
const r = entry("r", "C", "D", 1, backward_mm: 2)

fn by_hand(entries: [Published]) -> Chain {
  Chain { hops: entries.map(forward), accuracy_mm: entries.size }
}

test "a chain that has lost its middle hop is refused, whether or not it has a one-way hop" {
  expect retrace(by_hand([p, each(r, entry("r", "C", "D", 1))])) fails NoWayHome(problem)
    and problem == NoWayHome { one_way: [], gap: Gap { after_hop: 1, from: "B", to: "C" } }
    and "{problem}" == "the chain can't be retraced; hop 1 ends at B, but hop 2 starts at C"
}

test "the first gap is the one that's named" {
  expect retrace(by_hand([p, q, p, r])) fails NoWayHome(problem)
    and "{problem}" == "the chain can't be retraced; hop 2 ends at C, but hop 3 starts at A"
}

test "a chain that's built by hand without a gap is retraced" {
  home = retrace(by_hand([p, q, r]))
  expect home.accuracy_mm == 6
  expect codes(home) == "r q p" and home.hops.all(step => step.is_backward)
}

test "nothing else is checked, such as the total, the areas or a system that's visited twice" {
  elsewhere = entry("s", "B", "A", 1, backward_mm: 2, area: north_of_paris)
  expect shown(retrace(Chain { hops: [forward(p), forward(elsewhere)], accuracy_mm: 999 }))
    == "A -> B by s reversed (2 mm), B -> A by p reversed (2 mm)"
}

test "a gap before the last hop is named, and so is one that's only a code's case" {
  expect retrace(by_hand([p, q, r, p])) fails NoWayHome(problem)
    and "{problem}" == "the chain can't be retraced; hop 3 ends at D, but hop 4 starts at A"

  expect retrace(by_hand([p, Published { ..q, from: "b" }])) fails NoWayHome(problem)
    and "{problem}" == "the chain can't be retraced; hop 1 ends at B, but hop 2 starts at b"
}
