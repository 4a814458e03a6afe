// Planning with a second lookup, so that hops may run backward.

import datum_chain {
  Area, Chain, Hop, Millimetres, NoChain, OneWay, Point, Published, Transformation,
}
import ./catalogues { entry, forward, north_of_paris, shown }
import ./fake_lookups { Lookups, Outage, one_lookup, two_lookups }

const britain = Area { south: 49_000_000, north: 61_000_000, west: -9_000_000, east: 2_000_000 }
const london = Point { latitude: 51_500_000, longitude: -120_000 }

const british_datums: List<Published> = [
  entry("ostn15", "OSGB36", "ETRS89", 30, backward_mm: 40, area: britain),
  entry("helmert", "OSGB36", "WGS84", 2000, backward_mm: 2000, area: britain),
  entry("null", "ETRS89", "WGS84", 1000, backward_mm: 1000),
  entry("mean", "ED50", "WGS84", 10_000),
]

const outside_britain = "the point is southeast of its area of use, 49°N to 61°N and 9°W to 2°E"

test "a GPS fix gets to a British map by two backward hops" {
  chain = two_lookups(british_datums).chain("WGS84", "OSGB36", london)
  expect chain.accuracy_mm == 1040
  expect shown(chain)
    == "WGS84 -> ETRS89 by null reversed (1000 mm), ETRS89 -> OSGB36 by ostn15 reversed (40 mm)"
}

test "a backward hop has its published code, and its systems and accuracy as travelled" {
  transformation = Transformation {
    code: "ostn15",
    to: "OSGB36",
    accuracy_mm: 40,
    area: britain,
    backward_accuracy_mm: 30,
  }

  expect two_lookups(british_datums).chain("ETRS89", "OSGB36", london).hops
    == [Hop { from: "ETRS89", transformation, is_backward: true }]
}

test "the published way is still forward" {
  expect two_lookups(british_datums).chain("OSGB36", "WGS84", london)
    == Chain { hops: [forward(british_datums[0]), forward(british_datums[2])], accuracy_mm: 1030 }
}

test "without a second lookup, nothing runs backward" {
  expect one_lookup(british_datums).chain("WGS84", "OSGB36", london) fails NoChain(problem)
    and "{problem}" == "no chain from WGS84 to OSGB36: the catalogue doesn't link them"
}

test "a chain may mix directions" {
  chain = two_lookups(british_datums).chain("ED50", "OSGB36", london)
  expect chain.accuracy_mm == 11_040
  expect chain.hops.map(step => (step.transformation.code, step.is_backward))
    == [("mean", false), ("null", true), ("ostn15", true)]
}

test "a backward hop is rejected for its area, like a forward one" {
  expect "{two_lookups(british_datums).no_chain("ED50", "OSGB36")}"
    == "no chain from ED50 to OSGB36 for this point"
      + "; rejected WGS84 -> OSGB36 by helmert reversed (2000 mm): {outside_britain}"
      + "; rejected ETRS89 -> OSGB36 by ostn15 reversed (40 mm): {outside_britain}"
}

const mean_is_one_way = "; rejected WGS84 -> ED50 by mean reversed: it can't be run backward"

test "a one-way transformation is reported, and the point isn't blamed for it" {
  problem = two_lookups(british_datums).no_chain("OSGB36", "ED50", london)
  expect "{problem}" == "no chain from OSGB36 to ED50{mean_is_one_way}"

  mean = OneWay { published: british_datums[3] }
  expect problem == NoChain { source: "OSGB36", target: "ED50", rejected: [], one_way: [mean] }
}

test "one-way transformations come after the hops that an area rejected" {
  expect "{two_lookups(british_datums).no_chain("WGS84", "ED50")}"
    == "no chain from WGS84 to ED50 for this point"
      + "; rejected WGS84 -> OSGB36 by helmert reversed (2000 mm): {outside_britain}"
      + "; rejected ETRS89 -> OSGB36 by ostn15 reversed (40 mm): {outside_britain}"
      + mean_is_one_way
}

test "a one-way transformation is only reported if that alone keeps the point from a system" {
  catalogue = [
    entry("ab", "A", "B", 1),
    entry("to-b", "Z", "B", 1),
    entry("from-a-system-that's-reached-later", "B", "A", 1),
    entry("for-elsewhere", "Z", "A", 1, area: north_of_paris),
    entry("out-of-reach", "Z", "Y", 1),
    entry("to-a", "Y", "A", 1),
  ]

  problem = two_lookups(catalogue).no_chain("A", "Z")
  expect problem.rejected.is_empty()
  expect problem.one_way.map(one_way => one_way.published.transformation.code) == ["to-a", "to-b"]
}

test "both kinds count toward the ten, and the point is blamed even for a hop that isn't shown" {
  elsewhere = entry("ab", "A", "B", 1, area: north_of_paris)
  one_way = List.filled_by(10, i => entry("{i}", "Z", "A", 1))
  reasons = one_way.map(published => {
    "; rejected A -> Z by {published.transformation.code} reversed: it can't be run backward"
  })

  expect "{two_lookups(one_way + [elsewhere]).no_chain("A", "Z")}"
    == "no chain from A to Z for this point{reasons.join("")}; and 1 more"
  expect "{two_lookups(one_way + [entry("ya", "Y", "A", 1)]).no_chain("A", "Z")}"
    == "no chain from A to Z{reasons.join("")}; and 1 more"
}

test "of more than ten, each group has the hops that an area rejected first" {
  catalogue = List.filled(9, entry("1", "Y", "A", 1)) + [
    entry("2", "Z", "A", 1),
    entry("3", "A", "B", 1, area: north_of_paris),
    entry("4", "A", "Z", 1, area: north_of_paris),
  ]

  problem = two_lookups(catalogue).no_chain("A", "Z")
  expect "{problem}"
    == "no chain from A to Z for this point; rejected {problem.rejected[1]}"
      + "; rejected {problem.one_way[9]}; rejected {problem.rejected[0]}"
      + "; rejected {problem.one_way[0]}".repeat(7)
      + "; and 2 more"
}

test "a mistyped target isn't blamed on the point, though the failure keeps its rejections" {
  problem = two_lookups(british_datums).no_chain("ED50", "WSG84")
  expect problem.is_target_unknown
  expect "{problem}" == "no chain from ED50 to WSG84: the catalogue doesn't know WSG84"
  expect problem.rejected == two_lookups(british_datums).no_chain("ED50", "OSGB36").rejected
  expect two_lookups(british_datums).no_chain("WGS84", "WSG84").one_way.size == 1
}

test "a target is known if either lookup lists anything for it" {
  catalogue = [each(entry("yz", "Y", "Z", 1, area: north_of_paris), entry("zy", "Z", "Y", 1))]
  expect "{two_lookups(catalogue).no_chain("A", "Z")}"
    == "no chain from A to Z: the catalogue doesn't link them"
}

test "a target is known if a reported hop ends there, though neither lookup lists anything" {
  first = [entry("az", "A", "Z", 1, area: north_of_paris)]
  expect not Lookups { first, second: [] }.no_chain("A", "Z").is_target_unknown

  second = [
    each(entry("za", "Z", "A", 1), entry("za", "Z", "A", 1, backward_mm: 1, area: north_of_paris)),
  ]

  expect not Lookups { first: [], second }.no_chain("A", "Z").is_target_unknown
}

fn a_to_b(catalogue: [Published]) -> Text { shown(two_lookups(catalogue).chain("A", "B")) }

fn b_to_a(backward_accuracy_mm: Millimetres) -> Published {
  entry("a", "B", "A", 9, backward_mm: backward_accuracy_mm)
}

test "fewer backward hops count before the code, and after the error and the hops" {
  z = entry("z", "A", "B", 5, backward_mm: 7)
  expect a_to_b([z, b_to_a(5)]) == "A -> B by z (5 mm)"
  expect a_to_b([z, b_to_a(4)]) == "A -> B by a reversed (4 mm)"
  expect a_to_b([entry("1", "A", "C", 2), entry("2", "C", "B", 3), b_to_a(5)])
    == "A -> B by a reversed (5 mm)"
}

test "of a transformation's entries, the most accurate backward wins, in any order" {
  best = entry("t", "A", "B", 5, backward_mm: 6)
  var catalogue: List<Published> = [
    entry("t", "A", "B", 5),
    entry("t", "A", "B", 5, backward_mm: 7),
    best,
  ]
  catalogue.rotate_left(each(0..3))
  if each(false, true) { catalogue.reverse() }
  expect two_lookups(catalogue).chain("A", "B").hops == [forward(best)]
}

fn hub() -> List<Published> {
  List.filled_by(
    1200,
    i => entry("t{i + 1}", "S{i + 1}", "WGS84", 1000, backward_mm: 1000, area: britain),
  )
}

test "a hub's failure holds every rejection, and shows the one for the target first" {
  problem = two_lookups(hub()).no_chain("WGS84", "S700")
  rejections = List.filled_by(1200, i => {
    "WGS84 -> S{i + 1} by t{i + 1} reversed (1000 mm): {outside_britain}"
  })

  expect problem.rejected.map(rejection => "{rejection}") == rejections
  expect "{problem}"
    == "no chain from WGS84 to S700 for this point; rejected {rejections[699]}; rejected "
      + rejections[..9].join("; rejected ")
      + "; and 1190 more"
}

test "a chain goes into a hub and back out of it" {
  chain = two_lookups(hub()).chain("S1", "S700", london)
  expect chain.accuracy_mm == 2000
  expect shown(chain) == "S1 -> WGS84 by t1 (1000 mm), WGS84 -> S700 by t700 reversed (1000 mm)"
}

test "the second lookup's failure reaches the caller, unless the chain is found first" {
  lookups = two_lookups(british_datums).failing(:second, ["WGS84"])
  expect lookups.chain("ED50", "OSGB36", london) fails Outage { lookup: :second, system: "WGS84" }
  expect lookups.chain("ED50", "WGS84", london)
    == Chain { hops: [forward(british_datums[3])], accuracy_mm: 10_000 }
}
