// What a NoChain reports, and its message. long_messages.tests has those with many reports.

import datum_chain { Area, Chain, NoChain, OneWay, Rejection }
import ./catalogues {
  british_datums, entry, europe, forward, london, north_of_paris, outside_britain, shown,
}
import ./fake_lookups { Lookups, one_lookup, two_lookups }

const west_of_paris = Area { ..europe, west: -2_500_000, east: 4 }

test "it reports each rejected hop that the point could get to, and no others" {
  direct = entry("az", "A", "Z", 1, area: north_of_paris)
  onward = entry("bc", "B", "C", 1, area: west_of_paris)
  back = entry("ba", "B", "A", 1, area: north_of_paris)
  out_of_reach = entry("cz", "C", "Z", 1, area: north_of_paris)
  catalogue = [out_of_reach, onward, back, entry("ab", "A", "B", 1), direct]

  rejected: List<Rejection> = [
    Rejection { hop: forward(direct), direction: :south },
    Rejection { hop: forward(onward), direction: :east },
    Rejection { hop: forward(back), direction: :south },
  ]

  expect one_lookup(catalogue).no_chain("A", "Z") == NoChain { source: "A", target: "Z", rejected }
}

test "a hop is reported once, however many ways lead to it" {
  catalogue = [
    entry("1", "A", "B", 1),
    entry("2", "A", "B", 2),
    entry("3", "B", "Z", 1, area: north_of_paris),
  ]
  expect one_lookup(catalogue).no_chain("A", "Z").rejected.size == 1
}

test "a hop that's listed twice is reported twice" {
  twice = entry("1", "A", "Z", 1, area: north_of_paris)
  catalogue = [twice, twice, entry("2", "A", "Z", 1, area: west_of_paris), twice]
  expect one_lookup(catalogue).no_chain("A", "Z").rejected.map(rejection => rejection.hop)
    == catalogue.map(forward)
}

test "the message names each rejected hop and the reason" {
  catalogue = [
    entry("1", "A", "Z", 20, area: north_of_paris),
    entry("2", "A", "Z", 300, area: west_of_paris),
  ]
  expect "{one_lookup(catalogue).no_chain("A", "Z")}".split_text("; ").list() == [
    "no chain from A to Z for this point",
    "rejected A -> Z by 1 (20 mm): the point is south of its area of use, "
      + "50°N to 72°N and 11°W to 32°E",
    "rejected A -> Z by 2 (300 mm): the point is east of its area of use, "
      + "34°N to 72°N and 2.5°W to 0.000004°E",
  ]
}

test "systems that aren't linked at all have no rejected hops" {
  problem = one_lookup([entry("ab", "A", "B", 1)]).no_chain("A", "Z")
  expect problem.rejected.is_empty()
  expect "{problem}" == "no chain from A to Z: the catalogue doesn't link them"
}

test "a backward hop is rejected for its area, like a forward one" {
  expect "{two_lookups(british_datums).no_chain("ED50", "OSGB36")}"
    == "no chain from ED50 to OSGB36 for this point"
      + "; rejected WGS84 -> OSGB36 by helmert reversed (2000 mm): {outside_britain}"
      + "; rejected ETRS89 -> OSGB36 by ostn15 reversed (40 mm): {outside_britain}"
}

const mean_is_one_way = "; rejected WGS84 -> ED50 by mean reversed: it can't be run backward"

test "a one-way transformation is reported, and the point isn't blamed for it" {
  problem = two_lookups(british_datums).no_chain("OSGB36", "ED50", london)
  expect "{problem}" == "no chain from OSGB36 to ED50{mean_is_one_way}"

  mean = OneWay { published: british_datums[3] }
  expect problem == NoChain { source: "OSGB36", target: "ED50", rejected: [], one_way: [mean] }
}

test "one-way transformations come after the hops that an area rejected" {
  expect "{two_lookups(british_datums).no_chain("WGS84", "ED50")}"
    == "no chain from WGS84 to ED50 for this point"
      + "; rejected WGS84 -> OSGB36 by helmert reversed (2000 mm): {outside_britain}"
      + "; rejected ETRS89 -> OSGB36 by ostn15 reversed (40 mm): {outside_britain}"
      + mean_is_one_way
}

test "a one-way transformation is only reported if that alone keeps the point from a system" {
  catalogue = [
    entry("ab", "A", "B", 1),
    entry("to-b", "Z", "B", 1),
    entry("from-a-system-that's-reached-later", "B", "A", 1),
    entry("for-elsewhere", "Z", "A", 1, area: north_of_paris),
    entry("out-of-reach", "Z", "Y", 1),
    entry("to-a", "Y", "A", 1),
  ]

  problem = two_lookups(catalogue).no_chain("A", "Z")
  expect problem.rejected.is_empty()
  expect problem.one_way.map(one_way => one_way.published.transformation.code) == ["to-a", "to-b"]
}

test "a mistyped target isn't blamed on the point, though the failure keeps its rejections" {
  problem = two_lookups(british_datums).no_chain("ED50", "WSG84")
  expect problem.is_target_unknown
  expect "{problem}" == "no chain from ED50 to WSG84: the catalogue doesn't know WSG84"
  expect problem.rejected == two_lookups(british_datums).no_chain("ED50", "OSGB36").rejected
  expect two_lookups(british_datums).no_chain("WGS84", "WSG84").one_way.size == 1
}

test "a target is known if either lookup lists anything for it" {
  catalogue = [each(entry("yz", "Y", "Z", 1, area: north_of_paris), entry("zy", "Z", "Y", 1))]
  expect "{two_lookups(catalogue).no_chain("A", "Z")}"
    == "no chain from A to Z: the catalogue doesn't link them"
}

test "a target is known if a reported hop ends there, though neither lookup lists anything" {
  first = [entry("az", "A", "Z", 1, area: north_of_paris)]
  expect not Lookups { first, second: [] }.no_chain("A", "Z").is_target_unknown

  second = [
    each(entry("za", "Z", "A", 1), entry("za", "Z", "A", 1, backward_mm: 1, area: north_of_paris)),
  ]

  expect not Lookups { first: [], second }.no_chain("A", "Z").is_target_unknown
}

test "a target is called unknown if the second lookup leaves out the one-way hop to it" {
  lookups = two_lookups([entry("bz", "B", "Z", 5)])
  expect "{lookups.no_chain("A", "Z")}" == "no chain from A to Z: the catalogue doesn't link them"

  without_bz = Lookups { ..lookups, second: [] }
  expect "{without_bz.no_chain("A", "Z")}" == "no chain from A to Z: the catalogue doesn't know Z"
  expect shown(without_bz.chain("B", "Z")) == "B -> Z by bz (5 mm)"
}

test "an unlisted source is never called unknown, and needs no hops to get to itself" {
  lookups = two_lookups([entry("p", "A", "B", 1, backward_mm: 2)])
  expect "{lookups.no_chain("Q", "B")}" == "no chain from Q to B: the catalogue doesn't link them"
  expect "{lookups.no_chain("Q", "Z")}" == "no chain from Q to Z: the catalogue doesn't know Z"
  expect lookups.chain("Q", "Q") == Chain { hops: [], accuracy_mm: 0 }
}

test "a transformation from a system to itself is rejected forward and then backward" {
  area = Area { south: 0, north: 1_000_000, west: 0, east: 1_000_000 }
  catalogue = [
    entry("epoch", "A", "A", 3, backward_mm: 4, area: area),
    entry("yz", "Y", "Z", 1, backward_mm: 1),
  ]

  problem = two_lookups(catalogue).no_chain("A", "Z")
  expect problem.rejected.map(rejection => ("{rejection.hop}", rejection.direction))
    == [("A -> A by epoch (3 mm)", :northeast), ("A -> A by epoch reversed (4 mm)", :northeast)]
}
