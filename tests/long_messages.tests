// Which ten hops the message of a NoChain shows.

import datum_chain { NoChain, Published }
import ./catalogues { entry, forward, hub, north_of_paris, outside_britain, shown }
import ./fake_lookups { one_lookup, two_lookups }

// One rejected hop from A to each of these systems, with its position as its code.
fn rejected_hops_to(ends: Str) -> List<Published> {
  systems = ends.words().list()
  List.filled_by(systems.size, at => entry("{at}", "A", systems[at], 1, area: north_of_paris))
}

fn parts_for(problem: NoChain, positions: [Int]) -> Text {
  positions.map(at => "; rejected {problem.rejected[at]}").join("")
}

test "a message shows up to ten hops in the order that they're reported" {
  problem = one_lookup(rejected_hops_to("B B B Z B B B B B Z")).no_chain("A", "Z")
  expect "{problem}"
    == "no chain from A to Z for this point" + parts_for(problem, [0, 1, 2, 3, 4, 5, 6, 7, 8, 9])
}

test "of more than ten, a message shows those that end at the target first, and counts the rest" {
  catalogue = rejected_hops_to("B B B Z B B B B B B Z")
  problem = one_lookup(catalogue).no_chain("A", "Z")
  expect problem.rejected.map(rejection => rejection.hop) == catalogue.map(forward)

  shown = parts_for(problem, [3, 10, 0, 1, 2, 4, 5, 6, 7, 8])
  expect "{problem}" == "no chain from A to Z for this point{shown}; and 1 more"
}

test "a message shows only ten, even if more would end at the target" {
  problem = one_lookup(rejected_hops_to("B Z Z Z Z Z Z Z Z Z Z Z")).no_chain("A", "Z")
  shown = parts_for(problem, [1, 2, 3, 4, 5, 6, 7, 8, 9, 10])
  expect "{problem}" == "no chain from A to Z for this point{shown}; and 2 more"
}

test "one-way hops count toward the ten, and the point is blamed even for a hop not shown" {
  elsewhere = entry("ab", "A", "B", 1, area: north_of_paris)
  one_way = List.filled_by(10, i => entry("{i}", "Z", "A", 1))
  reasons = one_way.map(published => {
    "; rejected A -> Z by {published.transformation.code} reversed: it can't be run backward"
  })

  expect "{two_lookups(one_way + [elsewhere]).no_chain("A", "Z")}"
    == "no chain from A to Z for this point{reasons.join("")}; and 1 more"
  expect "{two_lookups(one_way + [entry("ya", "Y", "A", 1)]).no_chain("A", "Z")}"
    == "no chain from A to Z{reasons.join("")}; and 1 more"
}

test "of more than ten, each group has the hops that an area rejected first" {
  catalogue = List.filled(9, entry("1", "Y", "A", 1)) + [
    entry("2", "Z", "A", 1),
    entry("3", "A", "B", 1, area: north_of_paris),
    entry("4", "A", "Z", 1, area: north_of_paris),
  ]

  problem = two_lookups(catalogue).no_chain("A", "Z")
  expect "{problem}"
    == "no chain from A to Z for this point; rejected {problem.rejected[1]}"
      + "; rejected {problem.one_way[9]}; rejected {problem.rejected[0]}"
      + "; rejected {problem.one_way[0]}".repeat(7)
      + "; and 2 more"
}

test "a hub's failure holds every rejection, and shows the one for the target first" {
  problem = two_lookups(hub()).no_chain("WGS84", "S700")
  rejections = List.filled_by(1200, i => {
    "WGS84 -> S{i + 1} by t{i + 1} reversed (1000 mm): {outside_britain}"
  })

  expect problem.rejected.map(rejection => "{rejection}") == rejections
  expect "{problem}"
    == "no chain from WGS84 to S700 for this point; rejected {rejections[699]}; rejected "
      + rejections[..9].join("; rejected ")
      + "; and 1190 more"
}
