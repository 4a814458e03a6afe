import datum_chain { Area, NoChain, Published, Rejection }
import ./catalogues { entry, europe, forward, north_of_paris, shown }
import ./fake_lookups { one_lookup }

const west_of_paris = Area { ..europe, west: -2_500_000, east: 4 }

test "it reports each rejected hop that the point could get to, and no others" {
  direct = entry("az", "A", "Z", 1, area: north_of_paris)
  onward = entry("bc", "B", "C", 1, area: west_of_paris)
  back = entry("ba", "B", "A", 1, area: north_of_paris)
  out_of_reach = entry("cz", "C", "Z", 1, area: north_of_paris)
  catalogue = [out_of_reach, onward, back, entry("ab", "A", "B", 1), direct]

  rejected: List<Rejection> = [
    Rejection { hop: forward(direct), direction: :south },
    Rejection { hop: forward(onward), direction: :east },
    Rejection { hop: forward(back), direction: :south },
  ]

  expect one_lookup(catalogue).no_chain("A", "Z") == NoChain { source: "A", target: "Z", rejected }
}

test "a hop is reported once, however many ways lead to it" {
  catalogue = [
    entry("1", "A", "B", 1),
    entry("2", "A", "B", 2),
    entry("3", "B", "Z", 1, area: north_of_paris),
  ]
  expect one_lookup(catalogue).no_chain("A", "Z").rejected.size == 1
}

test "a hop that's listed twice is reported twice" {
  twice = entry("1", "A", "Z", 1, area: north_of_paris)
  catalogue = [twice, twice, entry("2", "A", "Z", 1, area: west_of_paris), twice]
  expect one_lookup(catalogue).no_chain("A", "Z").rejected.map(rejection => rejection.hop)
    == catalogue.map(forward)
}

test "the message names each rejected hop and the reason" {
  catalogue = [
    entry("1", "A", "Z", 20, area: north_of_paris),
    entry("2", "A", "Z", 300, area: west_of_paris),
  ]
  expect "{one_lookup(catalogue).no_chain("A", "Z")}".split_text("; ").list() == [
    "no chain from A to Z for this point",
    "rejected A -> Z by 1 (20 mm): the point is south of its area of use, "
      + "50°N to 72°N and 11°W to 32°E",
    "rejected A -> Z by 2 (300 mm): the point is east of its area of use, "
      + "34°N to 72°N and 2.5°W to 0.000004°E",
  ]
}

test "systems that aren't linked at all have no rejected hops" {
  problem = one_lookup([entry("ab", "A", "B", 1)]).no_chain("A", "Z")
  expect problem.rejected.is_empty()
  expect "{problem}" == "no chain from A to Z: the catalogue doesn't link them"
}

// One rejected hop from A to each of these systems, with its position as its code.
fn rejected_hops_to(ends: Str) -> List<Published> {
  systems = ends.words().list()
  List.filled_by(systems.size, at => entry("{at}", "A", systems[at], 1, area: north_of_paris))
}

fn parts_for(problem: NoChain, positions: [Int]) -> Text {
  positions.map(at => "; rejected {problem.rejected[at]}").join("")
}

test "a message shows up to ten hops in the order that they're reported" {
  problem = one_lookup(rejected_hops_to("B B B Z B B B B B Z")).no_chain("A", "Z")
  expect "{problem}"
    == "no chain from A to Z for this point" + parts_for(problem, [0, 1, 2, 3, 4, 5, 6, 7, 8, 9])
}

test "of more than ten, it shows those that end at the target first, and counts the rest" {
  catalogue = rejected_hops_to("B B B Z B B B B B B Z")
  problem = one_lookup(catalogue).no_chain("A", "Z")
  expect problem.rejected.map(rejection => rejection.hop) == catalogue.map(forward)

  shown = parts_for(problem, [3, 10, 0, 1, 2, 4, 5, 6, 7, 8])
  expect "{problem}" == "no chain from A to Z for this point{shown}; and 1 more"
}

test "it shows only ten, even if more would end at the target" {
  problem = one_lookup(rejected_hops_to("B Z Z Z Z Z Z Z Z Z Z Z")).no_chain("A", "Z")
  shown = parts_for(problem, [1, 2, 3, 4, 5, 6, 7, 8, 9, 10])
  expect "{problem}" == "no chain from A to Z for this point{shown}; and 2 more"
}
