import datum_chain { Area, Hop, NoChain, Rejection }
import ./catalogues { further_north, hop, plan_in }

const further_west = Area { south: 0, north: 10, west: -2_500_000, east: 4 }

fn failure(catalogue: [Hop], source: Str, target: Str) -> NoChain {
  _ = plan_in(catalogue, source, target) catch e { return e }
  panic("a chain was found")
}

test "it reports each rejected hop that the point could get to, and no others" {
  direct = hop("az", "A", "Z", 1, further_north)
  onward = hop("bc", "B", "C", 1, further_west)
  back = hop("ba", "B", "A", 1, further_north)
  out_of_reach = hop("cz", "C", "Z", 1, further_north)
  catalogue = [out_of_reach, onward, back, hop("ab", "A", "B", 1), direct]

  rejected: List<Rejection> = [
    Rejection { hop: direct, direction: :south },
    Rejection { hop: onward, direction: :east },
    Rejection { hop: back, direction: :south },
  ]

  expect failure(catalogue, "A", "Z") == NoChain { source: "A", target: "Z", rejected }
}

test "a hop is reported once, however many ways lead to it" {
  catalogue = [hop("1", "A", "B", 1), hop("2", "A", "B", 2), hop("3", "B", "Z", 1, further_north)]
  expect failure(catalogue, "A", "Z").rejected.size == 1
}

test "a hop that's listed twice is reported twice" {
  twice = hop("1", "A", "Z", 1, further_north)
  catalogue = [twice, twice, hop("2", "A", "Z", 1, further_west), twice]
  expect failure(catalogue, "A", "Z").rejected.map(rejection => rejection.hop) == catalogue
}

test "the message names each rejected hop and the reason" {
  catalogue = [hop("1", "A", "Z", 20, further_north), hop("2", "A", "Z", 300, further_west)]
  expect "{failure(catalogue, "A", "Z")}".split_text("; ").list() == [
    "no chain from A to Z for this point",
    "rejected A -> Z by 1 (20 mm): the point is south of its area of use, "
      + "0.000006°N to 0.00001°N and 0°E to 0.00001°E",
    "rejected A -> Z by 2 (300 mm): the point is east of its area of use, "
      + "0°N to 0.00001°N and 2.5°W to 0.000004°E",
  ]
}

test "systems that aren't linked at all have no rejected hops" {
  problem = failure([hop("ab", "A", "B", 1)], "A", "Z")
  expect problem.rejected.is_empty()
  expect "{problem}" == "no chain from A to Z: the catalogue doesn't link them"
}

// One rejected hop from A to each of these systems, with its position as its code.
fn rejected_hops_to(ends: Str) -> List<Hop> {
  systems = ends.words().list()
  List.filled_by(systems.size, at => hop("{at}", "A", systems[at], 1, further_north))
}

fn parts_for(problem: NoChain, positions: [Int]) -> Text {
  positions.map(at => "; rejected {problem.rejected[at]}").join("")
}

test "a message shows up to ten hops in the order that they're reported" {
  problem = failure(rejected_hops_to("B B B Z B B B B B Z"), "A", "Z")
  expect "{problem}"
    == "no chain from A to Z for this point" + parts_for(problem, [0, 1, 2, 3, 4, 5, 6, 7, 8, 9])
}

test "of more than ten, it shows those that end at the target first, and counts the rest" {
  catalogue = rejected_hops_to("B B B Z B B B B B B Z")
  problem = failure(catalogue, "A", "Z")
  expect problem.rejected.map(rejection => rejection.hop) == catalogue

  shown = parts_for(problem, [3, 10, 0, 1, 2, 4, 5, 6, 7, 8])
  expect "{problem}" == "no chain from A to Z for this point{shown}; and 1 more"
}

test "it shows only ten, even if more would end at the target" {
  problem = failure(rejected_hops_to("B Z Z Z Z Z Z Z Z Z Z Z"), "A", "Z")
  shown = parts_for(problem, [1, 2, 3, 4, 5, 6, 7, 8, 9, 10])
  expect "{problem}" == "no chain from A to Z for this point{shown}; and 2 more"
}
