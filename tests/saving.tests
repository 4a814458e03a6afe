// Writing and reading a caller's records as JSON.

import datum_chain { Area, Chain, Hop, NoWayHome, Point, Published, Transformation, retrace }
import json { Json }
import ./catalogues { entry, forward, paris }
import ./fake_lookups { two_lookups }

data Job is Json { name: Text, point: Point, chain: Chain }

const worst_mm = 9_223_372_036_854_775_807

const catalogue: List<Published> = [
  entry("p", "A", "B", 1, backward_mm: worst_mm),
  entry("q", "B", "C", 1, backward_mm: worst_mm),
  entry("r", "C", "D", 1, backward_mm: worst_mm),
  entry("s", "D", "E", 1),
]

fn job(source: Str, target: Str) -> Job {
  Job { name: "bridge", point: paris, chain: two_lookups(catalogue).chain(source, target) }
}

test "a saved job reads back equal, and so does its way home" {
  outward = job("A", "D")
  read_back = json.decode<Job>(json.encode(outward))
  expect read_back == outward

  home = Job { ..read_back, chain: retrace(read_back.chain) }
  expect home.chain.accuracy_mm == 27_670_116_110_564_327_421
  expect json.decode<Job>(json.encode(home)) == home
}

test "a chain with a one-way hop, or with no hops, reads back equal" {
  saved = job("A", each("E", "A"))
  expect json.decode<Job>(json.encode(saved)) == saved
}

data Parts is Json { job: Job, hop: Hop, transformation: Transformation, area: Area }

test "any record of these types reads back equal" (parts: Parts) {
  expect json.decode_strict<Parts>(json.encode(parts)) == parts
}

test "each value is written by its parts, and not as it prints" {
  expect json.encode(job("B", "A"))
    == `{"name":"bridge","point":{"latitude":48850000,"longitude":2350000},"chain":{"hops":[`
      + `{"from":"B","transformation":{"code":"p","to":"A","accuracy_mm":9223372036854775807,`
      + `"area":{"south":34000000,"north":72000000,"west":-11000000,"east":32000000},`
      + `"backward_accuracy_mm":1},"is_backward":true}],"accuracy_mm":"9223372036854775807"}}`
}

test "reading refuses a number that's out of range, or a south above the north" {
  first = "chain.hops[0].transformation"
  (field, good, bad, path) = each(
    ("accuracy_mm", "1", "-1", "{first}.accuracy_mm"),
    ("backward_accuracy_mm", "{worst_mm}", "-1", "{first}.backward_accuracy_mm"),
    ("backward_accuracy_mm", "{worst_mm}", "9223372036854775808", "{first}.backward_accuracy_mm"),
    ("south", "34000000", "80000000", "{first}.area"),
    ("west", "-11000000", "-180000001", "{first}.area.west"),
    ("latitude", "48850000", "91000000", "point.latitude"),
    ("accuracy_mm", `"3"`, `"-1"`, "chain"),
  )

  damaged = json.encode(job("A", "D")).replace("\"{field}\":{good}", "\"{field}\":{bad}")
  expect json.decode<Job>(damaged) fails problem and problem.path == path
}

test "a one-way hop is written with no backward accuracy" {
  entries = [entry("ballpark", "A", "B", 0), entry("grid", "A", "B", 30, backward_mm: 40)]
  expect json.encode(two_lookups(entries).chain("A", "B"))
    == `{"hops":[{"from":"A","transformation":{"code":"ballpark","to":"B","accuracy_mm":0,`
      + `"area":{"south":34000000,"north":72000000,"west":-11000000,"east":32000000}},`
      + `"is_backward":false}],"accuracy_mm":"0"}`
}

const line: List<Published> = [
  entry("p", "A", "B", 1, backward_mm: 2),
  entry("q", "B", "C", 1, backward_mm: 2),
  entry("r", "C", "D", 1, backward_mm: 2),
]

fn saved_line() -> Text { json.encode(two_lookups(line).chain("A", "D")) }

test "a total that was changed is read as it is, and retracing ignores it" {
  chain = json.decode<Chain>(saved_line().replace(`"accuracy_mm":"3"`, `"accuracy_mm":"999"`))
  expect chain.accuracy_mm == 999
  expect retrace(chain).accuracy_mm == 6
}

test "a chain that has lost its middle hop still reads, but isn't retraced" {
  chain = json.decode<Chain>(saved_line().replace("{json.encode(forward(line[1]))},", ""))
  expect retrace(chain) fails NoWayHome(problem)
    and "{problem}" == "the chain can't be retraced; hop 1 ends at B, but hop 2 starts at C"
}

test "reading refuses a text that has lost its last character" {
  saved = saved_line()
  expect json.decode<Chain>(saved.first_bytes(saved.size - 1)) fails json.Error { .. }
}
