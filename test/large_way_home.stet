// Retraces and saves a chain of a million hops, and is refused one with a gap or with one-way hops.

import datum_chain { Area, Chain, Millimetres, Point, Transformation }
import json

const hop_count = 1_000_000
const point = Point { latitude: 5, longitude: 5 }
const nearby = Area { south: 0, north: 10, west: 0, east: 10 }

// The systems are numbered along a line, and each has one hop to the next.
fn plan_line(backward_accuracy_mm: Millimetres?) -> Chain {
  datum_chain.plan("0", "{hop_count}", point, system => {
    number = system.to_int() else return []
    if number >= hop_count { return [] }

    to = "{number + 1}"
    [Transformation { code: "t{number}", to, accuracy_mm: 1, area: nearby, backward_accuracy_mm }]
  })
}

fn check_round_trip() {
  outward = plan_line(Int.max_value())
  home = datum_chain.retrace(outward)
  if home.accuracy_mm != i128(Int.max_value()) * hop_count or home.hops.size != hop_count {
    panic("got {home.hops.size} hops and {home.accuracy_mm} mm")
  }

  if datum_chain.retrace(home) != outward { panic("the way home retraced to another chain") }
  if json.decode<Chain>(json.encode(home)) != home { panic("the way home read back as another") }
}

fn check_gap() {
  var outward = plan_line(1)
  _ = outward.hops.remove(hop_count - 2)
  _ = datum_chain.retrace(outward) catch e {
    if e.gap?.after_hop != hop_count - 2 { panic("got the message {e}") }
    return
  }

  panic("retraced a chain with a gap")
}

fn check_refusal() {
  outward = plan_line(none)
  _ = datum_chain.retrace(outward) catch e {
    if e.one_way.size != hop_count { panic("got {e.one_way.size} one-way transformations") }
    message = "{e}"
    if message.count("; rejected") != 10 or not message.ends_with("; and {hop_count - 10} more") {
      panic("the message doesn't show ten transformations and count the rest")
    }

    return
  }

  panic("ran a one-way transformation backward")
}

fn main() {
  check_round_trip()
  check_gap()
  check_refusal()
}
