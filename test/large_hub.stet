// Plans out of a hub that a million transformations arrive at, a third of them one-way.

import datum_chain { Area, NoChain, Point, Published, Transformation }

const spoke_count = 999_999
const point = Point { latitude: 5, longitude: 5 }
const nearby = Area { south: 0, north: 10, west: 0, east: 10 }
const elsewhere = Area { south: 6, north: 10, west: 0, east: 10 }

// In turn, a spoke can be run backward, excludes the point, or is one-way.
fn spoke(number: Int) -> Transformation {
  Transformation {
    code: "t{number}",
    to: "hub",
    accuracy_mm: 10,
    area: if number % 3 == 1 { elsewhere } else { nearby },
    backward_accuracy_mm: if number % 3 == 2 { none } else { 20 },
  }
}

fn leaving(system: Str) -> List<Transformation> {
  number = system.to_int() else return []
  [spoke(number)]
}

fn arriving(system: Str) -> List<Published> {
  if system != "hub" { return [] }
  List.filled_by(spoke_count, number => Published {
    from: "{number}",
    transformation: spoke(number),
  })
}

fn main() {
  chain = datum_chain.plan_both_ways("2", "999996", point, leaving, arriving)
  if chain.accuracy_mm != 30 or chain.hops.size != 2 {
    panic("got {chain.hops.size} hops and {chain.accuracy_mm} mm")
  }

  _ = datum_chain.plan_both_ways("hub", "999998", point, leaving, arriving) catch NoChain(e) {
    if e.rejected.size != spoke_count / 3 or e.one_way.size != spoke_count / 3 {
      panic("got {e.rejected.size} rejected hops and {e.one_way.size} one-way")
    }

    message = "{e}"
    if not message.starts_with("no chain from hub to 999998 for this point; rejected hub -> 999998")
        or not message.ends_with("; and {spoke_count / 3 * 2 - 10} more") {
      panic("got the message {message}")
    }

    return
  }

  panic("ran a one-way transformation backward")
}
