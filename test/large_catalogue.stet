// Plans through a million transformations, which is far more than any published catalogue has.

import datum_chain { Area, Point, Transformation }

const system_count = 100_000
const point = Point { latitude: 5, longitude: 5 }
const nearby = Area { south: 0, north: 10, west: 0, east: 10 }
const elsewhere = Area { south: 6, north: 10, west: 0, east: 10 }

// The systems are numbered along a line. Each has an exact hop that excludes the point, and nine
// that skip 1 to 9 places ahead. Skips of 1 and 2 add 10 mm a place, and longer ones add more.
fn leaving(system: Str) -> List<Transformation> {
  number = system.to_int() else return []
  if number >= system_count { return [] }

  var transformations: List<Transformation> = [
    Transformation {
      code: "{number}-exact",
      to: "{system_count}",
      accuracy_mm: 0,
      area: elsewhere,
    },
  ]

  for skip in 1..=9 {
    transformations.push(Transformation {
      code: "{number}+{skip}",
      to: "{number + skip}",
      accuracy_mm: if skip <= 2 { 10 * skip } else { 10_000 * skip },
      area: nearby,
    })
  }

  transformations
}

fn main() {
  chain = datum_chain.plan("0", "{system_count}", point, leaving)
  if chain.accuracy_mm != 10 * system_count or chain.hops.size != system_count / 2 {
    panic("got {chain.hops.size} hops and {chain.accuracy_mm} mm")
  }

  _ = datum_chain.plan("0", "unlisted", point, leaving) catch e {
    if e.rejected.size != system_count { panic("got {e.rejected.size} rejected hops") }
    message = "{e}"
    if message.count("; rejected") != 10
        or not message.ends_with("; and {system_count - 10} more") {
      panic("the message doesn't show ten hops and count the rest")
    }

    return
  }

  panic("found a chain to a system that isn't listed")
}
