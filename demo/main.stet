// Plans the move from ED50 to WGS 84 for three places. The catalogue's figures are rounded, and
// only for illustration.

import datum_chain { Area, Point, Transformation }

const europe = Area { south: 34_000_000, north: 72_000_000, west: -11_000_000, east: 32_000_000 }
const spain = Area { south: 35_800_000, north: 43_800_000, west: -9_400_000, east: 3_400_000 }

fn load_catalogue() -> Map<Text, List<Transformation>> {
  var catalogue = Map<Text, List<Transformation>>()
  catalogue["ED50"] = [
    Transformation { code: "europe-mean", to: "WGS84", accuracy_mm: 10_000, area: europe },
    Transformation { code: "spain-grid", to: "ETRS89", accuracy_mm: 200, area: spain },
  ]

  catalogue["ETRS89"] = [
    Transformation { code: "null-shift", to: "WGS84", accuracy_mm: 1_000, area: europe },
  ]

  catalogue
}

fn report(place: Str, point: Point, catalogue: Map<Text, List<Transformation>>) {
  chain = datum_chain.plan(
    "ED50",
    "WGS84",
    point,
    system => catalogue.get(system) else [],
  ) catch e {
    Console.print("{place}: no chain")
    for rejection in e.rejected { Console.print("  rejected {rejection}") }
    return
  }

  Console.print("{place}: accurate to {chain.accuracy_mm} mm")
  for hop in chain.hops { Console.print("  {hop}") }
}

fn main() {
  catalogue = load_catalogue()
  report("Madrid", Point { latitude: 40_416_800, longitude: -3_703_800 }, catalogue)
  report("Paris", Point { latitude: 48_856_600, longitude: 2_352_200 }, catalogue)
  report("Dakar", Point { latitude: 14_716_700, longitude: -17_467_700 }, catalogue)
}
