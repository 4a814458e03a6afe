// Small catalogues for the tests. Unless a test says otherwise, the point is in Paris and every
// area is Europe.

import datum_chain { Area, Chain, Hop, Millimetres, Point, Published, Transformation }

pub const paris = Point { latitude: 48_850_000, longitude: 2_350_000 }

pub const europe = Area {
  south: 34_000_000,
  north: 72_000_000,
  west: -11_000_000,
  east: 32_000_000,
}

pub const north_of_paris = Area { ..europe, south: 50_000_000 }

pub const britain = Area { south: 49_000_000, north: 61_000_000, west: -9_000_000, east: 2_000_000 }
pub const london = Point { latitude: 51_500_000, longitude: -120_000 }

// Why a hop for Britain is rejected in Paris.
pub const outside_britain = "the point is southeast of its area of use, 49°N to 61°N and 9°W to 2°E"

// A catalogue is a list of these. An entry with no `backward_mm` is one-way.
pub fn entry(
  code: Str,
  from: Str,
  to: Str,
  accuracy_mm: Millimetres,
  backward_mm: Millimetres? = none,
  area: Area = europe,
) -> Published {
  transformation = Transformation { code, to, accuracy_mm, area, backward_accuracy_mm: backward_mm }
  Published { from, transformation }
}

pub const british_datums: List<Published> = [
  entry("ostn15", "OSGB36", "ETRS89", 30, backward_mm: 40, area: britain),
  entry("helmert", "OSGB36", "WGS84", 2000, backward_mm: 2000, area: britain),
  entry("null", "ETRS89", "WGS84", 1000, backward_mm: 1000),
  entry("mean", "ED50", "WGS84", 10_000),
]

// 1,200 systems in Britain, each linked to WGS84.
pub fn hub() -> List<Published> {
  List.filled_by(
    1200,
    i => entry("t{i + 1}", "S{i + 1}", "WGS84", 1000, backward_mm: 1000, area: britain),
  )
}

// The hop that runs an entry as it's published.
pub fn forward(published: Published) -> Hop {
  Hop { from: published.from, transformation: published.transformation }
}

pub fn leaving(catalogue: [Published], system: Str) -> List<Transformation> {
  catalogue.filter(published => published.from == system).map(published => published.transformation)
}

pub fn arriving(catalogue: [Published], system: Str) -> List<Published> {
  catalogue.filter(published => published.transformation.to == system)
}

pub fn codes(chain: Chain) -> Text { chain.hops.map(step => step.transformation.code).join(" ") }

pub fn shown(chain: Chain) -> Text { chain.hops.map(step => "{step}").join(", ") }
