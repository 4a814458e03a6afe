// Small catalogues for the tests. Unless a test says otherwise, the point is in Paris and every
// area is Europe.

import datum_chain { Area, Chain, Hop, Millimetres, Point, Published, Transformation }

pub const paris = Point { latitude: 48_850_000, longitude: 2_350_000 }

pub const europe = Area {
  south: 34_000_000,
  north: 72_000_000,
  west: -11_000_000,
  east: 32_000_000,
}

pub const north_of_paris = Area { ..europe, south: 50_000_000 }

// A catalogue is a list of these. An entry with no `backward_mm` is one-way.
pub fn entry(
  code: Str,
  from: Str,
  to: Str,
  accuracy_mm: Millimetres,
  backward_mm: Millimetres? = none,
  area: Area = europe,
) -> Published {
  transformation = Transformation { code, to, accuracy_mm, area, backward_accuracy_mm: backward_mm }
  Published { from, transformation }
}

// The hop that runs an entry as it's published.
pub fn forward(published: Published) -> Hop {
  Hop { from: published.from, transformation: published.transformation }
}

pub fn leaving(catalogue: [Published], system: Str) -> List<Transformation> {
  catalogue.filter(published => published.from == system).map(published => published.transformation)
}

pub fn arriving(catalogue: [Published], system: Str) -> List<Published> {
  catalogue.filter(published => published.transformation.to == system)
}

pub fn codes(chain: Chain) -> Text { chain.hops.map(step => step.transformation.code).join(" ") }

pub fn shown(chain: Chain) -> Text { chain.hops.map(step => "{step}").join(", ") }
