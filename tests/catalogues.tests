// Small catalogues for the tests, each a list of hops.

import datum_chain { Area, Chain, Hop, Millimetres, NoChain, Point, Published, Transformation }

pub const here = Point { latitude: 5, longitude: 5 }
pub const nearby = Area { south: 0, north: 10, west: 0, east: 10 }
pub const further_north = Area { south: 6, north: 10, west: 0, east: 10 }

pub const europe = Area {
  south: 34_000_000,
  north: 72_000_000,
  west: -11_000_000,
  east: 32_000_000,
}

pub const paris = Point { latitude: 48_850_000, longitude: 2_350_000 }

pub fn hop(code: Str, from: Str, to: Str, accuracy_mm: Millimetres, area: Area = nearby) -> Hop {
  Hop { from, transformation: Transformation { code, to, accuracy_mm, area } }
}

// The same entry, with that accuracy when it's run backward.
pub fn with_backward(entry: Hop, backward_accuracy_mm: Millimetres?) -> Hop {
  Hop { ..entry, transformation: Transformation { ..entry.transformation, backward_accuracy_mm } }
}

pub fn in_europe(
  code: Str,
  from: Str,
  to: Str,
  forward_mm: Millimetres,
  backward_mm: Millimetres?,
) -> Hop {
  with_backward(hop(code, from, to, forward_mm, europe), backward_mm)
}

pub fn leaving(catalogue: [Hop], system: Str) -> List<Transformation> {
  catalogue.filter(entry => entry.from == system).map(entry => entry.transformation)
}

pub fn plan_in(catalogue: [Hop], source: Str, target: Str, point: Point = here) -> Chain {
  datum_chain.plan(source, target, point, system => leaving(catalogue, system))
}

pub fn arriving(catalogue: [Hop], system: Str) -> List<Published> {
  catalogue
    .filter(entry => entry.transformation.to == system)
    .map(entry => Published { from: entry.from, transformation: entry.transformation })
}

pub fn plan_both_ways(catalogue: [Hop], source: Str, target: Str, point: Point = here) -> Chain {
  datum_chain.plan_both_ways(
    source,
    target,
    point,
    system => leaving(catalogue, system),
    system => arriving(catalogue, system),
  )
}

pub fn failure_both_ways(
  catalogue: [Hop],
  source: Str,
  target: Str,
  point: Point = here,
) -> NoChain {
  _ = plan_both_ways(catalogue, source, target, point) catch NoChain(problem) { return problem }
  panic("a chain was found")
}

pub fn codes(chain: Chain) -> Text { chain.hops.map(step => step.transformation.code).join(" ") }

pub fn shown(chain: Chain) -> Text { chain.hops.map(step => "{step}").join(", ") }
