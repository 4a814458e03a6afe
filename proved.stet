// `plan` is proved for the lookups that this package passes it. This one stands for all that give
// the same answer each time: it reads any catalogue, and may fail for any of its systems.

import ./datum_chain { Chain, NoChain, Point, Transformation }

pub data Catalogue { leaving: Map<Text, List<Transformation>>, unreadable: Set<Text> }
pub data Unreadable {}

fn Catalogue.look_up(self, system: Str) -> List<Transformation> fails Unreadable {
  if @unreadable.has(system) { fail Unreadable {} }
  @leaving.get(system) else []
}

// These claims are about what would hurt a surveyor, and use none of the words in rules.stet.
pub fn plan_in(catalogue: Catalogue, source: Str, target: Str, point: Point) -> Chain
    fails NoChain | Unreadable {
  // No failure is made up.
  claim if fails Unreadable(_) { catalogue.unreadable.size > 0 }

  // A point is never left as it is when it needed moving.
  claim if succeeds { result.hops.is_empty() == (source == target) }

  // A chain never looks more accurate than one of its hops.
  claim if succeeds {
    every hop in result.hops { hop.transformation.accuracy_mm <= result.accuracy_mm }
  }

  datum_chain.plan(source, target, point, system => catalogue.look_up(system))
}
