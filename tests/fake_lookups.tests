// Lookups over small catalogues, and the calls of the planner that pass them.

import datum_chain { Chain, Misfiled, NoChain, Point, Published, Transformation }
import ./catalogues { arriving, leaving, paris }

pub type Lookup = first | second

// That lookup fails with this when it's asked about that system.
pub data Outage { lookup: Lookup, system: Text }

// `first` and `second` are the catalogues that the two lookups read, and `second` is none if
// there's no such lookup. It also lists each `misfiled` entry, under that one's system.
pub data Lookups {
  first: List<Published>,
  second: List<Published>? = none,
  outages: List<Outage> = [],
  misfiled: List<Misfiled> = [],
}

pub fn one_lookup(catalogue: [Published]) -> Lookups { Lookups { first: catalogue } }

pub fn two_lookups(catalogue: [Published]) -> Lookups {
  Lookups { first: catalogue, second: catalogue }
}

pub fn Lookups.failing(self, lookup: Lookup, systems: [Str]) -> Lookups {
  Lookups { ..self, outages: @outages + systems.map(system => Outage { lookup, system }) }
}

pub fn Lookups.chain(self, source: Str, target: Str, point: Point = paris) -> Chain {
  if @second is none {
    return datum_chain.plan(source, target, point, system => @leaving(system))
  }

  datum_chain.plan_both_ways(
    source,
    target,
    point,
    system => @leaving(system),
    system => @arriving(system),
  )
}

pub fn Lookups.no_chain(self, source: Str, target: Str, point: Point = paris) -> NoChain {
  _ = @chain(source, target, point) catch NoChain(problem) { return problem }
  panic("a chain was found")
}

fn Lookups.leaving(self, system: Str) -> List<Transformation> {
  @fail_if_out(:first, system)
  leaving(@first, system)
}

fn Lookups.arriving(self, system: Str) -> List<Published> {
  @fail_if_out(:second, system)
  strays = @misfiled.filter(stray => stray.system == system).map(stray => stray.published)
  arriving(@second else [], system) + strays
}

fn Lookups.fail_if_out(self, lookup: Lookup, system: Str) {
  outage = Outage { lookup, system }
  if @outages.has(outage) { fail outage }
}
