// How the planner uses the caller's lookups.

import datum_chain { Chain, NoChain, Published, Transformation }
import ./catalogues {
  british_datums, codes, entry, forward, leaving, london, north_of_paris, paris, shown,
}
import ./fake_lookups { Lookups, Outage, one_lookup, two_lookups }

// A catalogue that's kept outside the program.
port Registry {
  list(system: Str) readonly within 5s -> listed(List<Transformation>) | down
}

type FakeRegistry { catalogue: List<Published> }

FakeRegistry is Registry {
  fn list(self, system: Str) -> Registry.list { :listed(leaving(@catalogue, system)) }
}

data RegistryDown { system: Text }

fn look_up(system: Str) -> List<Transformation> {
  :listed(transformations) = Registry.list(system) else fail RegistryDown { system }
  transformations
}

fn systems_asked_about() -> Text { Registry.list.calls.map(call => call.args.system).join(" ") }

with Registry = FakeRegistry {
  catalogue: [
    entry("ab", "A", "B", 1),
    entry("ac", "A", "C", 5),
    entry("ad", "A", "D", 100),
    entry("ae", "A", "E", 1, area: north_of_paris),
    entry("ba", "B", "A", 1),
    entry("bc", "B", "C", 1),
    entry("cz", "C", "Z", 10),
  ],
}

test "it asks only about the systems that rank ahead of the target" {
  expect codes(datum_chain.plan("A", "Z", paris, look_up)) == "ab bc cz"
  expect systems_asked_about() == "A B C"
}

test "with no chain, it asks once about each system that the point can get to" {
  expect datum_chain.plan("A", "E", paris, look_up) fails NoChain { .. }
  expect systems_asked_about() == "A B C Z D"
}

test "it asks nothing if the source is the target" {
  _ = datum_chain.plan("A", "A", paris, look_up)
  _ = datum_chain.plan_both_ways("A", "A", paris, look_up, look_up_arrivals)
  expect Registry.list never called
}

test "a lookup's failure reaches the caller, and isn't passed off as a worse chain or none" {
  listed = leaving([entry("ab", "A", "B", 1), entry("az", "A", "Z", 99)], "A")
  Registry.list.answer_next(:listed(listed))
  Registry.list.answer_next(each(:down, :timed_out))
  expect datum_chain.plan("A", "Z", paris, look_up) fails RegistryDown { system: "B" }
}

test "the order of a lookup's answer doesn't decide whether a failure is met" {
  // Only where they arrive tells these apart, and B ranks ahead of Z.
  listed = leaving([entry("t", "A", "B", 1), entry("t", "A", "Z", 1)], "A")
  Registry.list.answer_next(:listed(if each(false, true) { listed.reversed() } else { listed }))
  Registry.list.answer_next(:down)
  expect datum_chain.plan("A", "Z", paris, look_up) fails RegistryDown { system: "B" }
}

test "of two systems that tie on error and hops, the one with a way home is asked about first" {
  listed = [entry("a", "A", "X", 1), entry("b", "A", "Y", 1, backward_mm: 1)]
  Registry.list.answer_next(:listed(leaving(listed, "A")))
  expect datum_chain.plan("A", "Z", paris, look_up) fails NoChain { .. }
  expect systems_asked_about() == "A Y X"
}

// The second lookup asks the same registry, so that its calls show among the first one's.
fn look_up_arrivals(system: Str) -> List<Published> {
  _ = look_up("to-{system}")
  []
}

test "each system is asked about once by each lookup, the first before the second" {
  expect codes(datum_chain.plan_both_ways("A", "Z", paris, look_up, look_up_arrivals)) == "ab bc cz"
  expect systems_asked_about() == "A to-A B to-B C to-C"
}

test "with no chain, both are lastly asked about the target, whatever the first one lists" {
  expect datum_chain.plan_both_ways("C", "A", paris, look_up, look_up_arrivals) fails NoChain { .. }
  expect systems_asked_about() == "C to-C Z to-Z A to-A"
}

fn plan_with_second_out() -> Chain {
  datum_chain.plan_both_ways("A", "Z", paris, look_up, system => fail Outage {
    lookup: :second,
    system,
  })
}

test "the two lookups can fail in different ways" {
  expect plan_with_second_out() fails Outage { system: "A", .. }

  Registry.list.answer_next(:down)
  expect plan_with_second_out() fails RegistryDown { system: "A" }
}

test "the second lookup's failure reaches the caller, unless the chain is found first" {
  lookups = two_lookups(british_datums).failing(:second, ["WGS84"])
  expect lookups.chain("ED50", "OSGB36", london) fails Outage { lookup: :second, system: "WGS84" }
  expect lookups.chain("ED50", "WGS84", london)
    == Chain { hops: [forward(british_datums[3])], accuracy_mm: 10_000 }
}

// There is a chain from A to Z.
test "a NoChain from a lookup that plans for itself is passed on, like any other failure" {
  expect datum_chain.plan("A", "Z", paris, system => {
    _ = datum_chain.plan(system, "E", paris, look_up)
    look_up(system)
  }) fails NoChain { source: "A", target: "E", .. }
}

test "a NoChain from the second lookup is passed on, and nothing more is asked" {
  problem = NoChain { source: "X", target: "Y", rejected: [] }
  expect datum_chain.plan_both_ways("A", "Z", paris, look_up, _ => fail problem) fails NoChain(got)
    and got == problem
  expect systems_asked_about() == "A"
}

const shortcut: List<Published> = [
  entry("ac", "A", "C", 900, backward_mm: 900),
  entry("ba", "B", "A", 1, backward_mm: 1),
  entry("cb", "C", "B", 1, backward_mm: 1),
]

test "a second lookup that fails is never taken for one that was left out" {
  expect shown(two_lookups(shortcut).chain("A", "C"))
    == "A -> B by ba reversed (1 mm), B -> C by cb reversed (1 mm)"
  expect shown(one_lookup(shortcut).chain("A", "C")) == "A -> C by ac (900 mm)"

  (failing, first) = each(("B", "B"), ("A", "A"), ("A B C", "A"))
  lookups = two_lookups(shortcut).failing(:second, failing.words().list())
  expect lookups.chain("A", "C") fails Outage { lookup: :second, system } and system == first
}

test "a first lookup that fails for an unreachable target is only asked if there's a second" {
  lookups = two_lookups([entry("p", "A", "B", 1, backward_mm: 2)]).failing(:first, ["Z"])
  expect lookups.chain("A", "Z") fails Outage { lookup: :first, system: "Z" }
  expect "{Lookups { ..lookups, second: none }.no_chain("A", "Z")}"
    == "no chain from A to Z: the catalogue doesn't link them"
}
