// How the planner uses the caller's lookups.

import datum_chain { Chain, Hop, NoChain, Published, Transformation }
import ./catalogues {
  arriving, codes, further_north, here, hop, in_europe, leaving, paris, plan_both_ways, plan_in,
  shown, with_backward,
}

// A catalogue that's kept outside the program.
port Registry {
  list(system: Str) readonly within 5s -> listed(List<Transformation>) | down
}

type FakeRegistry { hops: List<Hop> }

FakeRegistry is Registry {
  fn list(self, system: Str) -> Registry.list { :listed(leaving(@hops, system)) }
}

data RegistryDown { system: Text }

fn look_up(system: Str) -> List<Transformation> {
  :listed(transformations) = Registry.list(system) else fail RegistryDown { system }
  transformations
}

fn systems_asked_about() -> Text { Registry.list.calls.map(call => call.args.system).join(" ") }

with Registry = FakeRegistry {
  hops: [
    hop("ab", "A", "B", 1),
    hop("ac", "A", "C", 5),
    hop("ad", "A", "D", 100),
    hop("ae", "A", "E", 1, further_north),
    hop("ba", "B", "A", 1),
    hop("bc", "B", "C", 1),
    hop("cz", "C", "Z", 10),
  ],
}

test "it asks only about the systems that rank ahead of the target" {
  expect codes(datum_chain.plan("A", "Z", here, look_up)) == "ab bc cz"
  expect systems_asked_about() == "A B C"
}

test "with no chain, it asks once about each system that the point can get to" {
  expect datum_chain.plan("A", "E", here, look_up) fails NoChain { .. }
  expect systems_asked_about() == "A B C Z D"
}

test "it asks nothing if the source is the target" {
  _ = datum_chain.plan("A", "A", here, look_up)
  _ = datum_chain.plan_both_ways("A", "A", here, look_up, look_up_arrivals)
  expect Registry.list never called
}

test "a lookup's failure reaches the caller, and isn't passed off as a worse chain or none" {
  Registry.list.answer_next(
    :listed([hop("ab", "A", "B", 1), hop("az", "A", "Z", 99)].map(entry => entry.transformation))
  )

  Registry.list.answer_next(each(:down, :timed_out))
  expect datum_chain.plan("A", "Z", here, look_up) fails RegistryDown { system: "B" }
}

test "the order of a lookup's answer doesn't decide whether a failure is met" {
  // Only where they arrive tells these apart, and B ranks ahead of Z.
  listed = [hop("t", "A", "B", 1), hop("t", "A", "Z", 1)].map(entry => entry.transformation)
  Registry.list.answer_next(:listed(if each(false, true) { listed.reversed() } else { listed }))
  Registry.list.answer_next(:down)
  expect datum_chain.plan("A", "Z", here, look_up) fails RegistryDown { system: "B" }
}

test "of two systems that tie on error and hops, the one with a way home is asked about first" {
  listed = [hop("a", "A", "X", 1), with_backward(hop("b", "A", "Y", 1), 1)]
  Registry.list.answer_next(:listed(leaving(listed, "A")))
  expect datum_chain.plan("A", "Z", here, look_up) fails NoChain { .. }
  expect systems_asked_about() == "A Y X"
}

// The second lookup asks the same registry, so that its calls show among the first one's.
fn look_up_arrivals(system: Str) -> List<Published> {
  _ = look_up("to-{system}")
  []
}

test "each system is asked about once by each lookup, the first before the second" {
  expect codes(datum_chain.plan_both_ways("A", "Z", here, look_up, look_up_arrivals)) == "ab bc cz"
  expect systems_asked_about() == "A to-A B to-B C to-C"
}

test "with no chain, both are lastly asked about the target, whatever the first one lists" {
  expect datum_chain.plan_both_ways("C", "A", here, look_up, look_up_arrivals) fails NoChain { .. }
  expect systems_asked_about() == "C to-C Z to-Z A to-A"
}

data Forbidden { system: Text }

test "the two lookups can fail in different ways" {
  expect datum_chain.plan_both_ways("A", "Z", here, look_up, system => fail Forbidden {
    system,
  }) fails Forbidden { system: "A" }

  Registry.list.answer_next(:down)
  expect datum_chain.plan_both_ways("A", "Z", here, look_up, system => fail Forbidden {
    system,
  }) fails RegistryDown { system: "A" }
}

// There is a chain from A to Z.
test "a NoChain from a lookup that plans for itself is passed on, like any other failure" {
  expect datum_chain.plan("A", "Z", here, system => {
    _ = datum_chain.plan(system, "E", here, look_up)
    look_up(system)
  }) fails NoChain { source: "A", target: "E", .. }
}

test "so is a second lookup's, and nothing more is asked" {
  problem = NoChain { source: "X", target: "Y", rejected: [] }
  expect datum_chain.plan_both_ways("A", "Z", here, look_up, _ => fail problem) fails NoChain(got)
    and got == problem
  expect systems_asked_about() == "A"
}

const shortcut: List<Hop> = [
  in_europe("ac", "A", "C", 900, 900),
  in_europe("ba", "B", "A", 1, 1),
  in_europe("cb", "C", "B", 1, 1),
]

// The second lookup fails for each system whose letter is in `failing`.
fn plan_shortcut(failing: Str) -> Chain {
  datum_chain.plan_both_ways(
    "A",
    "C",
    paris,
    system => leaving(shortcut, system),
    system => {
      if failing.contains(system) { fail Forbidden { system } }
      arriving(shortcut, system)
    },
  )
}

test "a second lookup that fails is never taken for one that was left out" {
  expect shown(plan_both_ways(shortcut, "A", "C", paris))
    == "A -> B by ba reversed (1 mm), B -> C by cb reversed (1 mm)"
  expect shown(plan_in(shortcut, "A", "C", paris)) == "A -> C by ac (900 mm)"

  (failing, first) = each(("B", "B"), ("A", "A"), ("ABC", "A"))
  expect plan_shortcut(failing) fails Forbidden { system } and system == first
}
