// A tie on error and hops never costs the way home.

import datum_chain { Hop, NoWayHome, retrace }
import ./catalogues { codes, in_europe, paris, plan_both_ways, plan_in, shown }

test "a tie goes to the hop that can be run backward, with one lookup or two" {
  catalogue = [in_europe("a", "A", "B", 5, none), in_europe("b", "A", "B", 5, 5)]
  chain = each(plan_in(catalogue, "A", "B", paris), plan_both_ways(catalogue, "A", "B", paris))
  expect codes(chain) == "b"
  expect shown(retrace(chain)) == "B -> A by b reversed (5 mm)"
}

test "the error still comes first, even if the winner has no way home" {
  catalogue = [in_europe("a", "A", "B", 4, none), in_europe("b", "A", "B", 5, 5)]
  chain = each(plan_in(catalogue, "A", "B", paris), plan_both_ways(catalogue, "A", "B", paris))
  expect codes(chain) == "a"
  expect retrace(chain) fails NoWayHome { .. }
}

test "one-way hops count before backward ones" {
  a = in_europe("a", "B", "A", 9, 5)
  chain = plan_both_ways([in_europe("z", "A", "B", 5, none), a], "A", "B", paris)
  expect shown(chain) == "A -> B by a reversed (5 mm)"
  expect shown(retrace(chain)) == "B -> A by a (9 mm)"
  expect codes(plan_both_ways([in_europe("z", "A", "B", 5, 7), a], "A", "B", paris)) == "z"
}

const diamond: List<Hop> = [
  in_europe("p", "A", "C", 2, none),
  in_europe("q", "C", "B", 3, 3),
  in_europe("r", "A", "D", 2, 2),
  in_europe("s", "D", "B", 3, 3),
]

test "a one-way hop counts wherever it is in the chain" {
  chain = plan_both_ways(diamond, "A", "B", paris)
  expect chain.accuracy_mm == 5 and codes(chain) == "r s"
}

test "the number of hops still comes first" {
  catalogue = diamond + [in_europe("t", "A", "B", 5, none)]
  expect codes(plan_both_ways(catalogue, "A", "B", paris)) == "t"
}

test "fewer one-way hops win, even if neither chain has a way home" {
  catalogue = [
    in_europe("p", "A", "B", 1, none),
    in_europe("a", "B", "C", 1, none),
    in_europe("b", "B", "C", 1, 1),
  ]

  expect codes(plan_in(catalogue, "A", "C", paris)) == "p b"
}
