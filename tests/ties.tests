// A tie on error and hops never costs the way home.

import datum_chain { NoWayHome, Published, retrace }
import ./catalogues { codes, entry, shown }
import ./fake_lookups { one_lookup, two_lookups }

test "a tie goes to the hop that can be run backward, with one lookup or two" {
  catalogue = [entry("a", "A", "B", 5), entry("b", "A", "B", 5, backward_mm: 5)]
  chain = each(one_lookup(catalogue).chain("A", "B"), two_lookups(catalogue).chain("A", "B"))
  expect codes(chain) == "b"
  expect shown(retrace(chain)) == "B -> A by b reversed (5 mm)"
}

test "the error still comes first, even if the winner has no way home" {
  catalogue = [entry("a", "A", "B", 4), entry("b", "A", "B", 5, backward_mm: 5)]
  chain = each(one_lookup(catalogue).chain("A", "B"), two_lookups(catalogue).chain("A", "B"))
  expect codes(chain) == "a"
  expect retrace(chain) fails NoWayHome { .. }
}

test "one-way hops count before backward ones" {
  a = entry("a", "B", "A", 9, backward_mm: 5)
  chain = two_lookups([entry("z", "A", "B", 5), a]).chain("A", "B")
  expect shown(chain) == "A -> B by a reversed (5 mm)"
  expect shown(retrace(chain)) == "B -> A by a (9 mm)"
  expect codes(two_lookups([entry("z", "A", "B", 5, backward_mm: 7), a]).chain("A", "B")) == "z"
}

const diamond: List<Published> = [
  entry("p", "A", "C", 2),
  entry("q", "C", "B", 3, backward_mm: 3),
  entry("r", "A", "D", 2, backward_mm: 2),
  entry("s", "D", "B", 3, backward_mm: 3),
]

test "a one-way hop counts wherever it is in the chain" {
  chain = two_lookups(diamond).chain("A", "B")
  expect chain.accuracy_mm == 5 and codes(chain) == "r s"
}

test "the number of hops still comes first" {
  catalogue = diamond + [entry("t", "A", "B", 5)]
  expect codes(two_lookups(catalogue).chain("A", "B")) == "t"
}

test "fewer one-way hops win, even if neither chain has a way home" {
  catalogue = [
    entry("p", "A", "B", 1),
    entry("a", "B", "C", 1),
    entry("b", "B", "C", 1, backward_mm: 1),
  ]

  expect codes(one_lookup(catalogue).chain("A", "C")) == "p b"
}
