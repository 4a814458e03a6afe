// Which chain is the most accurate. ties.tests has those that are as accurate as another.

import datum_chain { Chain, NoWayHome, retrace }
import ./catalogues { codes, entry, forward, north_of_paris, shown }
import ./fake_lookups { one_lookup, two_lookups }

test "two accurate hops beat one rough one" {
  first = entry("ab", "A", "B", 100)
  second = entry("bc", "B", "C", 200)
  chain = one_lookup([entry("ac", "A", "C", 301), second, first]).chain("A", "C")
  expect chain == Chain { hops: [forward(first), forward(second)], accuracy_mm: 300 }
}

test "a hop whose area excludes the point isn't used, however accurate it is" {
  catalogue = [entry("local", "A", "B", 1, area: north_of_paris), entry("wide", "A", "B", 5000)]
  expect codes(one_lookup(catalogue).chain("A", "B")) == "wide"
}

test "loops that add no error aren't followed" {
  catalogue = [
    entry("aa", "A", "A", 0),
    entry("ab", "A", "B", 0),
    entry("ba", "B", "A", 0),
    entry("bb", "B", "B", 0),
    entry("bc", "B", "C", 7),
  ]

  expect codes(one_lookup(catalogue).chain("A", "C")) == "ab bc"
}

test "a system needs no hops to get to itself" {
  catalogue = [entry("ab", "A", "B", 0), entry("ba", "B", "A", 0)]
  system = each("A", "unlisted")
  expect one_lookup(catalogue).chain(system, system) == Chain { hops: [], accuracy_mm: 0 }
}

test "the largest accuracies add up exactly" {
  worst = Int.max_value()
  catalogue = [
    entry("ab", "A", "B", worst),
    entry("bc", "B", "C", worst),
    entry("cd", "C", "D", worst),
  ]
  expect one_lookup(catalogue).chain("A", "D").accuracy_mm == i128(worst) * 3
}

test "an accuracy of 0 counts as exact, and beats a real one even at the cost of the way home" {
  catalogue = [entry("ballpark", "A", "B", 0), entry("grid", "A", "B", 30, backward_mm: 40)]
  outward = two_lookups(catalogue).chain("A", "B")
  expect outward == Chain { hops: [forward(catalogue[0])], accuracy_mm: 0 }
  expect retrace(outward) fails NoWayHome { .. }
  expect shown(two_lookups(catalogue).chain("B", "A")) == "B -> A by grid reversed (40 mm)"
}
