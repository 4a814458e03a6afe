import datum_chain { Chain, NoChain }
import ./catalogues { codes, further_north, hop, plan_in }

test "two accurate hops beat one rough one" {
  first = hop("ab", "A", "B", 100)
  second = hop("bc", "B", "C", 200)
  chain = plan_in([hop("ac", "A", "C", 301), second, first], "A", "C")
  expect chain == Chain { hops: [first, second], accuracy_mm: 300 }
}

test "a hop whose area excludes the point isn't used, however accurate it is" {
  catalogue = [hop("local", "A", "B", 1, further_north), hop("wide", "A", "B", 5000)]
  expect codes(plan_in(catalogue, "A", "B")) == "wide"
}

test "of two chains with the same error, the one with fewer hops wins" {
  // The longer chain is the first to get to its last hop.
  catalogue = [
    hop("1", "A", "B", 0),
    hop("2", "B", "C", 0),
    hop("3", "C", "Z", 10),
    hop("4", "A", "D", 9),
    hop("5", "D", "Z", 1),
  ]

  expect codes(plan_in(catalogue, "A", "Z")) == "4 5"
}

test "a full tie goes to the lower code on the last hop, whatever the catalogue's order" {
  catalogue = [
    hop("1", "A", "B", 1),
    hop("4", "B", "Z", 2),
    hop("2", "A", "C", 2),
    hop("3", "C", "Z", 1),
  ]

  expect codes(plan_in(catalogue, "A", "Z")) == "2 3"
  expect codes(plan_in(catalogue.reversed(), "A", "Z")) == "2 3"
}

test "loops that add no error aren't followed" {
  catalogue = [
    hop("aa", "A", "A", 0),
    hop("ab", "A", "B", 0),
    hop("ba", "B", "A", 0),
    hop("bb", "B", "B", 0),
    hop("bc", "B", "C", 7),
  ]

  expect codes(plan_in(catalogue, "A", "C")) == "ab bc"
}

test "a system needs no hops to get to itself" {
  catalogue = [hop("ab", "A", "B", 0), hop("ba", "B", "A", 0)]
  system = each("A", "unlisted")
  expect plan_in(catalogue, system, system) == Chain { hops: [], accuracy_mm: 0 }
}

test "a transformation isn't run backward" {
  expect plan_in([hop("ab", "A", "B", 1)], "B", "A") fails NoChain { .. }
}

test "the largest accuracies add up exactly" {
  worst = Int.max_value()
  catalogue = [hop("ab", "A", "B", worst), hop("bc", "B", "C", worst), hop("cd", "C", "D", worst)]
  expect plan_in(catalogue, "A", "D").accuracy_mm == i128(worst) * 3
}
