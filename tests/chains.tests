import datum_chain { Area, Chain, NoChain }
import ./catalogues { codes, further_north, hop, nearby, plan_in, with_backward }

test "two accurate hops beat one rough one" {
  first = hop("ab", "A", "B", 100)
  second = hop("bc", "B", "C", 200)
  chain = plan_in([hop("ac", "A", "C", 301), second, first], "A", "C")
  expect chain == Chain { hops: [first, second], accuracy_mm: 300 }
}

test "a hop whose area excludes the point isn't used, however accurate it is" {
  catalogue = [hop("local", "A", "B", 1, further_north), hop("wide", "A", "B", 5000)]
  expect codes(plan_in(catalogue, "A", "B")) == "wide"
}

test "of two chains with the same error, the one with fewer hops wins" {
  // The longer chain is the first to get to its last hop.
  catalogue = [
    hop("1", "A", "B", 0),
    hop("2", "B", "C", 0),
    hop("3", "C", "Z", 10),
    hop("4", "A", "D", 9),
    hop("5", "D", "Z", 1),
  ]

  expect codes(plan_in(catalogue, "A", "Z")) == "4 5"
}

test "a full tie goes to the lower code on the last hop, whatever the catalogue's order" {
  catalogue = [
    hop("1", "A", "B", 1),
    hop("4", "B", "Z", 2),
    hop("2", "A", "C", 2),
    hop("3", "C", "Z", 1),
  ]

  expect codes(plan_in(catalogue, "A", "Z")) == "2 3"
  expect codes(plan_in(catalogue.reversed(), "A", "Z")) == "2 3"
}

test "if the last hops share a code, the one that leaves the lower system wins" {
  // C is reached first, and by the lower code, and its hop's area would win too.
  catalogue = [
    hop("1", "A", "C", 1),
    hop("t", "C", "Z", 2, Area { ..nearby, south: -1 }),
    hop("2", "A", "B", 2),
    hop("t", "B", "Z", 1),
  ]

  expect codes(plan_in(catalogue, "A", "Z")) == "2 t"
  expect codes(plan_in(catalogue.reversed(), "A", "Z")) == "2 t"
}

test "of a transformation's areas, the lower south wins, and then north, west and east" {
  // The edges after the one that decides would each choose the other area.
  lower = each(
    Area { south: -1, north: 11, west: 1, east: 11 },
    Area { south: 0, north: 9, west: 1, east: 11 },
    Area { south: 0, north: 10, west: -1, east: 11 },
    Area { south: 0, north: 10, west: 0, east: 9 },
  )

  winner = hop("t", "A", "B", 5, lower)
  loser = hop("t", "A", "B", 5, nearby)
  expect plan_in([winner, loser], "A", "B").hops == [winner]
  expect plan_in([loser, winner], "A", "B").hops == [winner]
}

test "of hops that are level on all that, the more accurate in its unused direction wins" {
  level = hop("t", "A", "B", 5)
  winner = with_backward(level, each(0, 6, Int.max_value() - 1))
  loser = each(level, with_backward(level, Int.max_value()))
  expect plan_in([winner, loser], "A", "B").hops == [winner]
  expect plan_in([loser, winner], "A", "B").hops == [winner]
}

test "a one-way hop comes after even the roughest that can be run backward" {
  one_way = hop("t", "A", "B", 5)
  roughest = with_backward(one_way, Int.max_value())
  expect plan_in([one_way, roughest], "A", "B").hops == [roughest]
  expect plan_in([roughest, one_way], "A", "B").hops == [roughest]
}

test "the unused direction counts only after the area" {
  winner = with_backward(hop("t", "A", "B", 5, Area { ..nearby, east: 9 }), 7)
  expect plan_in([with_backward(hop("t", "A", "B", 5), 0), winner], "A", "B").hops == [winner]
}

test "loops that add no error aren't followed" {
  catalogue = [
    hop("aa", "A", "A", 0),
    hop("ab", "A", "B", 0),
    hop("ba", "B", "A", 0),
    hop("bb", "B", "B", 0),
    hop("bc", "B", "C", 7),
  ]

  expect codes(plan_in(catalogue, "A", "C")) == "ab bc"
}

test "a system needs no hops to get to itself" {
  catalogue = [hop("ab", "A", "B", 0), hop("ba", "B", "A", 0)]
  system = each("A", "unlisted")
  expect plan_in(catalogue, system, system) == Chain { hops: [], accuracy_mm: 0 }
}

test "a transformation isn't run backward" {
  entry = with_backward(hop("ab", "A", "B", 1), each(none, some(1)))
  expect plan_in([entry], "B", "A") fails NoChain { .. }
}

test "the largest accuracies add up exactly" {
  worst = Int.max_value()
  catalogue = [hop("ab", "A", "B", worst), hop("bc", "B", "C", worst), hop("cd", "C", "D", worst)]
  expect plan_in(catalogue, "A", "D").accuracy_mm == i128(worst) * 3
}
