import datum_chain { Area, Chain, NoChain }
import ./catalogues { codes, entry, europe, forward, north_of_paris }
import ./fake_lookups { one_lookup }

test "two accurate hops beat one rough one" {
  first = entry("ab", "A", "B", 100)
  second = entry("bc", "B", "C", 200)
  chain = one_lookup([entry("ac", "A", "C", 301), second, first]).chain("A", "C")
  expect chain == Chain { hops: [forward(first), forward(second)], accuracy_mm: 300 }
}

test "a hop whose area excludes the point isn't used, however accurate it is" {
  catalogue = [entry("local", "A", "B", 1, area: north_of_paris), entry("wide", "A", "B", 5000)]
  expect codes(one_lookup(catalogue).chain("A", "B")) == "wide"
}

test "of two chains with the same error, the one with fewer hops wins" {
  // The longer chain is the first to get to its last hop.
  catalogue = [
    entry("1", "A", "B", 0),
    entry("2", "B", "C", 0),
    entry("3", "C", "Z", 10),
    entry("4", "A", "D", 9),
    entry("5", "D", "Z", 1),
  ]

  expect codes(one_lookup(catalogue).chain("A", "Z")) == "4 5"
}

test "a full tie goes to the lower code on the last hop, whatever the catalogue's order" {
  catalogue = [
    entry("1", "A", "B", 1),
    entry("4", "B", "Z", 2),
    entry("2", "A", "C", 2),
    entry("3", "C", "Z", 1),
  ]

  expect codes(one_lookup(catalogue).chain("A", "Z")) == "2 3"
  expect codes(one_lookup(catalogue.reversed()).chain("A", "Z")) == "2 3"
}

test "if the last hops share a code, the one that leaves the lower system wins" {
  // C is reached first, and by the lower code, and its hop's area would win too.
  catalogue = [
    entry("1", "A", "C", 1),
    entry("t", "C", "Z", 2, area: Area { ..europe, south: 0 }),
    entry("2", "A", "B", 2),
    entry("t", "B", "Z", 1),
  ]

  expect codes(one_lookup(catalogue).chain("A", "Z")) == "2 t"
  expect codes(one_lookup(catalogue.reversed()).chain("A", "Z")) == "2 t"
}

test "of a transformation's areas, the lower south wins, and then north, west and east" {
  Area { south, north, west, east } = europe

  // The edges after the one that decides would each choose the other area.
  lower = each(
    Area { south: south - 1, north: north + 1, west: west + 1, east: east + 1 },
    Area { south, north: north - 1, west: west + 1, east: east + 1 },
    Area { south, north, west: west - 1, east: east + 1 },
    Area { south, north, west, east: east - 1 },
  )

  winner = entry("t", "A", "B", 5, area: lower)
  loser = entry("t", "A", "B", 5)
  expect one_lookup([winner, loser]).chain("A", "B").hops == [forward(winner)]
  expect one_lookup([loser, winner]).chain("A", "B").hops == [forward(winner)]
}

test "of hops that are level on all that, the more accurate in its unused direction wins" {
  winner = entry("t", "A", "B", 5, backward_mm: each(0, 6, Int.max_value() - 1))
  loser = entry("t", "A", "B", 5, backward_mm: each(none, some(Int.max_value())))
  expect one_lookup([winner, loser]).chain("A", "B").hops == [forward(winner)]
  expect one_lookup([loser, winner]).chain("A", "B").hops == [forward(winner)]
}

test "a one-way hop comes after even the roughest that can be run backward" {
  one_way = entry("t", "A", "B", 5)
  roughest = entry("t", "A", "B", 5, backward_mm: Int.max_value())
  expect one_lookup([one_way, roughest]).chain("A", "B").hops == [forward(roughest)]
  expect one_lookup([roughest, one_way]).chain("A", "B").hops == [forward(roughest)]
}

test "the unused direction counts only after the area" {
  winner = entry("t", "A", "B", 5, backward_mm: 7, area: Area { ..europe, east: 9_000_000 })
  expect one_lookup([entry("t", "A", "B", 5, backward_mm: 0), winner]).chain("A", "B").hops
    == [forward(winner)]
}

test "loops that add no error aren't followed" {
  catalogue = [
    entry("aa", "A", "A", 0),
    entry("ab", "A", "B", 0),
    entry("ba", "B", "A", 0),
    entry("bb", "B", "B", 0),
    entry("bc", "B", "C", 7),
  ]

  expect codes(one_lookup(catalogue).chain("A", "C")) == "ab bc"
}

test "a system needs no hops to get to itself" {
  catalogue = [entry("ab", "A", "B", 0), entry("ba", "B", "A", 0)]
  system = each("A", "unlisted")
  expect one_lookup(catalogue).chain(system, system) == Chain { hops: [], accuracy_mm: 0 }
}

test "a transformation isn't run backward" {
  ab = entry("ab", "A", "B", 1, backward_mm: each(none, some(1)))
  expect one_lookup([ab]).chain("B", "A") fails NoChain { .. }
}

test "the largest accuracies add up exactly" {
  worst = Int.max_value()
  catalogue = [
    entry("ab", "A", "B", worst),
    entry("bc", "B", "C", worst),
    entry("cd", "C", "D", worst),
  ]
  expect one_lookup(catalogue).chain("A", "D").accuracy_mm == i128(worst) * 3
}
