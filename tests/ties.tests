// Which chain wins among those with the same error. The tests follow the order of the rules.

import datum_chain { Area, Millimetres, NoWayHome, Published, retrace }
import ./catalogues { codes, entry, europe, forward, shown }
import ./fake_lookups { one_lookup, two_lookups }

test "of two chains with the same error, the one with fewer hops wins" {
  // The longer chain is the first to get to its last hop.
  catalogue = [
    entry("1", "A", "B", 0),
    entry("2", "B", "C", 0),
    entry("3", "C", "Z", 10),
    entry("4", "A", "D", 9),
    entry("5", "D", "Z", 1),
  ]

  expect codes(one_lookup(catalogue).chain("A", "Z")) == "4 5"
}

test "a tie goes to the hop that can be run backward, with one lookup or two" {
  catalogue = [entry("a", "A", "B", 5), entry("b", "A", "B", 5, backward_mm: 5)]
  chain = each(one_lookup(catalogue).chain("A", "B"), two_lookups(catalogue).chain("A", "B"))
  expect codes(chain) == "b"
  expect shown(retrace(chain)) == "B -> A by b reversed (5 mm)"
}

test "the error counts before one-way hops, even if the winner has no way home" {
  catalogue = [entry("a", "A", "B", 4), entry("b", "A", "B", 5, backward_mm: 5)]
  chain = each(one_lookup(catalogue).chain("A", "B"), two_lookups(catalogue).chain("A", "B"))
  expect codes(chain) == "a"
  expect retrace(chain) fails NoWayHome { .. }
}

const diamond: List<Published> = [
  entry("p", "A", "C", 2),
  entry("q", "C", "B", 3, backward_mm: 3),
  entry("r", "A", "D", 2, backward_mm: 2),
  entry("s", "D", "B", 3, backward_mm: 3),
]

test "a one-way hop counts wherever it is in the chain" {
  chain = two_lookups(diamond).chain("A", "B")
  expect chain.accuracy_mm == 5 and codes(chain) == "r s"
}

test "the number of hops counts before one-way hops" {
  catalogue = diamond + [entry("t", "A", "B", 5)]
  expect codes(two_lookups(catalogue).chain("A", "B")) == "t"
}

test "fewer one-way hops win, even if neither chain has a way home" {
  catalogue = [
    entry("p", "A", "B", 1),
    entry("a", "B", "C", 1),
    entry("b", "B", "C", 1, backward_mm: 1),
  ]

  expect codes(one_lookup(catalogue).chain("A", "C")) == "p b"
}

test "a one-way hop comes after even the roughest that can be run backward" {
  one_way = entry("t", "A", "B", 5)
  roughest = entry("t", "A", "B", 5, backward_mm: Int.max_value())
  expect one_lookup([one_way, roughest]).chain("A", "B").hops == [forward(roughest)]
  expect one_lookup([roughest, one_way]).chain("A", "B").hops == [forward(roughest)]
}

test "one-way hops count before backward ones" {
  a = entry("a", "B", "A", 9, backward_mm: 5)
  chain = two_lookups([entry("z", "A", "B", 5), a]).chain("A", "B")
  expect shown(chain) == "A -> B by a reversed (5 mm)"
  expect shown(retrace(chain)) == "B -> A by a (9 mm)"
  expect codes(two_lookups([entry("z", "A", "B", 5, backward_mm: 7), a]).chain("A", "B")) == "z"
}

fn a_to_b(catalogue: [Published]) -> Text { shown(two_lookups(catalogue).chain("A", "B")) }

fn b_to_a(backward_accuracy_mm: Millimetres) -> Published {
  entry("a", "B", "A", 9, backward_mm: backward_accuracy_mm)
}

test "fewer backward hops count before the code, and after the error and the hops" {
  z = entry("z", "A", "B", 5, backward_mm: 7)
  expect a_to_b([z, b_to_a(5)]) == "A -> B by z (5 mm)"
  expect a_to_b([z, b_to_a(4)]) == "A -> B by a reversed (4 mm)"
  expect a_to_b([entry("1", "A", "C", 2), entry("2", "C", "B", 3), b_to_a(5)])
    == "A -> B by a reversed (5 mm)"
}

test "of level chains, the lower code on the last hop wins, whatever the catalogue's order" {
  catalogue = [
    entry("1", "A", "B", 1),
    entry("4", "B", "Z", 2),
    entry("2", "A", "C", 2),
    entry("3", "C", "Z", 1),
  ]

  expect codes(one_lookup(catalogue).chain("A", "Z")) == "2 3"
  expect codes(one_lookup(catalogue.reversed()).chain("A", "Z")) == "2 3"
}

test "if the last hops share a code, the one that leaves the lower system wins" {
  // C is reached first, and by the lower code, and its hop's area would win too.
  catalogue = [
    entry("1", "A", "C", 1),
    entry("t", "C", "Z", 2, area: Area { ..europe, south: 0 }),
    entry("2", "A", "B", 2),
    entry("t", "B", "Z", 1),
  ]

  expect codes(one_lookup(catalogue).chain("A", "Z")) == "2 t"
  expect codes(one_lookup(catalogue.reversed()).chain("A", "Z")) == "2 t"
}

test "of a transformation's areas, the lower south wins, and then north, west and east" {
  Area { south, north, west, east } = europe

  // The edges after the one that decides would each choose the other area.
  lower = each(
    Area { south: south - 1, north: north + 1, west: west + 1, east: east + 1 },
    Area { south, north: north - 1, west: west + 1, east: east + 1 },
    Area { south, north, west: west - 1, east: east + 1 },
    Area { south, north, west, east: east - 1 },
  )

  winner = entry("t", "A", "B", 5, area: lower)
  loser = entry("t", "A", "B", 5)
  expect one_lookup([winner, loser]).chain("A", "B").hops == [forward(winner)]
  expect one_lookup([loser, winner]).chain("A", "B").hops == [forward(winner)]
}

test "of hops with the same code and area, the more accurate in its unused direction wins" {
  winner = entry("t", "A", "B", 5, backward_mm: each(0, 6, Int.max_value() - 1))
  loser = entry("t", "A", "B", 5, backward_mm: each(none, some(Int.max_value())))
  expect one_lookup([winner, loser]).chain("A", "B").hops == [forward(winner)]
  expect one_lookup([loser, winner]).chain("A", "B").hops == [forward(winner)]
}

test "the unused direction counts only after the area" {
  winner = entry("t", "A", "B", 5, backward_mm: 7, area: Area { ..europe, east: 9_000_000 })
  expect one_lookup([entry("t", "A", "B", 5, backward_mm: 0), winner]).chain("A", "B").hops
    == [forward(winner)]
}

test "of a transformation's entries, the most accurate backward wins, in any order" {
  best = entry("t", "A", "B", 5, backward_mm: 6)
  var catalogue: List<Published> = [
    entry("t", "A", "B", 5),
    entry("t", "A", "B", 5, backward_mm: 7),
    best,
  ]
  catalogue.rotate_left(each(0..3))
  if each(false, true) { catalogue.reverse() }
  expect two_lookups(catalogue).chain("A", "B").hops == [forward(best)]
}
