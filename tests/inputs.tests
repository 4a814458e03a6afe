// What a caller can give the planner, and how it's read.

import datum_chain { Area, Latitude, Longitude, Millimetres, NoChain }
import sim
import tasks
import ./catalogues { entry }
import ./fake_lookups { one_lookup }

test "a latitude runs from pole to pole, and no further" {
  sign = each(1, -1)
  expect Latitude.of(sign * 90_000_000) is not none
  expect Latitude.of(sign * 90_000_001) is none
}

test "a longitude runs to the antimeridian, and no further" {
  sign = each(1, -1)
  expect Longitude.of(sign * 180_000_000) is not none
  expect Longitude.of(sign * 180_000_001) is none
}

test "an accuracy can be exact, but not negative" {
  expect Millimetres.of(0) is not none
  expect Millimetres.of(-1) is none
}

fn band(south: Latitude, north: Latitude) -> Area { Area { south, north, west: 0, east: 1 } }

test "an area's south can't be above its north" {
  expect band(1, 1).south == 1
  sim.allow_panics(1)
  expect tasks.isolated(() => band(2, 1)) fails tasks.StopReport { .. }
}

test "systems' codes are compared exactly" {
  catalogue = [entry("1", "A", "EPSG:4326", 1), entry("2", "EPSG:4326", "Z", 1)]
  other = each("epsg:4326", "EPSG:4326 ", "EPSG:432", "")
  expect one_lookup(catalogue).chain("A", other) fails NoChain { .. }
  expect one_lookup(catalogue).chain(other, "Z") fails NoChain { .. }
  expect one_lookup(catalogue).chain(other, "EPSG:4326") fails NoChain { .. }
}
