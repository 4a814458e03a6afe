fn point_at(latitude: Int, longitude: Int) -> Point {
  Point { latitude: latitude * 1_000_000, longitude: longitude * 1_000_000 }
}

const box = Area { south: 10, north: 20, west: 30, east: 40 }
const fiji = Area { south: -21_000_000, north: -12_000_000, west: 176_000_000, east: -178_000_000 }

test "an area includes its edges and corners" {
  point = Point { latitude: each(10, 15, 20), longitude: each(30, 35, 40) }
  expect box.direction_to(point) is none
}

test "a point one microdegree outside is excluded, in the direction where it lies" {
  expect box.direction_to(Point { latitude: 21, longitude: 35 }) == :north
  expect box.direction_to(Point { latitude: 9, longitude: 35 }) == :south
  expect box.direction_to(Point { latitude: 15, longitude: 41 }) == :east
  expect box.direction_to(Point { latitude: 15, longitude: 29 }) == :west
  expect box.direction_to(Point { latitude: 21, longitude: 41 }) == :northeast
  expect box.direction_to(Point { latitude: 21, longitude: 29 }) == :northwest
  expect box.direction_to(Point { latitude: 9, longitude: 41 }) == :southeast
  expect box.direction_to(Point { latitude: 9, longitude: 29 }) == :southwest
}

test "an area can cross the antimeridian" {
  expect fiji.direction_to(point_at(-17, each(176, 179, 180, -180, -179, -178))) is none
  expect fiji.direction_to(point_at(-17, each(175, 0))) == :west
  expect fiji.direction_to(point_at(-17, each(-177, -2))) == :east
}

test "the nearer edge decides between east and west, and east wins a tie" {
  area = Area { south: 0, north: 0, west: 170_000_000, east: 178_000_000 }
  expect area.direction_to(point_at(0, -179)) == :east
  expect area.direction_to(point_at(0, -6)) == :east
  expect area.direction_to(point_at(0, -5)) == :west
}

test "180 degrees east and 180 degrees west are the same meridian" {
  point = point_at(0, each(180, -180))
  expect Area { south: 0, north: 0, west: 170_000_000, east: half_turn }.direction_to(point) is none
  expect Area { south: 0, north: 0, west: -half_turn, east: 0 }.direction_to(point) is none
}

test "an area whose west and east are equal is one meridian wide" {
  line = Area { south: 0, north: 0, west: 5, east: 5 }
  expect line.direction_to(Point { latitude: 0, longitude: 5 }) is none
  expect line.direction_to(Point { latitude: 0, longitude: 6 }) == :east
}

test "a pole is in any area that reaches it, whatever longitude it's given" {
  wedge = Area { south: 80_000_000, north: quarter_turn, west: 0, east: 10_000_000 }
  expect wedge.direction_to(point_at(90, each(5, 100))) is none
  expect wedge.direction_to(point_at(89, 100)) == :east
  expect wedge.direction_to(point_at(-90, 100)) == :south
}

test "the whole world excludes nothing" (point: Point) {
  world = Area { south: -quarter_turn, north: quarter_turn, west: -half_turn, east: half_turn }
  expect world.direction_to(point) is none
}

test "an area is shown in degrees, to the last microdegree" {
  expect "{fiji}" == "21°S to 12°S and 176°E to 178°W"
  area = Area { south: -1, north: 0, west: -2_500_000, east: half_turn }
  expect "{area}" == "0.000001°S to 0°N and 2.5°W to 180°E"
}
