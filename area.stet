// Points and areas of use, in microdegrees. North and east are positive.

import json { Json }

must only panic explicitly

const quarter_turn = 90_000_000
const half_turn = 180_000_000
const full_turn = 360_000_000

pub type Latitude = Int where -quarter_turn <= it <= quarter_turn
pub type Longitude = Int where -half_turn <= it <= half_turn

pub data Point { latitude: Latitude, longitude: Longitude }

// An area includes its edges. It runs eastward from `west` to `east`, so it crosses the
// antimeridian if `west` is the greater.
pub data Area { south: Latitude, north: Latitude, west: Longitude, east: Longitude }
  where south <= north

pub Point is Json
pub Area is Json

// Where a point lies, seen from an area that excludes it.
pub type Direction = north | south | east | west | northeast | northwest | southeast | southwest

type LatitudeSide = within | north | south
type LongitudeSide = within | east | west

// What it means for a point to be in an area of use. The code below works it out another way.
pub spec fn Area.includes(self, point: Point) -> Bool {
  @south <= point.latitude <= @north and @spans_longitude_of(point)
}

pub spec fn Area.spans_longitude_of(self, point: Point) -> Bool {
  point.latitude.abs() == quarter_turn
    or @has_meridian(point.longitude)
    or (point.longitude.abs() == half_turn and @has_meridian(-point.longitude))
}

pub spec fn Area.has_meridian(self, longitude: Int) -> Bool {
  if @west <= @east {
    @west <= longitude <= @east
  } else {
    @west <= longitude or longitude <= @east
  }
}

// How far east it is from one meridian to another.
pub spec fn eastward(from: Int, to: Int) -> Int {
  if from <= to { to - from } else { to - from + full_turn }
}

// Returns the direction in which the point lies outside the area, or none if it's inside.
pub fn Area.direction_to(self, point: Point) -> Direction? {
  claim (result is none) == @includes(point)
  claim (result is some(:north | :northeast | :northwest)) == (point.latitude > @north)
  claim (result is some(:south | :southeast | :southwest)) == (point.latitude < @south)
  claim (result is none | some(:north | :south)) == @spans_longitude_of(point)
  claim if not @spans_longitude_of(point) {
    (result is some(:east | :northeast | :southeast))
      == (eastward(@east, point.longitude) <= eastward(point.longitude, @west))
  }

  direction(@latitude_side(point), @longitude_side(point))
}

table direction(latitude: LatitudeSide, longitude: LongitudeSide) -> Direction? {
  :within | :within => none
  :within | :east   => :east
  :within | :west   => :west
  :north  | :within => :north
  :north  | :east   => :northeast
  :north  | :west   => :northwest
  :south  | :within => :south
  :south  | :east   => :southeast
  :south  | :west   => :southwest
}

fn Area.latitude_side(self, point: Point) -> LatitudeSide {
  if point.latitude > @north { :north } else if point.latitude < @south { :south } else { :within }
}

// On a globe, a point outside an area is both east and west of it, so the nearer edge decides.
fn Area.longitude_side(self, point: Point) -> LongitudeSide {
  // Every meridian passes through a pole.
  if point.latitude.abs() == quarter_turn { return :within }

  width = if @west <= @east { @east - @west } else { @east - @west + full_turn }
  from_west_edge = (point.longitude - @west).floor_mod(full_turn)
  if from_west_edge <= width { return :within }
  if from_west_edge - width <= full_turn - from_west_edge { :east } else { :west }
}

pub Area is Shown {
  fn text(self) -> Text {
    latitudes = "{degrees(@south, "N", "S")} to {degrees(@north, "N", "S")}"
    "{latitudes} and {degrees(@west, "E", "W")} to {degrees(@east, "E", "W")}"
  }
}

// Writes an angle exactly, as in "2.5°W".
fn degrees(angle: Longitude, positive: Str, negative: Str) -> Text {
  magnitude = angle.abs()
  number = "{magnitude / 1_000_000}.{(magnitude % 1_000_000).zero_pad(6)}"
  "{number.without_trailing_zeros()}°{if angle < 0 { negative } else { positive }}"
}
