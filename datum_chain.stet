// Finds the most accurate chain of datum transformations between two coordinate systems, for a
// given point.

pub module

import ./area

must only panic explicitly

pub type Latitude = area.Latitude
pub type Longitude = area.Longitude
pub type Point = area.Point
pub type Area = area.Area
pub type Direction = area.Direction
