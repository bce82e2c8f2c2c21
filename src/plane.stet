// Places on a flat map, in meters.
import json { Json }

// This is wide enough for any projected grid, even one that puts its zone before the easting.
pub type Coordinate = F64 where -1e8 <= it <= 1e8

// `x` runs east and `y` runs north, on the same grid as the registry's.
pub data Location is Json { x: Coordinate, y: Coordinate }

// Decimal coordinates are rounded as they're read, which can put a well that's exactly on a line or
// a circle just outside it. This is more than that rounding, and far less than any survey's error.
pub const rounding_slack_m = 1e-6

// How far one place is from another, east and north.
pub data Offset { x: F64, y: F64 }

pub fn Location.offset_from(self, origin: Location) -> Offset {
  Offset { x: @x - origin.x, y: @y - origin.y }
}

pub fn Offset.minus(self, other: Offset) -> Offset { Offset { x: @x - other.x, y: @y - other.y } }

pub fn Offset.dot(self, other: Offset) -> F64 { @x * other.x + @y * other.y }

pub fn Offset.cross(self, other: Offset) -> F64 { @x * other.y - @y * other.x }

pub fn Offset.length(self) -> F64 { @dot(self).sqrt() }

// One meter in a direction that's clockwise from north.
pub fn Offset.at_bearing(degrees: F64) -> Offset {
  Offset { x: degrees.to_radians().sin(), y: degrees.to_radians().cos() }
}
