// Places on a flat map, in meters.
import json { Json }

// This is wide enough for any projected grid, even one that puts its zone before the easting.
pub type Coordinate = F64 where -1e8 <= it <= 1e8

// `x` runs east and `y` runs north, on the same grid as the registry's.
pub data Location is Json { x: Coordinate, y: Coordinate }
