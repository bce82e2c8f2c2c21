// Which of the registry's wells are neighbors, and which of those a boundary shields.
import ./aquifer { Aquifer, can_model, is_beyond }
import ./plane { Location, Offset, rounding_slack_m }
import ./policy { Policy }
import ./proposal { Ground }
import ./registry { Well }

pub fn is_in_radius(place: Location, center: Location, radius_m: policy.Meters) -> Bool {
  // No well inside the circle is left out, and none that's a millimeter outside it is let in.
  claim if squared_distance(place, center) <= radius_m * radius_m { result }
  claim if result {
    squared_distance(place, center) <= (radius_m + 0.001) * (radius_m + 0.001)
  }

  place.offset_from(center).length() <= radius_m + rounding_slack_m
}

spec fn squared_distance(a: Location, b: Location) -> F64 {
  (a.x - b.x) * (a.x - b.x) + (a.y - b.y) * (a.y - b.y)
}

// How many of these wells are on the proposed well's side of every boundary.
pub fn count_inside(wells: [Well], ground: Ground) -> Size {
  claim succeeds == can_model(ground.well, ground.boundaries)
  claim if succeeds {
    (result == 0) == every well in wells {
      is_beyond(ground.well, ground.boundaries, offset_of(well, ground))
    }
  }

  area = Aquifer.around(ground.well, ground.boundaries)
  wells.count(well => area.contains(well.location().offset_from(ground.well)))
}

// Whether a well is in the radius, and no boundary shields it.
pub spec fn is_exposed(well: Well, ground: Ground, terms: Policy) -> Bool {
  is_in_radius(well.location(), ground.well, terms.radius_m)
    and not is_beyond(ground.well, ground.boundaries, offset_of(well, ground))
}

pub spec fn offset_of(well: Well, ground: Ground) -> Offset {
  Offset { x: well.x - ground.well.x, y: well.y - ground.well.y }
}
