// Picks out a proposed well's neighbors, and predicts the drawdown at each.
import json { Json }
import math { pi }
import ./aquifer { Aquifer, BadLayout, can_model, is_beyond }
import ./cone { Cone }
import ./growth { Growth }
import ./hydrograph { Figures }
import ./plane { Location, Offset, rounding_slack_m }
import ./policy { Policy }
import ./proposal { Ground, Proposal, Steady }
import ./registry { Well }
import ./schedule { Timeline }

// At their slowest, these take about as long as the largest steady check does.
const max_schedule_steps = 25_000_000_000

// A schedule is too much work. Leaving out days, images or neighbors could understate the drawdown.
pub data ScheduleTooLarge {}

pub data Neighbor is Json {
  well: Well,
  distance_m: F64,
  drawdown_m: F64,
  drawdown_without_boundaries_m: F64? = none,  // Only checks from an earlier version lack this.
  is_over_limit: Bool,
  is_beyond_boundary: Bool,

  // Only a schedule has these. Each of its two drawdowns is the largest on any judged day.
  worst_day: Size? = none,
  days_over_limit: Size? = none,
  first_day_over_limit: Size? = none,
}

// The neighbors are in the registry's order.
pub fn predict(proposed: Proposal, terms: Policy, wells: [Well]) -> List<Neighbor> {
  match proposed.pumping() {
    :steady(pumping) => predict_steady(proposed.ground(), pumping, terms, wells)
    :scheduled(timeline) => predict_scheduled(proposed.ground(), timeline, terms, wells)
  }
}

fn predict_steady(ground: Ground, pumping: Steady, terms: Policy, wells: [Well]) -> List<Neighbor> {
  claim if succeeds {
    identical(
      result.map(neighbor => neighbor.well),
      wells.filter(well => is_in_radius(well.location(), ground.well, terms.radius_m)),
    )
  }

  claim if succeeds {
    every neighbor in result {
      neighbor.is_over_limit == (neighbor.drawdown_m > terms.limit_m)
    }
  }

  claim if succeeds {
    every neighbor in result { neighbor.drawdown_m >= 0.0 }
  }

  // A neighbor's distance and its mark are those of its own place.
  claim if succeeds {
    every neighbor in result {
      identical(neighbor.distance_m, offset_of(neighbor.well, ground).length())
    }
  }

  claim if succeeds {
    every neighbor in result {
      neighbor.is_beyond_boundary
        == is_beyond(ground.well, ground.boundaries, offset_of(neighbor.well, ground))
    }
  }

  // Unless it's beyond a boundary, its drawdown is the sum for this proposal, at that place.
  claim if succeeds {
    any Cone.new(_, _, radius_m, _) returned made {
      identical(radius_m, terms.radius_m) and every neighbor in result {
        neighbor.is_beyond_boundary
          or (made.is_made_for(ground, pumping)
            and identical(
              neighbor.drawdown_m,
              made.theis_drawdown_m(offset_of(neighbor.well, ground)),
            ))
      }
    }
  }

  // With no boundaries that's Theis's drawdown, and one or two barriers never make it any less.
  claim if succeeds and pumping.rate_m3_per_day > 0.0 and ground.boundaries.is_empty() {
    every neighbor in result {
      neighbor.drawdown_m == lone_drawdown_m(ground, pumping, neighbor.well)
    }
  }

  claim if succeeds and pumping.rate_m3_per_day > 0.0 and cone.is_open_with_no_river(ground) {
    every neighbor in result {
      neighbor.is_beyond_boundary
        or neighbor.drawdown_m >= lone_drawdown_m(ground, pumping, neighbor.well)
    }
  }

  // Beyond a boundary or not, each also has the drawdown that it would have with none.
  claim if succeeds {
    every neighbor in result {
      neighbor.drawdown_without_boundaries_m is some(unbounded_m)
        and unbounded_m
          == if pumping.rate_m3_per_day == 0.0 {
            0.0
          } else {
            lone_drawdown_m(ground, pumping, neighbor.well)
          }
    }
  }

  // Only a layout that can't be modeled is refused as one. Any other refusal is for too many
  // images, which takes pumping, boundaries and a neighbor on the well's side of them.
  claim (fails BadLayout) == not can_model(ground.well, ground.boundaries)
  claim if ground.boundaries.is_empty() { succeeds }
  claim if pumping.rate_m3_per_day == 0.0 { succeeds or fails BadLayout }
  claim if not wells.any(well => is_exposed(well, ground, terms)) { succeeds or fails BadLayout }

  claim if succeeds and pumping.rate_m3_per_day == 0.0 {
    every neighbor in result { neighbor.drawdown_m == 0.0 and not neighbor.is_over_limit }
  }

  nearby = wells.filter(well => is_in_radius(well.location(), ground.well, terms.radius_m))
  depression = Cone(ground, pumping, terms.radius_m, count_inside(nearby, ground))
  unbounded = Cone(ground.without_boundaries(), pumping, terms.radius_m, nearby.size)
  nearby.map(well => {
    at = well.location().offset_from(ground.well)
    proof aquifer.outside_is_beyond(depression.area, ground.well, ground.boundaries, at)
    drawdown_m = depression.drawdown_m(at)

    // An open aquifer never settles, so its cone has Theis's own spread.
    prove if ground.boundaries.size < 3 { depression.area.basin() is none }
    prove if pumping.rate_m3_per_day > 0.0 and cone.is_open_with_no_river(ground) {
      not depression.area.contains(at) or drawdown_m >= lone_drawdown_m(ground, pumping, well)
    }

    Neighbor {
      well,
      distance_m: at.length(),
      drawdown_m,
      drawdown_without_boundaries_m: unbounded.drawdown_m(at),
      is_over_limit: drawdown_m > terms.limit_m,
      is_beyond_boundary: not depression.area.contains(at),
    }
  })
}

fn predict_scheduled(
  ground: Ground,
  timeline: Timeline,
  terms: Policy,
  wells: [Well],
) -> List<Neighbor> {
  nearby = wells.filter(well => is_in_radius(well.location(), ground.well, terms.radius_m))
  inside_count = count_inside(nearby, ground)
  cones = Growth(ground, timeline.span_days(), terms.radius_m, inside_count)
  unbounded = Growth(ground.without_boundaries(), timeline.span_days(), terms.radius_m, nearby.size)
  var steps = nearby.size * hydrograph.steps_for(timeline, unbounded)
  if not ground.boundaries.is_empty() {
    steps += inside_count * hydrograph.steps_for(timeline, cones)
  }

  if steps > max_schedule_steps { fail ScheduleTooLarge {} }

  nearby.map(well => {
    at = well.location().offset_from(ground.well)
    alone = Figures.of(hydrograph.drawdowns_m(timeline, unbounded, at), terms.limit_m)
    figures = if ground.boundaries.is_empty() {
      alone
    } else {
      Figures.of(hydrograph.drawdowns_m(timeline, cones, at), terms.limit_m)
    }

    Neighbor {
      well,
      distance_m: at.length(),
      drawdown_m: figures.peak_m,
      drawdown_without_boundaries_m: alone.peak_m,
      is_over_limit: figures.peak_m > terms.limit_m,
      is_beyond_boundary: not cones.last_cone.area.contains(at),
      worst_day: figures.worst_day,
      days_over_limit: figures.days_over_limit,
      first_day_over_limit: figures.first_day_over_limit,
    }
  })
}

// How many of these wells are on the proposed well's side of every boundary.
fn count_inside(wells: [Well], ground: Ground) -> Size {
  claim succeeds == can_model(ground.well, ground.boundaries)
  claim if succeeds {
    (result == 0) == every well in wells {
      is_beyond(ground.well, ground.boundaries, offset_of(well, ground))
    }
  }

  area = Aquifer.around(ground.well, ground.boundaries)
  wells.count(well => area.contains(well.location().offset_from(ground.well)))
}

// For claims: the prediction, or none if it's refused.
pub fn predicted(proposed: Proposal, terms: Policy, wells: [Well]) -> List<Neighbor>? {
  predict(proposed, terms, wells) catch _ { return none }
}

fn is_in_radius(place: Location, center: Location, radius_m: policy.Meters) -> Bool {
  // No well inside the circle is left out, and none that's a millimeter outside it is let in.
  claim if squared_distance(place, center) <= radius_m * radius_m { result }
  claim if result {
    squared_distance(place, center) <= (radius_m + 0.001) * (radius_m + 0.001)
  }

  place.offset_from(center).length() <= radius_m + rounding_slack_m
}

// Whether a well is in the radius, and no boundary shields it.
spec fn is_exposed(well: Well, ground: Ground, terms: Policy) -> Bool {
  is_in_radius(well.location(), ground.well, terms.radius_m)
    and not is_beyond(ground.well, ground.boundaries, offset_of(well, ground))
}

spec fn squared_distance(a: Location, b: Location) -> F64 {
  (a.x - b.x) * (a.x - b.x) + (a.y - b.y) * (a.y - b.y)
}

spec fn offset_of(well: Well, ground: Ground) -> Offset {
  Offset { x: well.x - ground.well.x, y: well.y - ground.well.y }
}

// Theis's drawdown in an aquifer with no boundaries.
spec fn lone_drawdown_m(ground: Ground, pumping: Steady, well: Well) -> F64 {
  transmissivity = ground.transmissivity_m2_per_day
  spread_m2 = 4.0 * transmissivity * pumping.duration_days / ground.storage
  w = cone.w_at(offset_of(well, ground), spread_m2)
  pumping.rate_m3_per_day / (4.0 * pi * transmissivity) * w
}
